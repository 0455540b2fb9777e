// Reads a joint from the command line, or a room from standard input, and prints how to cut it.
import cli
import io
import ./board { Board }
import ./cut_list
import ./joint { Joint, Sides, Slope, Spring }
import ./joint_report
import ./room
import ./room_report
import ./saw { Saw, Side, Travel }
import ./tape { Misread }

// Works out the miter and bevel settings for a hopper or for crown molding. Angles are in degrees.
data Options {
  command: Command,
  // how far the saw miters each way, or one angle for both
  miter: Travel = Travel { left: 50, right: 50 },
  // how far it bevels each way, or one angle for both
  bevel: Travel = Travel { left: 45, right: 0 },
  // the side of the blade that has the long table, where your piece goes if there's a choice
  support: Side?,
  // the board's width and thickness, in mm or in, for working out the gap and a room's blanks
  board: Text = "100x19mm",
}

type Command =
  | hopper(HopperOptions)  // a box or a planter with sloping walls
  | crown(CrownOptions)    // crown molding, cut lying flat
  | room(RoomOptions)      // a cut list for crown molding, from a room's plan on standard input

data HopperOptions {
  sides: Sides,  // how many walls it has
  slope: Slope,  // the walls' angle from level: 90 is upright, and more leans inward
}

data CrownOptions {
  sides: Sides,    // how many walls the room has: 4 for square corners
  spring: Spring,  // the angle between the wall and the molding's back, often 38 or 45
  outside: Bool,   // for outside corners, as around a cabinet or a column
}

data RoomOptions {
  spring: Spring,  // the angle between the wall and the molding's back, often 38 or 45
}

Options is cli.Cli {
  command as "COMMAND",
  miter as "--miter LEFT,RIGHT",
  bevel as "--bevel LEFT,RIGHT",
  support as "--support SIDE",
  board as "--board SIZE"
}

HopperOptions is cli.Cli { sides as "--sides N", slope as "--slope DEGREES" }
CrownOptions is cli.Cli { sides as "--sides N", spring as "--spring DEGREES" }
RoomOptions is cli.Cli { spring as "--spring DEGREES" }

fn HopperOptions.joint(self) -> Joint { Joint { sides: @sides, shape: :hopper(@slope) } }

fn CrownOptions.joint(self) -> Joint {
  Joint {
    sides: @sides,
    shape: if @outside { :outside_crown(@spring) } else { :inside_crown(@spring) },
  }
}

// Returns `code` if the text was written.
fn print_with_code(text: Str, code: u8) -> u8 {
  io.write_stdout(text) catch e { return io.report(3, "miter: output was lost: {e}") }

  code
}

fn print_report(corner: Joint, tool: Saw, stock: Board) -> u8 {
  answer = joint_report.new(corner, tool, stock)
  print_with_code(answer.text(), if answer.is_exact() { 0 } else { 1 })
}

fn print_cut_list(spring: Spring, tool: Saw, stock: Board) -> u8 {
  plan = io.read_stdin() catch e { return io.report(2, "miter: the plan can't be read: {e}") }
  list = cut_list.new(room.read(plan), spring, tool, stock) catch refusal {
    return io.report(2, "miter: {refusal}")
  }

  print_with_code(room_report.text(list), if list.is_exact() { 0 } else { 1 })
}

// The board isn't left to cli, which has only one message for all that a type can't read.
fn board_error(misread: Misread) -> cli.Error {
  cli.invalid("miter", match misread {
    :unreadable =>
      "--board has to be a width and a thickness above 0, such as 140x19mm or 5.5x0.75in"
    :lost_hyphen => "--board: {tape.lost_hyphen_message("5-1/4x9/16in")}"
  })
}

fn main() -> u8 {
  options = cli.read<Options>("miter", prints_help: false) catch e {
    if e.reason is not :help { return cli.report(e) }
    return print_with_code(e.help.map(line => "{line.unquoted()}\n").join(""), 0)
  }

  stock = board.read(options.board) catch misread { return cli.report(board_error(misread)) }
  tool = Saw { miter: options.miter, bevel: options.bevel, support: options.support }
  match options.command {
    :hopper(hopper) => print_report(hopper.joint(), tool, stock)
    :crown(crown) => print_report(crown.joint(), tool, stock)
    :room(RoomOptions { spring }) => print_cut_list(spring, tool, stock)
  }
}
