// Reads a joint from the command line, and prints how to cut it.
import cli
import io
import ./board { Board }
import ./joint { Joint, Sides, Slope, Spring }
import ./report
import ./saw { Saw, Travel }

// Works out the miter and bevel settings for a hopper or for crown molding. Angles are in degrees.
data Options {
  command: Command,
  // how far the saw miters each way, or one angle for both
  miter: Travel = Travel { left: 50, right: 50 },
  // how far it bevels each way, or one angle for both
  bevel: Travel = Travel { left: 45, right: 0 },
  // the board's width and thickness, in mm or in, for working out the gap
  board: Board = Board { width: 100, thickness: 19, unit: :millimeters },
}

type Command =
  | hopper(Hopper)  // a box or a planter with sloping walls
  | crown(Crown)    // crown molding, cut lying flat

data Hopper {
  sides: Sides,  // how many walls it has
  slope: Slope,  // the walls' angle from level: 90 is upright, and more leans inward
}

data Crown {
  sides: Sides,    // how many walls the room has: 4 for square corners
  spring: Spring,  // the angle between the wall and the molding's back, often 38 or 45
  outside: Bool,   // for outside corners, as around a cabinet or a column
}

Options is cli.Cli {
  command as "COMMAND",
  miter as "--miter LEFT,RIGHT",
  bevel as "--bevel LEFT,RIGHT",
  board as "--board SIZE"
}

Hopper is cli.Cli { sides as "--sides N", slope as "--slope DEGREES" }
Crown is cli.Cli { sides as "--sides N", spring as "--spring DEGREES" }

fn Command.joint(self) -> Joint {
  match self {
    :hopper(hopper) => Joint { sides: hopper.sides, shape: :hopper(hopper.slope) }
    :crown(crown) => Joint {
      sides: crown.sides,
      shape: if crown.outside { :outside_crown(crown.spring) } else { :inside_crown(crown.spring) },
    }
  }
}

// Returns `code` if the text was written.
fn print_with_code(text: Str, code: u8) -> u8 {
  io.write_stdout(text) catch e { return io.report(3, "miter: output was lost: {e}") }

  code
}

fn main() -> u8 {
  options = cli.read<Options>("miter", prints_help: false) catch e {
    if e.reason is not :help { return cli.report(e) }
    return print_with_code(e.help.map(line => "{line.unquoted()}\n").join(""), 0)
  }

  tool = Saw { miter: options.miter, bevel: options.bevel }
  answer = report.new(options.command.joint(), tool, options.board)
  print_with_code(answer.text(), if answer.is_exact() { 0 } else { 1 })
}
