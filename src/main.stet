// Reads a joint from the command line, and prints how to cut it.
import cli
import io
import ./joint { Joint, Sides, Slope, Spring }
import ./report

// Works out the miter and bevel settings for a hopper or for crown molding. Angles are in degrees.
data Options { command: Command }

type Command =
  | hopper(Hopper)  // a box or a planter with sloping walls
  | crown(Crown)    // crown molding, cut lying flat

data Hopper {
  sides: Sides,  // how many walls it has
  slope: Slope,  // the walls' angle from level: 90 is upright, and more leans inward
}

data Crown {
  sides: Sides,    // how many walls the room has: 4 for square corners
  spring: Spring,  // the angle between the wall and the molding's back, often 38 or 45
  outside: Bool,   // for outside corners, as around a cabinet or a column
}

Options is cli.Cli { command as "COMMAND" }
Hopper is cli.Cli { sides as "--sides N", slope as "--slope DEGREES" }
Crown is cli.Cli { sides as "--sides N", spring as "--spring DEGREES" }

fn Command.joint(self) -> Joint {
  match self {
    :hopper(hopper) => Joint { sides: hopper.sides, shape: :hopper(hopper.slope) }
    :crown(crown) => Joint {
      sides: crown.sides,
      shape: if crown.outside { :outside_crown(crown.spring) } else { :inside_crown(crown.spring) },
    }
  }
}

fn main() -> u8 {
  options = cli.read<Options>("miter") catch e { return cli.report(e) }
  io.write_stdout(report.text(options.command.joint())) catch e {
    return io.report(3, "miter: output was lost: {e}")
  }

  0
}
