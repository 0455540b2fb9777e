// A room's walls, read from a plan that has a line such as "north 3600mm inside 88.5" for each.
import ./ending { CornerAngle, Ending }
import ./joint { End }
import ./tape { Extent, Unit }

pub data Wall { line_number: Int, name: Text, length: Extent, right_end: Ending }

pub type Room { pub readonly walls: List<Wall>, pub readonly unit: Unit }
  claim @walls.size >= 3 or any wall in @walls { wall.right_end is :butt }

// Returns what's at one end of a wall.
pub fn Room.ending(self, at: Size, end: End) -> Ending {
  require at < @walls.size

  match end {
    :left => @walls[if at == 0 { @walls.size - 1 } else { at - 1 }].right_end
    :right => @walls[at].right_end
  }
}

pub table Fault | message: LogLine {
  not_utf8      | "it isn't UTF-8 text"
  malformed     | "expected a name, a length, and then inside DEGREES, outside DEGREES or butt"
  bad_length    | "a length has to be a size above 0, such as 3600mm, 59.97in or 143-5/8in"
  lost_hyphen   | tape.lost_hyphen_message("143-5/8in")
  bad_angle     | "a corner has to be from 10 to 180 degrees"
  repeated_name | "an earlier wall has the same name"
  changed_unit  | "all the walls have to be in the same unit"
  too_short     | "the wall is so short that its two cuts would meet within the molding"
}

pub type Refusal = empty | too_few_walls | bad_line(number: Int, fault: Fault)

pub Refusal is Shown {
  fn text(self) -> LogLine {
    match self {
      :empty => "the plan has no walls"
      :too_few_walls => "a closed room needs at least 3 walls, and this plan has no butt"
      :bad_line(number, fault) => "line {number}: {fault.message}"
    }
  }
}

const byte_order_mark = "\u{feff}"

pub fn read(plan: [u8]) -> Room {
  var walls = List<Wall>(), names = Set<Text>(), shared_unit: Unit? = none, line_number = 0
  for line in (plan.strip_prefix(byte_order_mark) else plan).split('\n') {
    line_number += 1
    content = line.trim()
    if content.is_empty() or content.starts_with("#") { continue }

    (wall, unit) = read_wall(content, line_number) catch fault {
      fail Refusal.bad_line(line_number, fault)
    }

    if not names.add(wall.name) { fail Refusal.bad_line(line_number, :repeated_name) }
    if unit != (shared_unit else unit) { fail Refusal.bad_line(line_number, :changed_unit) }

    shared_unit = unit
    walls.push(wall)
  }

  unit = shared_unit else fail Refusal.empty
  if walls.size < 3 and not walls.any(wall => wall.right_end is :butt) {
    fail Refusal.too_few_walls
  }

  Room { walls, unit }
}

fn read_wall(line: [u8], line_number: Int) -> (Wall, Unit) {
  text = line.utf8() else fail Fault.not_utf8
  words = text.words().list()
  [name, measure, ..] = words else fail Fault.malformed
  right_end = read_ending(words[2..])
  (length, unit) = read_length(measure)
  (Wall { line_number, name, length, right_end }, unit)
}

fn read_length(text: Str) -> (Extent, Unit) {
  (sizes, unit) = tape.read(text) catch misread {
    fail match misread {
      :unreadable => Fault.bad_length
      :lost_hyphen => Fault.lost_hyphen
    }
  }

  [length] = sizes else fail Fault.bad_length
  (length, unit)
}

fn read_ending(words: [Str]) -> Ending {
  match words {
    ["inside", degrees] => :inside(read_angle(degrees))
    ["outside", degrees] => :outside(read_angle(degrees))
    ["butt"] => :butt
    else => fail Fault.malformed
  }
}

fn read_angle(text: Str) -> CornerAngle {
  degrees = text.to_float() else fail Fault.bad_angle
  CornerAngle.of(degrees) else fail Fault.bad_angle
}
