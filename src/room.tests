test "a plan is read, and its lines are counted from 1" {
  room = read("# lounge\nnorth 3600mm inside 88.5\n\nbreast 1400.5mm outside 90\nnook 900mm butt\n")
  expect room.unit == :millimeters
  expect room.walls == [
    Wall { line_number: 2, name: "north", length: 3600, right_end: :inside(88.5) },
    Wall { line_number: 4, name: "breast", length: 1400.5, right_end: :outside(90.0) },
    Wall { line_number: 5, name: "nook", length: 900, right_end: :butt },
  ]
}

test "a wall's left end is the previous wall's right end, and the first's is the last's" {
  room = read("a 9in inside 10\nb 9in butt\nc 9in outside 180")
  expect [0, 1, 2].map(at => room.ending(at, :left)) == [:outside(180.0), :inside(10.0), :butt]
  expect [0, 1, 2].map(at => room.ending(at, :right)) == [:inside(10.0), :butt, :outside(180.0)]
}

test "a plan may come from any editor" {
  room = read("\u{feff}# hall\r\n \t\r\n  # indented\r\n\tsüd  143-5/8in\tbutt \r\n")
  expect room.unit == :inches
  expect room.walls == [Wall { line_number: 4, name: "süd", length: 143.625, right_end: :butt }]
}

test "only a comment may be in another encoding" {
  latin_1_degree: [u8] = [0xb0]
  expect read(concat(["# 90", latin_1_degree, "\na 9mm butt"])).walls.size == 1
  expect read(concat(["\na", latin_1_degree, " 9mm butt"])) fails :bad_line(2, :not_utf8)
}

fn expect_fault(line: Str, fault: Fault) {
  _ = read("# hall\nfirst 900mm butt\n\n{line}\nlast 900mm butt\n") catch refusal {
    expect refusal == :bad_line(4, fault)
    return
  }

  panic("the plan was accepted")
}

test "a line with the wrong words is refused" {
  rest = each("", "9mm", "9mm inside", "9mm butt 90", "9mm inside 90 x", "9mm Butt", "9mm scarf 45")
  expect_fault("a {rest}", :malformed)
}

test "a length that makes no sense is refused" {
  length =
    each("9", "mm", "9cm", "0mm", "-9mm", "nanmm", "1e10mm", "1/2mm", "1/0in", "0/2in", "9x9mm")
  expect_fault("a {length} butt", :bad_length)
}

test "a fraction that may have lost its hyphen is refused, with or without a whole part" {
  expect_fault("a {each("1435/8", "10/10", "010/4", "3-17/16")}in butt", :lost_hyphen)
  expect_fault("a 1435/8mm butt", :bad_length)
}

test "an angle that's out of range is refused" {
  degrees = each("9.999", "180.001", "0", "-90", "270", "nan", "inf", "90°", "1/2")
  expect_fault("a 9mm {each("inside", "outside")} {degrees}", :bad_angle)
}

test "a repeated name or a change of unit is refused" {
  expect_fault("first 9mm butt", :repeated_name)
  expect_fault("a 9in butt", :changed_unit)
  expect read("north 9mm butt\nNorth 9mm butt").walls.size == 2
}

test "an empty plan is refused" { expect read(each("", "\n", "# hall\n \n")) fails :empty }

test "a room needs three walls or a butt" {
  expect read("a 9in inside 90") fails :too_few_walls
  expect read("a 9in inside 90\nb 9in outside 90") fails :too_few_walls
  expect read("a 9in inside 90\nb 9in inside 90\nc 9in inside 90") succeeds
  expect read("a 9in butt\nb 9in inside 90") succeeds
  expect read("a 9in butt") succeeds
}
