import ./samples { every_set_of_twelve_wells }

expect [0, 25, 26, 31, 701, 702].map(row => row_name(Size(row))).join(" ") == "A Z AA AF ZZ AAA"
expect well_name(Well { row: 7, column: 11 }) == "H12"
expect read_well("h012") == Well { row: 7, column: 11 }

test "a well's name reads back" (row: u32, column: u32) {
  well = Well { row, column }
  expect read_well(well_name(well)) == well
}

test "a block may be given by any two opposite corners" {
  expect read_blocks([each("B2:D5", "D5:B2", "B5:D2", "D2:B5")])
    == [Block { top_left: Well { row: 1, column: 1 }, bottom_right: Well { row: 3, column: 4 } }]
}

test "a list may have spaces around its commas" {
  expect read_blocks(["A1 , C2"]).map(block => well_name(block.bottom_right)).join(" ") == "A1 C2"
}

test "several lists are read as one" {
  expect read_blocks(["A1,C2:D3", "B7"]) == read_blocks(["A1,C2:D3,B7"])
  expect read_blocks(["A1", "", "x"]) fails Unreadable { part: "" }
}

test "a part that names no well is reported" {
  bad = each("", "A", "1", "A0", "1A", "A1B", "A-1", "é1", "A1:", ":A1", "A1:B2:C3", "A1 B2")
  expect read_blocks(["A1,{bad},B2"]) fails Unreadable { part: bad }
}

const plate = Plate { rows: 8, columns: 12 }

test "rim may be in either case, among other items and lists" {
  word = each("rim", "RIM", " Rim ")
  expect read_blocks_or_rim(plate, ["B2,{word}", "C3:D4"])
    == read_blocks(["B2"]) + rim(plate) + read_blocks(["C3:D4"])
  expect read_blocks([word]) fails Unreadable { part: word }
}

test "rim is a whole item, and no list is needed but none may be empty" {
  expect read_blocks_or_rim(plate, []).is_empty()
  expect read_blocks_or_rim(plate, ["rim1"]) == read_blocks(["RIM1"])  // That's a row's name too.

  bad = each("", "rims", "rim:A1", "A1:rim", "2B")
  expect read_blocks_or_rim(plate, ["rim", bad]) fails Unreadable { part: bad }
}

test "a name too large to count is unreadable" {
  expect read_well("{"Z".repeat(30)}1") is none
  expect read_well("A{"9".repeat(30)}") is none
}

test "no text makes the reader panic" (text: Text) {
  _ = read_blocks([text]) catch _ { [] }
}

fn rewritten(wells: Str) -> Text {
  write_blocks(read_blocks([wells]).map(block => block.top_left))
}

test rewritten {
  "B7"                => "B7"
  "A1,A2"             => "A1:A2"
  "A1,A2,A3,A5,A7,A8" => "A1:A3,A5,A7:A8"
  "A11,A12,B1,B2"     => "A11:A12,B1:B2"
  "A1,B2,C2"          => "A1,B2,C2"
  "Z9,Z10,AA11"       => "Z9:Z10,AA11"
}

test "every set of wells on a 3x4 plate reads back, with no block that could be longer" {
  for wells in every_set_of_twelve_wells().filter(set => not set.is_empty()) {
    var found = List<Well>()
    for block in read_blocks([write_blocks(wells)]) {
      (first, last) = (block.top_left, block.bottom_right)
      expect first.row == last.row and not wells.has(Well { ..last, column: last.column + 1 })
      for column in first.column..=last.column { found.push(Well { row: first.row, column }) }
    }

    expect found == wells
  }
}
