// Wells as a scientist writes them: A1, AF48, or A1:H1,D6 for several.
import ./plates { Plate, Well }

const letter_count = 26

// A rectangle of wells. A single well is both corners of its block.
pub data Block { top_left: Well, bottom_right: Well }

// Rows are lettered A to Z and then AA, AB and so on, as on a 1536-well plate.
pub fn row_name(row: Size) -> Text {
  var name = "", rest = row + 1
  while rest > 0 {
    name = "{Char(u8('A' + (rest - 1) % letter_count))}{name}"
    rest = (rest - 1) / letter_count
  }

  name
}

pub fn well_name(well: Well) -> Text { "{row_name(well.row)}{well.column + 1}" }

fn read_row(letters: [u8]) -> Size? {
  var number = 0
  for letter in letters {
    if not letter.is_letter() { return none }
    digit = Int(letter.lower_ascii()) - 'a' + 1
    number = try (try number.checked_mul(letter_count)).checked_add(digit)
  }

  Size.of(number - 1)
}

fn read_well(name: Str) -> Well? {
  digits_at = try name.bytes.find_where(byte => byte.is_digit())
  number = try Size.of(try name.bytes[digits_at..].parse_digits(10))
  Well { row: try read_row(name.bytes[..digits_at]), column: try Size.of(number - 1) }
}

// Reads one well, or any two opposite corners with a colon between them.
fn read_block(text: Str) -> Block? {
  (before, after) = text.cut(':')
  from = try read_well(before)
  to = try read_well(after else before)
  Block {
    top_left: Well { row: min(from.row, to.row), column: min(from.column, to.column) },
    bottom_right: Well { row: max(from.row, to.row), column: max(from.column, to.column) },
  }
}

pub type Unreadable { pub readonly part: Text }

// Each of these lists is an option's value, and has commas between its items.
fn items_of(lists: [Text]) -> List<Text> {
  lists.flat_map(list => list.split(',').map(item => copy item))
}

fn read_item(item: Str) -> Block { read_block(item.trim()) else fail Unreadable { part: item } }

// Reads any number of lists of wells and blocks.
pub fn read_blocks(lists: [Text]) -> List<Block> { items_of(lists).map(item => read_item(item)) }

// The first and last rows, and the first and last columns.
pub fn rim(plate: Plate) -> List<Block> {
  first = Well { row: 0, column: 0 }
  last = Well { row: plate.rows - 1, column: plate.columns - 1 }
  [
    Block { top_left: first, bottom_right: Well { ..last, row: 0 } },
    Block { top_left: first, bottom_right: Well { ..last, column: 0 } },
    Block { top_left: Well { ..last, column: 0 }, bottom_right: last },
    Block { top_left: Well { ..last, row: 0 }, bottom_right: last },
  ]
}

// Like `read_blocks`, but an item may also be `rim`.
pub fn read_blocks_or_rim(plate: Plate, lists: [Text]) -> List<Block> {
  items_of(lists).flat_map(item => {
    if item.trim().equals_no_case_ascii("rim") { rim(plate) } else { [read_item(item)] }
  })
}

// Writes wells that are given row by row, in a form that `read_blocks` reads. Neighbours in a row
// become one block.
pub fn write_blocks(wells: [Well]) -> Text {
  var blocks = List<Block>()
  for well in wells {
    if edit blocks.last() is some(block) and is_just_right_of(well, block.bottom_right) {
      block.bottom_right = well
    } else {
      blocks.push(Block { top_left: well, bottom_right: well })
    }
  }

  blocks.map(block_name).join(",")
}

fn is_just_right_of(well: Well, other: Well) -> Bool {
  well.row == other.row and well.column == other.column + 1
}

fn block_name(block: Block) -> Text {
  first = well_name(block.top_left)
  if block.bottom_right == block.top_left {
    first
  } else {
    "{first}:{well_name(block.bottom_right)}"
  }
}
