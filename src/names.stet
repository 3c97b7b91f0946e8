// Wells as a scientist writes them: A1, AF48, or A1:H1,D6 for several.
import ./plates { Well }

const letter_count = 26

// A rectangle of wells. A single well is both corners of its block.
pub data Block { top_left: Well, bottom_right: Well }

// Rows are lettered A to Z and then AA, AB and so on, as on a 1536-well plate.
pub fn row_name(row: Size) -> Text {
  var name = "", rest = row + 1
  while rest > 0 {
    name = "{Char(u8('A' + (rest - 1) % letter_count))}{name}"
    rest = (rest - 1) / letter_count
  }

  name
}

pub fn well_name(well: Well) -> Text { "{row_name(well.row)}{well.column + 1}" }

fn read_row(letters: [u8]) -> Size? {
  var number = 0
  for letter in letters {
    if not letter.is_letter() { return none }
    digit = Int(letter.lower_ascii()) - 'a' + 1
    number = try (try number.checked_mul(letter_count)).checked_add(digit)
  }

  Size.of(number - 1)
}

fn read_well(name: Str) -> Well? {
  digits_at = try name.bytes.find_where(byte => byte.is_digit())
  number = try Size.of(try name.bytes[digits_at..].parse_digits(10))
  Well { row: try read_row(name.bytes[..digits_at]), column: try Size.of(number - 1) }
}

// Reads one well, or any two opposite corners with a colon between them.
fn read_block(text: Str) -> Block? {
  (before, after) = text.cut(':')
  from = try read_well(before)
  to = try read_well(after else before)
  Block {
    top_left: Well { row: min(from.row, to.row), column: min(from.column, to.column) },
    bottom_right: Well { row: max(from.row, to.row), column: max(from.column, to.column) },
  }
}

pub type Unreadable { pub readonly part: Text }

// Reads wells and blocks that have commas between them.
pub fn read_blocks(text: Str) -> List<Block> {
  var blocks = List<Block>()
  for part in text.split(',') {
    blocks.push(read_block(part.trim()) else fail Unreadable { part })
  }

  blocks
}
