// A plate's wells: how they're numbered, and which are on its edge.

// A plate's readings are kept in one list, and no list can be longer than this.
const max_wells = 1 << 48

pub type Side = Int where 1 <= it <= max_wells

pub data Plate { rows: Side, columns: Side } where rows <= max_wells / columns

// Rows and columns count from 0, so A1 is row 0 and column 0.
pub data Well { row: Size, column: Size }

// The rows and columns of the plates that are sold by their number of wells.
const standard_sizes = [(2, 3), (3, 4), (4, 6), (6, 8), (8, 12), (16, 24), (32, 48), (48, 72)]

pub Plate is Shown {
  fn text(self) -> Text { "{@rows}x{@columns}" }
}

pub Plate is FromText {
  misfit = "must be ROWSxCOLUMNS, as in 8x12, or 6, 12, 24, 48, 96, 384, 1536 or 3456"

  fn read(text: Str) -> Plate? {
    (before, after) = text.cut('x')
    number = try Side.of(try before.parse_digits(10))
    if after is some(digits) {
      return sized(number, try Side.of(try digits.parse_digits(10)))
    }

    (rows, columns) = try standard_sizes.first_where(size => size.0 * size.1 == number)
    Plate { rows, columns }
  }
}

fn sized(rows: Side, columns: Side) -> Plate? {
  if rows > max_wells / columns { return none }
  Plate { rows, columns }
}

pub fn Plate.well_count(self) -> Size { @rows * @columns }

pub fn Plate.has(self, well: Well) -> Bool { well.row < @rows and well.column < @columns }

// Wells are numbered along each row in turn, from 0.
pub fn Plate.index_of(self, well: Well) -> Size {
  require @has(well)

  claim result < @rows * @columns
  claim @well_at(result) == well

  well.row * @columns + well.column
}

pub fn Plate.well_at(self, index: Size) -> Well {
  require index < @well_count()

  claim result.row < @rows and result.column < @columns
  claim result.row * @columns + result.column == index

  Well { row: index / @columns, column: index % @columns }
}

pub proof fn an_index_maps_to_a_well_and_back(plate: Plate, index: Size) {
  require index < plate.rows * plate.columns

  claim plate.index_of(plate.well_at(index)) == index
}

pub fn Plate.is_edge(self, well: Well) -> Bool {
  require @has(well)

  claim result
    == (well.row == 0 or well.row == @rows - 1 or well.column == 0 or well.column == @columns - 1)

  // No well that has neighbours on all four sides is treated as exposed.
  claim if result {
    not (well.row > 0
      and well.column > 0
      and @has(Well { row: well.row + 1, column: well.column + 1 }))
  }

  not (0 < well.row < @rows - 1 and 0 < well.column < @columns - 1)
}

// Returns every well, in the order of their indexes.
pub fn Plate.wells(self) -> List<Well> {
  claim result.size == @rows * @columns
  claim every index, well in result {
    well.row < @rows and well.column < @columns and well.row * @columns + well.column == index
  }

  claim every index, well in result { well == @well_at(index) }

  // This runs for every simulated plate, so it avoids the division in `well_at`.
  var wells = List<Well>()
  wells.reserve(@well_count())
  for row in 0..@rows {
    for column in 0..@columns { wells.push(Well { row, column }) }
  }

  wells
}
