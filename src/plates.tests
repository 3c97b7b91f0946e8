expect Plate.read("8x12") == Plate { rows: 8, columns: 12 }
expect Plate.read("96") == Plate { rows: 8, columns: 12 }
expect Plate.read("1536") == Plate { rows: 32, columns: 48 }

test "every standard plate has its rows and columns" {
  sizes = [6, 12, 24, 48, 96, 384, 1536, 3456].filter_map(wells => Plate.read("{wells}"))
  expect sizes.map(plate => "{plate}").join(" ") == "2x3 3x4 4x6 6x8 8x12 16x24 32x48 48x72"
}

test "a size that's no plate's is refused" {
  text = each("", "x", "8x", "x12", "0x12", "8x0", "-8x12", "8x12x2", "97", "99999999x99999999")
  expect Plate.read(text) is none
}

test "a plate's size reads back" (plate: Plate) { expect Plate.read("{plate}") == plate }

test "wells are numbered along each row in turn" {
  plate = Plate { rows: each(1..=5), columns: each(1..=5) }
  var expected = List<Well>()
  for row in 0..plate.rows {
    for column in 0..plate.columns { expected.push(Well { row, column }) }
  }

  expect plate.wells() == expected
  for index, well in expected { expect plate.index_of(well) == index }
}

test "the last well of the largest plate maps there and back" {
  plate = Plate { rows: 1 << 24, columns: 1 << 24 }
  last = Well { row: (1 << 24) - 1, column: (1 << 24) - 1 }
  expect plate.index_of(last) == max_wells - 1
  expect plate.well_at(max_wells - 1) == last
}

fn edge_count(rows: Side, columns: Side) -> Int {
  plate = Plate { rows, columns }
  plate.wells().count(well => plate.is_edge(well))
}

expect edge_count(8, 12) == 36
expect edge_count(3, 3) == 8
expect edge_count(2, 5) == 10
expect edge_count(1, 1) == 1
