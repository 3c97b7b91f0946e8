import ./palette { usual_ramp }
import ./samples { all_read }

const square = Plate { rows: 2, columns: 2 }
const scale = Scale { low: 90, high: 110, ramp: usual_ramp }

fn blended(readings: [Percent?], tiles_per_well: Side) -> List<List<Percent?>> {
  places = tile_places(2, tiles_per_well)
  places.map(down => places.map(across => reading_at(square, readings, down, across)))
}

test "readings are blended both ways, and held beyond the outermost wells" {
  expect blended([80, 88, 96, 120], 2)
    == [[80, 82, 86, 88], [84, 87, 93, 96], [92, 97, 107, 112], [96, 102, 114, 120]]
}

test "a well's centre has its own reading, and no blend overshoots" (hundredths: [u16; 4]) {
  readings = hundredths.map(units => Percent.units(units))
  tiles = blended(readings.map(reading => some(reading)), 3).map(row => all_read(row))
  expect [tiles[1][1], tiles[1][4], tiles[4][1], tiles[4][4]] == readings
  for row in tiles {
    for tile in row {
      expect readings.any(low => low <= tile) and readings.any(high => high >= tile)
    }
  }
}

test "a well with no reading has an empty square, and no part in its neighbours' blends" {
  expect blended([80, 93, 106, none], 2) == [
    [80, 83.25, 89.75, 93],
    [86.5, 87.8, 91, 93],  // 91 is (3 * 80 + 9 * 93 + 106) / 13.
    [99.5, 99, none, none],
    [106, 106, none, none],
  ]
}

test "the squares of wells with no reading are grey" {
  paths = draw(square, [90, none, none, none], scale, 1)
  expect Html.join(paths).text().lines() == [
    "<path fill='#fffbd6' d='M0 0h1v1h-1z'/>",
    "<path fill='#c8c8c8' d='M1 0h1v1h-1zM0 1h2v1h-2z'/>",
  ]
}

test "tiles of one shade are joined into runs" {
  paths = draw(square, [90, 90, 110, 90], scale, 1)
  expect Html.join(paths).text().lines() == [
    "<path fill='#fffbd6' d='M0 0h2v1h-2zM1 1h1v1h-1z'/>",
    "<path fill='#0d1745' d='M0 1h1v1h-1z'/>",
  ]
}
