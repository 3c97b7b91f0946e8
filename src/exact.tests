import ./samples {
  SparseLayout, every_set_of_twelve_wells, layout_of, leaving_unused, model_weights,
}

test "four corners that fit no plane share the error equally, and halves round away from zero" {
  (last, share) = each((4, 1), (1, 0), (2, 1), (-2, -1), (10, 3))
  layout = layout_of("2x2", "A1:B2")
  readings = [0, 0, 0, last]
  plane = fit(layout, readings)
  expect List.filled_by(4, at => plane.residual(layout.plate.well_at(at), readings[at]))
    == [share, -share, -share, share]
}

test "controls that are barely out of line on a large plate give a tilt exactly" {
  layout = layout_of("702x702", "A1,ZY700,ZZ701")
  plane = fit(layout, layout.plate.wells().map(well => 10_000 + 13 * well.row - 7 * well.column))
  expect plane.residual(Well { row: 0, column: 701 }, 10_000) == 7 * 701
}

table Magnified  | size: Str | controls: Str    | gain: Gain {
  every_well     | "2x2"     | "A1:B2"          | 0.9
  exactly_3      | "6"       | "A1,A2,B1"       | 3
  exactly_3_75   | "96"      | "D3,D11,E4,E12"  | 3.8
  exactly_4_25   | "96"      | "A1,A9,B10,D12"  | 4.3
  nearly_in_line | "702x702" | "A1,ZY700,ZZ701" | 694450.8
}

test "the gain is given to the nearest tenth, with halves up" {
  case = each(Magnified.all)
  expect noise_gain(layout_of(case.size, case.controls)) == case.gain
}

fn expect_gain_of_a_plain_search(layout: Layout) {
  in_use = layout.plate.wells().filter(well => not layout.unused.has(well))
  gains = in_use.map(well => {
    weights = model_weights(layout, well)
    squares = weights.sum(weight => weight * weight)

    // Count up while the gain is at least halfway to the next tenth.
    var tenths = 0
    while ((2 * tenths + 1) * weights.sum()).pow(2) <= 400 * squares { tenths += 1 }
    tenths
  })

  expect gains.max() == noise_gain(layout).units
}

test "any layout's gain matches a plain search of every well in use" (chosen: SparseLayout) {
  expect_gain_of_a_plain_search(chosen.layout())
}

test "the gain is found whichever wells of a 3x4 plate are unused" {
  whole = layout_of("12", each("A1,A2,B1", "B2,B3,C3", "A1,B3,C2,C4"))
  for unused in every_set_of_twelve_wells() {
    pairs = unused.map(well => (u8(well.row), u8(well.column)))
    expect_gain_of_a_plain_search(leaving_unused(whole, pairs))
  }
}
