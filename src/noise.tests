import ./samples {
  SparseLayout, every_set_of_twelve_wells, layout_of, leaving_unused, model_weights,
}

table Magnified  | size: Str | controls: Str    | gain: Gain {
  every_well     | "2x2"     | "A1:B2"          | 0.9
  exactly_3      | "6"       | "A1,A2,B1"       | 3
  exactly_3_75   | "96"      | "D3,D11,E4,E12"  | 3.8
  exactly_4_25   | "96"      | "A1,A9,B10,D12"  | 4.3
  nearly_in_line | "702x702" | "A1,ZY700,ZZ701" | 694450.8
}

test "the gain is given to the nearest tenth, with halves up" {
  case = each(Magnified.all)
  expect gain(layout_of(case.size, case.controls)) == case.gain
}

fn expect_gain_of_a_plain_search(layout: Layout) {
  in_use = layout.plate.wells().filter(well => not layout.unused.has(well))
  gains = in_use.map(well => {
    weights = model_weights(layout, well)
    squares = weights.sum(weight => weight * weight)

    // Count up while the gain is at least halfway to the next tenth.
    var tenths = 0
    while ((2 * tenths + 1) * weights.sum()).pow(2) <= 400 * squares { tenths += 1 }
    tenths
  })

  expect gains.max() == gain(layout).units
}

test "any layout's gain matches a plain search of every well in use" (chosen: SparseLayout) {
  expect_gain_of_a_plain_search(chosen.layout())
}

test "the gain is found whichever wells of a 3x4 plate are unused" {
  whole = layout_of("12", each("A1,A2,B1", "B2,B3,C3", "A1,B3,C2,C4"))
  for unused in every_set_of_twelve_wells() {
    pairs = unused.map(well => (u8(well.row), u8(well.column)))
    expect_gain_of_a_plain_search(leaving_unused(whole, pairs))
  }
}
