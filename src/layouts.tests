import ./samples { every_set_of_twelve_wells, layout_of, twelve_wells }

test "controls in a row, a column or a slanting line are refused" {
  controls = each("C3", "C3,C3,C3", "A1,H12", "A1:A12", "A5:H5", "A1,B2,H8", "H1,F4,D7,B10")
  expect layout_of("96", controls) fails Refusal.in_one_line
}

test "a plate with one row or one column has no layout" {
  expect layout_of("1x12", "A1:A12") fails Refusal.in_one_line
  expect layout_of("8x1", "A1:H1") fails Refusal.in_one_line
}

test "one control off the line is enough" {
  expect layout_of("96", "A1:A12,B7").controls.size == 13
}

test "a control off the plate is refused" {
  expect layout_of("96", "A1,A12,I1") fails Refusal.off_plate(Well { row: 8, column: 0 })
  expect layout_of("96", "A1,H1,A13") fails Refusal.off_plate(Well { row: 0, column: 12 })
  expect layout_of("96", "A1:ZZZZZZ99999999999") fails Refusal.off_plate(_)
}

test "a well that's named twice is one control" {
  controls = layout_of("6", each("A1:B1,A1:A3", "B1,A3:A1,A2")).controls
  expect controls.map(well => names.well_name(well)).join(" ") == "A1 A2 A3 B1"
}

fn unused_names(layout: Layout) -> Text {
  layout.plate.wells().filter(well => layout.unused.has(well)).map(names.well_name).join(" ")
}

test "a well that's named twice is one unused well, and the controls stay" {
  layout = layout_of("24", "B2,B5,C3", "a4:A1,A2,D3")
  expect unused_names(layout) == "A1 A2 A3 A4 D3" and layout.unused.size == 5
  expect layout.controls == layout_of("24", "B2,B5,C3").controls
}

test "the rim is every edge well, and may be named with others" {
  expect unused_names(layout_of("4x5", "B2,B3,C2", "C4,rim,A1"))
    == "A1 A2 A3 A4 A5 B1 B5 C1 C4 C5 D1 D2 D3 D4 D5"
}

test "a plate's wells are in use unless they're named as unused" {
  layout = layout_of("6", "A1,A2,B1", "A3")
  in_use = layout.plate.wells().filter(well => layout.is_in_use(well))
  expect names.write_blocks(in_use) == "A1:A2,B1:B3"
}

test "an unused well off the plate is refused, ahead of one that's a control" {
  expect layout_of("96", "A1:B2", "A1,I1,J1") fails Refusal.unused_off_plate(Well {
    row: 8,
    column: 0,
  })

  expect layout_of("96", "A1:B2", "H13") fails Refusal.unused_off_plate(Well { row: 7, column: 12 })
  expect layout_of("96", "A1:B2", "A1:ZZZZZZ99999999999") fails Refusal.unused_off_plate(_)
}

test "of the controls that are unused, the first is refused, going row by row" {
  expect layout_of("96", "H5,B2,C12,G11,D1", each("rim", "H5,D1,C12")) fails Refusal.unused_control(
    Well { row: 2, column: 11 }
  )
}

// Tries every direction that a line through two wells of a 3x4 plate can have.
fn model_in_one_line(wells: [Well]) -> Bool {
  for per_row in -3..=3 {
    for per_column in -3..=3 {
      offsets = Set.of(wells.map(well => per_row * well.row + per_column * well.column))
      if (per_row != 0 or per_column != 0) and offsets.size <= 1 { return true }
    }
  }

  false
}

test "every set of wells on a 3x4 plate is refused exactly when a line holds it" {
  for controls in every_set_of_twelve_wells() {
    if model_in_one_line(controls) {
      expect Layout(twelve_wells, controls) fails Refusal.in_one_line
    } else {
      expect Layout(twelve_wells, controls).controls == controls
    }
  }
}
