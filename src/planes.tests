import random
import ./samples { AnyLayout, layout_of }

test "four corners that fit no plane share the error equally" {
  plane = fit(layout_of("2x2", "A1:B2"), [0.0, 0.0, 0.0, 4.0])
  expect plane == Plane { at_first_well: -1.0, per_row: 2.0, per_column: 2.0 }
}

fn some_layout() -> Layout {
  layout_of("96", each("A1,A12,H1,H12", "A1,A2,B1", "A1:H2", "A1,B2,C3,H9", "B3,G4,C11,E7,H12"))
}

fn random_readings(layout: Layout, seed: u64) -> List<F64> {
  var rng = random.new(seed)
  List.filled_by(layout.plate.well_count(), _ => 200.0 * rng.float())
}

test "a tilted plate is fitted in every well" (start: i8, per_row: i8, per_column: i8) {
  layout = some_layout()
  wells = layout.plate.wells()
  readings = wells.map(well => F64(well.row * per_row + well.column * per_column + start) / 7.0)
  plane = fit(layout, readings)
  for index, well in wells { expect plane.at(well).is_near(readings[index], 1e-9) }
}

// This defines least squares: no shift or tilt of the plane would reduce the squared errors.
test "the controls' errors have no mean and no tilt" (seed: u64) {
  layout = some_layout()
  readings = random_readings(layout, seed)
  plane = fit(layout, readings)
  var total = 0.0, by_row = 0.0, by_column = 0.0
  for well in layout.controls {
    error = readings[well.row * 12 + well.column] - plane.at(well)
    total += error
    by_row += error * F64(well.row)
    by_column += error * F64(well.column)
  }

  for sum in [total, by_row, by_column] { expect sum.abs() < 1e-8 }
}

test "only the controls are read" (seed: u64) {
  layout = some_layout()
  readings = random_readings(layout, seed)
  var blanked = copy readings
  for index, well in layout.plate.wells() {
    if not layout.controls.has(well) { blanked[index] = F64.nan() }
  }

  expect fit(layout, blanked) == fit(layout, readings)
}

test "controls that are barely out of line on a large plate give the tilt" {
  // Rows 0, 700 and 701 with columns 0, 699 and 700 enclose half of one well's area.
  layout = layout_of("702x702", "A1,ZY700,ZZ701")
  tilt = Plane { at_first_well: 100.0, per_row: 0.013, per_column: -0.007 }
  plane = fit(layout, layout.plate.wells().map(well => tilt.at(well)))
  far_corner = Well { row: 0, column: 701 }
  expect plane.at(far_corner).is_near(tilt.at(far_corner), 1e-6)
}

test "any layout on any shape of plate fits a tilt in every well" (
  chosen: AnyLayout,
  per_row: i8,
  per_column: i8,
) {
  layout = chosen.layout()
  wells = layout.plate.wells()
  readings = wells.map(well => 100.0 + F64(well.row * per_row + well.column * per_column) / 70.0)
  plane = fit(layout, readings)
  for index, well in wells { expect plane.at(well).is_near(readings[index], 1e-8) }
}

test "exact residuals share the error of four corners equally, with halves away from zero" {
  (last, share) = each((4, 1), (1, 0), (2, 1), (-2, -1), (10, 3))
  residuals = exact_residuals(layout_of("2x2", "A1:B2"), [0.0, 0.0, 0.0, F64(last) / 100.0])
  expect residuals.map(residual => residual.units) == [share, -share, -share, share]
}

test "exact residuals keep every digit when controls are barely out of line on a large plate" {
  layout = layout_of("702x702", "A1,ZY700,ZZ701")
  var readings =
    layout.plate.wells().map(well => F64(10_000 + 13 * well.row - 7 * well.column) / 100.0)
  readings[701] = 100.0  // The tilt gives this far corner 701 times 0.07 less.
  expect exact_residuals(layout, readings)[701] == 49.07
}
