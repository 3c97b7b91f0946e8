import ./samples { layout_of }

test "four corners that fit no plane share the error equally, and halves round away from zero" {
  (last, share) = each((4, 1), (1, 0), (2, 1), (-2, -1), (10, 3))
  layout = layout_of("2x2", "A1:B2")
  readings = [0, 0, 0, last]
  plane = fit(layout, readings)
  expect List.filled_by(4, at => plane.residual(layout.plate.well_at(at), readings[at]))
    == [share, -share, -share, share]
}

test "controls that are barely out of line on a large plate give a tilt exactly" {
  layout = layout_of("702x702", "A1,ZY700,ZZ701")
  plane = fit(layout, layout.plate.wells().map(well => 10_000 + 13 * well.row - 7 * well.column))
  expect plane.residual(Well { row: 0, column: 701 }, 10_000) == 7 * 701
}
