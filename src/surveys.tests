import ./samples { SparseLayout, all_read, layout_of, leaving_unused, mirror_images }
import ./simulation { Strength }

fn rim_loss_only(controls: Str, edge_loss: Strength) -> Experiment {
  Experiment { layout: layout_of("96", controls), drift: 0, edge_loss, seed: 1 }
}

test "a residual that equals the tolerance passes, and one just beyond it fails" (loss: Strength) {
  // The residual is negative with inner controls, and positive with those on the rim.
  experiment = rim_loss_only(each("B2,B11,G2,G11", "A1,A12,H1,H12", "A2,C1,H7"), loss)
  expect run(experiment, 3, loss).passed()
  if loss > 0 { expect run(experiment, 3, loss - 0.01).failed_plates == 3 }
}

test "with no drift, a layout and its mirror image get the same verdict" (
  chosen: SparseLayout,
  edge_loss: Strength,
) {
  experiment = Experiment { layout: chosen.layout(), drift: 0, edge_loss, seed: 1 }
  least_that_passes = run(experiment, 1, 0).worst().error.abs()
  for layout in [experiment.layout] + mirror_images(experiment.layout) {
    turned = Experiment { ..experiment, layout }
    expect run(turned, 1, least_that_passes).passed()
    if least_that_passes > 0 { expect not run(turned, 1, least_that_passes - 0.01).passed() }
  }
}

test "edge wells and inner wells each have their worst" {
  survey = run(rim_loss_only("A1,A12,H1,H12", 8), 2, 5)
  a1 = Well { row: 0, column: 0 }
  expect survey.worst_raw == Worst { error: -8, plate_number: 1, well: a1 }
  expect survey.worst_edge == Worst { error: 0, plate_number: 1, well: a1 }
  expect survey.worst() == Worst { error: 8, plate_number: 1, well: Well { row: 1, column: 1 } }
}

test "a plate with two rows has no inner wells" {
  experiment = Experiment { layout: layout_of("6", "A1,A3,B2"), drift: 5, edge_loss: 5, seed: 1 }
  survey = run(experiment, 5, 1)
  expect survey.worst_inner is none and survey.worst_edge == survey.worst()
}

test "with the rim unused there's no worst edge well, and its loss fails nothing" {
  layout = layout_of("96", "B2,B11,G2,G11", "rim")
  survey = run(Experiment { layout, drift: 0, edge_loss: 100, seed: 1 }, 2, 0)
  expect survey.passed() and survey.worst_edge is none
  expect survey.worst() == Worst { error: 0, plate_number: 1, well: Well { row: 1, column: 1 } }
}

test "controls that are spread out correct drift, and huddled ones make it worse" {
  spread = Experiment { layout: layout_of("96", "B3,B10,G3,G10"), drift: 10, edge_loss: 0, seed: 1 }
  huddled = Experiment { ..spread, layout: layout_of("96", "A1:B2") }
  good = run(spread, 200, 5)
  bad = run(huddled, 200, 5)
  raw = good.worst_raw else panic("plates were simulated")
  expect good.worst().error.abs() < raw.error.abs() < bad.worst().error.abs()
}

test "matches a plain count" (
  seed: u64,
  drift: Strength,
  edge_loss: Strength,
  tolerance: Strength,
) {
  experiment = Experiment { layout: layout_of("24", "A1,B5,D2,C3"), drift, edge_loss, seed }
  largest = List.filled_by(8, done => {
    corrected = all_read(experiment.simulate(done + 1).corrected)
    corrected.map(reading => (reading - 100).abs()).max() else panic("a plate has wells")
  })

  survey = run(experiment, 8, tolerance)
  worst = survey.worst()
  expect survey.failed_plates == largest.count(size => size > tolerance)
  expect largest.max() == worst.error.abs()
  expect experiment.simulate(worst.plate_number).corrected[worst.well.row * 6 + worst.well.column]
    == worst.error + 100
}

// Lists the errors of a 4x6 plate's wells, plate by plate, and takes the first of the largest.
fn model_worst(plates: [List<Percent?>], is_wanted: fn(Int, Int) -> Bool) -> Worst? {
  var errors = List<Worst>()
  for done, readings in plates {
    for row in 0..4 {
      for column in 0..6 {
        if is_wanted(row, column) {
          error = (readings[row * 6 + column] else panic("every well has a reading")) - 100
          errors.push(Worst { error, plate_number: done + 1, well: Well { row, column } })
        }
      }
    }
  }

  copy errors.sorted_by(found => -found.error.units.abs()).first()
}

test "each of the three worst wells matches a plain search" (
  seed: u64,
  drift: Strength,
  edge_loss: Strength,
) {
  experiment = Experiment { layout: layout_of("24", "A1,B5,D2,C3"), drift, edge_loss, seed }
  plates = List.filled_by(8, done => experiment.simulate(done + 1))
  corrected = plates.map(maps => maps.corrected)

  survey = run(experiment, 8, 5)
  expect survey.worst_raw == model_worst(plates.map(maps => maps.raw), (_, _) => true)
  expect survey.worst_edge
    == model_worst(corrected, (row, column) => row is 0 | 3 or column is 0 | 5)
  expect survey.worst_inner
    == model_worst(corrected, (row, column) => row is 1 | 2 and column is 1..=4)
}

test "with wells unused, the survey matches a plain search of the others on whole plates" (
  unused: List<(u8, u8)>,
  seed: u64,
  drift: Strength,
  edge_loss: Strength,
  tolerance: Strength,
) {
  whole = Experiment { layout: layout_of("24", "A1,B5,D2,C3"), drift, edge_loss, seed }
  plates = List.filled_by(8, done => whole.simulate(done + 1))
  corrected = plates.map(maps => maps.corrected)
  layout = leaving_unused(whole.layout, unused)
  var in_use = [[true; 6]; 4]
  for well in layout.unused { in_use[well.row][well.column] = false }

  survey = run(Experiment { ..whole, layout }, 8, tolerance)
  expect survey.worst_raw
    == model_worst(plates.map(maps => maps.raw), (row, column) => in_use[row][column])
  expect survey.worst_edge == model_worst(corrected, (row, column) => {
    in_use[row][column] and (row is 0 | 3 or column is 0 | 5)
  })

  expect survey.worst_inner == model_worst(corrected, (row, column) => {
    in_use[row][column] and row is 1 | 2 and column is 1..=4
  })

  expect survey.failed_plates == corrected.count(readings => {
    model_worst([readings], (row, column) => in_use[row][column]) is some(worst)
      and worst.error.abs() > tolerance
  })
}
