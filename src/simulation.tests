import ./samples { AnyLayout, SparseLayout, all_read, layout_of, leaving_unused, model_weights }

fn experiment(controls: Str, drift: Strength, edge_loss: Strength, seed: u64 = 1) -> Experiment {
  Experiment { layout: layout_of("96", controls), drift, edge_loss, seed }
}

const corners = "A1,A12,H1,H12"

test "a plate with no effects reads 100 everywhere" (seed: u64) {
  flat = List.filled(96, some(true_signal))
  expect experiment(corners, 0, 0, seed).simulate(1)
    == Maps { raw: flat, fitted: flat, corrected: flat }
}

test "evaporation takes its share from the rim, and nothing from other wells" (seed: u64) {
  sealed = experiment(corners, 10, 0, seed).readings(1)
  open = experiment(corners, 10, 25, seed).readings(1)
  for index in 0..96 {
    is_on_rim = index < 12 or index >= 84 or index % 12 == 0 or index % 12 == 11
    expect open[index] == sealed[index] * if is_on_rim { 0.75 } else { 1.0 }
  }
}

test "controls on the rim push the inner wells up by the rim's loss" {
  maps = experiment(corners, 0, 8).simulate(1)
  expect maps.fitted.all(value => value == 92)
  expect maps.corrected[0] == 100 and maps.corrected[13] == 108
}

test "inner controls leave the rim's loss uncorrected" {
  maps = experiment("B2,B11,G2,G11", 0, 8).simulate(1)
  expect maps.corrected == maps.raw
  expect maps.corrected[0] == 92 and maps.corrected[13] == 100
}

test "three controls are corrected exactly" (seed: u64, drift: Strength, edge_loss: Strength) {
  maps = experiment("A1,C7,H2", drift, edge_loss, seed).simulate(1)
  for index in [0, 30, 85] { expect maps.corrected[index] == 100 }
}

test "every plate of any shape loses the same share on its rim alone" (
  chosen: AnyLayout,
  drift: Strength,
  edge_loss: Strength,
  seed: u64,
  number: u16,
) {
  sealed = Experiment { layout: chosen.layout(), drift, edge_loss: 0, seed }
  open = Experiment { ..sealed, edge_loss }.readings(number)
  for index, reading in sealed.readings(number) {
    (row, column) = (index / chosen.columns, index % chosen.columns)
    is_on_rim = [0, chosen.rows - 1].has(row) or [0, chosen.columns - 1].has(column)
    lost = if is_on_rim { reading * F64(edge_loss.units) / 10_000.0 } else { 0.0 }
    expect open[index].is_near(reading - lost, 1e-9)
  }
}

// Each of these numbers is rounded by up to half a hundredth, which is all the slack that's
// allowed.
test "any layout's maps are a plane, the best one for its controls, and what that leaves" (
  chosen: AnyLayout,
  drift: Strength,
  edge_loss: Strength,
  seed: u64,
) {
  layout = chosen.layout()
  maps = Experiment { layout, drift, edge_loss, seed }.simulate(1)
  (raw, fitted, corrected) = (all_read(maps.raw), all_read(maps.fitted), all_read(maps.corrected))
  for index, reading in corrected {
    expect (reading - (raw[index] - fitted[index] + 100)).abs() <= 0.01

    // On a plane, a step along a row or down a column is the same everywhere.
    for (step, has_room) in [
      (1, index % chosen.columns > 0),
      (chosen.columns, index >= chosen.columns),
    ] {
      if has_room {
        expect (fitted[index] - fitted[index - step] - (fitted[step] - fitted[0])).abs() <= 0.02
      }
    }
  }

  // No shift or tilt would fit the controls better, so their residuals have no mean and no tilt.
  var total = 0, by_row = 0, by_column = 0
  for well in layout.controls {
    residual = (corrected[well.row * chosen.columns + well.column] - 100).units
    total += residual
    by_row += residual * well.row
    by_column += residual * well.column
  }

  expect 2 * total.abs() <= layout.controls.size
  expect 2 * by_row.abs() <= layout.controls.sum(well => Int(well.row))
  expect 2 * by_column.abs() <= layout.controls.sum(well => Int(well.column))
}

test "with no drift, every residual is the exact one, rounded with halves away from zero" (
  chosen: SparseLayout,
  edge_loss: Strength,
) {
  layout = chosen.layout()
  plate = layout.plate
  maps = Experiment { layout, drift: 0, edge_loss, seed: 1 }.simulate(1)
  raw = plate.wells().map(well => if plate.is_edge(well) { 100 - edge_loss } else { true_signal })
  for index, well in plate.wells() {
    corrected = maps.corrected[index] else continue
    weights = model_weights(layout, well)

    // The residual is this many hundredths, divided by the total of the weights.
    var exact = 0
    for at, control in layout.controls {
      exact += weights[at] * (raw[index] - raw[plate.index_of(control)]).units
    }

    size = (2 * exact.abs() + weights.sum()) / (2 * weights.sum())
    expect (corrected - 100).units == exact.sign() * size
  }
}

// Exact residuals are worked out from the rounded readings, so those have to be exact too.
test "with no drift, the rim reads exactly 100 less the edge loss, whatever that is" {
  layout = layout_of("3x3", "A1,A3,C1")
  for units in 0..=10_000 {
    edge_loss = Percent.units(units)
    maps = Experiment { layout, drift: 0, edge_loss, seed: 1 }.simulate(1)
    expect maps.raw
      == List.filled_by(9, at => some(if at == 4 { true_signal } else { 100 - edge_loss }))
    expect maps.corrected[4] == 100 + edge_loss
  }
}

test "with no drift, every plate is like the first" (
  chosen: AnyLayout,
  edge_loss: Strength,
  seed: u64,
  number: u16,
) {
  still = Experiment { layout: chosen.layout(), drift: 0, edge_loss, seed }
  expect still.simulate(number) == still.simulate(1)
}

test "advancing gives the next plate, with drift or without" (edge_loss: Strength, seed: u64) {
  chosen = experiment(corners, Percent.units(each(0, 1, 500)), edge_loss, seed)
  var maps = chosen.simulate(1)
  for number in 2..=4 {
    chosen.advance(edit maps, number)
    expect maps == chosen.simulate(number)
  }
}

test "an unused well has no reading, and changes no other well's" (
  chosen: AnyLayout,
  unused: List<(u8, u8)>,
  drift: Strength,
  edge_loss: Strength,
  seed: u64,
) {
  whole = Experiment { layout: chosen.layout(), drift, edge_loss, seed }
  layout = leaving_unused(whole.layout, unused)
  var expected = whole.simulate(1)
  for well in layout.unused {
    index = well.row * chosen.columns + well.column
    expected.raw[index] = none
    expected.fitted[index] = none
    expected.corrected[index] = none
  }

  expect Experiment { ..whole, layout }.simulate(1) == expected
}

test "drift stays within its strength, and is smooth" (seed: u64, number: u16) {
  readings = experiment(corners, 10, 0, seed).readings(number)
  for index, reading in readings {
    expect 90.0 <= reading <= 110.0
    if index % 12 > 0 { expect (reading - readings[index - 1]).abs() < 2.5 }
    if index >= 12 { expect (reading - readings[index - 12]).abs() < 2.5 }
  }
}

test "every well drifts both ways, along rows and down columns" {
  plates = List.filled_by(200, number => experiment(corners, 10, 0).readings(number))
  for index in 0..96 {
    expect plates.any(plate => plate[index] > 107.0) and plates.any(plate => plate[index] < 93.0)
  }

  for far in [11, 84] {
    expect plates.any(plate => plate[far] - plate[0] > 5.0)
    expect plates.any(plate => plate[far] - plate[0] < -5.0)
  }
}

// Returns the mean distance from one peak of the drift to the next, in plate lengths. A plate
// seldom has two, so this counts how often a well on the longer side is higher than both its
// neighbours.
fn peak_spacing(size: Str, plate_count: Int) -> F64 {
  layout = layout_of(size, "A1:B2")
  plate = layout.plate
  (length, step) = if plate.rows > plate.columns {
    (plate.rows, plate.columns)
  } else {
    (plate.columns, 1)
  }

  var peaks = 0
  for number in 1..=plate_count {
    readings = Experiment { layout, drift: 10, edge_loss: 0, seed: 1 }.readings(number)
    for at in 1..length - 1 {
      if readings[at * step] > max(readings[(at - 1) * step], readings[(at + 1) * step]) {
        peaks += 1
      }
    }
  }

  F64(plate_count * (length - 2)) / F64(peaks) / F64(length)
}

// Chance moves the mean of this many plates by about 0.03.
test "drift has a peak every 2.7 plate lengths, whatever the plate's size and shape" {
  expect peak_spacing(each("24", "96", "12x8", "2x48", "48x2"), 20_000).is_near(2.72, 0.1)
}

test "the seed and the number decide a plate, and the controls don't" (seed: u32) {
  readings = experiment(corners, 10, 5, seed).readings(1)
  expect experiment("B2:C4", 10, 5, seed).readings(1) == readings
  expect experiment(corners, 10, 5, seed).readings(2) != readings
  expect experiment(corners, 10, 5, u64(seed) + 1).readings(1) != readings
}

test "every bit of the seed counts" {
  readings = experiment(corners, 10, 5, 0).readings(1)
  for bit in 0..64 {
    expect experiment(corners, 10, 5, u64(1) << bit).readings(1) != readings
  }
}
