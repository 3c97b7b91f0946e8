// Simulates the readings of one plate, and corrects them with the plane through its controls.
import random
import extra/perlin
import ./layouts { Layout }
import ./percent { Percent, true_signal }
import ./planes
import ./plates { Plate, Well }

// An effect can't take away more than the whole signal.
pub type Strength = Percent where 0 <= it <= 100

pub data Experiment { layout: Layout, drift: Strength, edge_loss: Strength, seed: u64 }

// Each list has an item for every well, in the order of their indexes. An unused well's is none, so
// nothing that's made from these can depend on what it would have read.
pub data Maps { raw: List<Percent?>, fitted: List<Percent?>, corrected: List<Percent?> }

// The spacing of the noise's grid in plate lengths, which is about the distance between the drift's
// peaks. At this scale a plate usually sees a slope with some curve to it, and sometimes the top of
// a hill or the floor of a valley.
const drift_wavelength = 3.0

// Returns a smooth pattern from -1 to 1 over the wells, which the seed and the plate's number
// decide.
fn drift_pattern(plate: Plate, seed: u64, number: Int) -> List<F64> {
  var rng = random.stream(seed, number)
  grid_spacing = drift_wavelength * F64(max(plate.rows, plate.columns))
  noise = perlin.Noise { grid_spacing, seed: rng.next() }

  // The noise is always 0 on its own grid, so without this offset A1 would never drift.
  left = 100.0 * grid_spacing * rng.float()
  top = 100.0 * grid_spacing * rng.float()
  plate.wells().map(well => noise.sample(left + F64(well.column), top + F64(well.row)))
}

// Returns each well's raw reading, when drift follows this pattern and the rim then evaporates.
fn Experiment.readings_under(self, pattern: [F64]) -> List<F64> {
  plate = @layout.plate
  kept_at_edge = 1.0 - percent.to_float(@edge_loss) / 100.0
  wells = plate.wells()
  List.filled_by(pattern.size, index => {
    drifted = percent.to_float(true_signal) + percent.to_float(@drift) * pattern[index]
    if plate.is_edge(wells[index]) { drifted * kept_at_edge } else { drifted }
  })
}

fn Experiment.readings(self, number: Int) -> List<F64> {
  @readings_under(drift_pattern(@layout.plate, @seed, number))
}

fn Experiment.flat_readings(self) -> List<F64> {
  @readings_under(List.filled(@layout.plate.well_count(), 0.0))
}

inline fn only_in_use(in_use: [Bool], reading_at: fn(Int) -> Percent) -> List<Percent?> {
  List.filled_by(in_use.size, at => if in_use[at] { some(reading_at(at)) } else { none })
}

// `residual_at` is given a well's index and its fitted reading, before that's rounded.
inline fn maps_of(layout: Layout, raw: [F64], residual_at: fn(Int, F64) -> Percent) -> Maps {
  plane = planes.fit(layout, raw)
  wells = layout.plate.wells()
  fitted = wells.map(well => plane.at(well))
  in_use = wells.map(well => layout.is_in_use(well))
  Maps {
    raw: only_in_use(in_use, at => percent.nearest(raw[at])),
    fitted: only_in_use(in_use, at => percent.nearest(fitted[at])),
    corrected: only_in_use(in_use, at => residual_at(at, fitted[at]) + true_signal),
  }
}

fn Experiment.plate_with_drift(self, number: Int) -> Maps {
  raw = @readings(number)
  maps_of(@layout, raw, (at, fitted) => percent.nearest(raw[at] - fitted))
}

fn Experiment.plate_without_drift(self) -> Maps {
  raw = @flat_readings()
  residuals = planes.exact_residuals(@layout, raw)
  maps_of(@layout, raw, (at, _) => residuals[at])
}

fn Experiment.has_drift(self) -> Bool { @drift > 0 }

// Returns the plate with this number, which doesn't depend on how many others are simulated.
//
// This is where a plate's arithmetic is chosen:
// - With drift, it's all in floats. They're fast, and a residual is almost never exactly a half.
// - With none, every raw reading is a whole number of hundredths, so a residual is often exactly
//   halfway between two. In floats the last bits would round it, and a layout could pass while its
//   mirror image failed. So its residuals are exact, though its fitted map is still in floats.
//   That's slow, but all such plates are alike, so `advance` keeps the first.
pub fn Experiment.simulate(self, number: Int) -> Maps {
  spec well_count = @layout.plate.rows * @layout.plate.columns
  claim result.raw.size == well_count
  claim result.fitted.size == well_count
  claim result.corrected.size == well_count

  // No well in use is left without a corrected reading to be judged by.
  claim every well: Well {
    if @layout.plate.has(well) and not @layout.unused.has(well) {
      result.corrected.get(well.row * @layout.plate.columns + well.column) is some(some(_))
    }
  }

  // A well in use has all three readings, and an unused one has none.
  claim every at in 0..well_count {
    spec is_unused = @layout.unused.has(@layout.plate.well_at(at))
    (result.raw[at] is none) == is_unused
      and (result.fitted[at] is none) == is_unused
      and (result.corrected[at] is none) == is_unused
  }

  // This gives the first of those claims from the second, without a long search.
  prove every well: Well {
    if @layout.plate.has(well) {
      spec at = well.row * @layout.plate.columns + well.column
      at == @layout.plate.index_of(well) and at < well_count and @layout.plate.well_at(at) == well
    }
  }

  if @has_drift() { @plate_with_drift(number) } else { @plate_without_drift() }
}

// Changes `maps` from the plate before this one to the plate with this number.
pub fn Experiment.advance(self, edit maps: Maps, number: Int) {
  proved require number > 1
    and @simulate(number - 1) returns _
    and identical(maps, @simulate(number - 1))

  claim @simulate(number) returns _ and identical(maps, @simulate(number))

  if @has_drift() { maps = @simulate(number) }
  proof if not @has_drift() { plates_without_drift_are_alike(self, number - 1, number) }
}

pub proof fn plates_without_drift_are_alike(experiment: Experiment, number: Int, other: Int) {
  require experiment.drift == 0

  claim if experiment.simulate(number) returns these {
    experiment.simulate(other) returns _ and identical(experiment.simulate(other), these)
  }
}

// Layouts are compared on the same plates.
pub proof fn controls_never_change_a_reading(experiment: Experiment, layout: Layout, number: Int) {
  require layout.plate == experiment.layout.plate

  claim if experiment.readings(number) returns these {
    if Experiment { ..experiment, layout }.readings(number) returns those {
      identical(these, those)
    }
  }

  claim if experiment.flat_readings() returns these {
    if Experiment { ..experiment, layout }.flat_readings() returns those { identical(these, those) }
  }
}

// `layout` differs from the experiment's only in which wells are unused.
pub proof fn unused_wells_change_no_other_reading(
  experiment: Experiment,
  layout: Layout,
  number: Int,
  well: Well,
) {
  require layout.plate == experiment.layout.plate, layout.controls == experiment.layout.controls
  require layout.plate.has(well),
    not layout.unused.has(well),
    not experiment.layout.unused.has(well)

  spec at = layout.plate.index_of(well)
  claim if experiment.simulate(number) returns these {
    if Experiment { ..experiment, layout }.simulate(number) returns those {
      these.raw[at] == those.raw[at]
        and these.fitted[at] == those.fitted[at]
        and these.corrected[at] == those.corrected[at]
    }
  } by {
    // Each kind of plate is quick to prove on its own.
    cases experiment.has_drift()
  }
}

pub proof fn an_unused_rim_hides_the_edge_loss(
  experiment: Experiment,
  edge_loss: Strength,
  number: Int,
) {
  spec plate = experiment.layout.plate

  require every well: Well {
    if plate.has(well) and plate.is_edge(well) { experiment.layout.unused.has(well) }
  }

  claim if experiment.simulate(number) returns these {
    if Experiment { ..experiment, edge_loss }.simulate(number) returns those { these == those }
  }

  if experiment.simulate(number) returns these {
    if Experiment { ..experiment, edge_loss }.simulate(number) returns those {
      prove every at in 0..plate.well_count() {
        these.raw[at] == those.raw[at]
          and these.fitted[at] == those.fitted[at]
          and these.corrected[at] == those.corrected[at]
      } by {
        if not plate.is_edge(plate.well_at(at)) {
          edge_loss_reaches_no_inner_well_with_drift(experiment, edge_loss, number, at)
          edge_loss_reaches_no_inner_well_without_drift(experiment, edge_loss, at)
        }
      }
    }
  }
}

spec fn agree_at(these: Maps, those: Maps, at: Size) -> Bool {
  these.raw.get(at) == those.raw.get(at)
    and these.fitted.get(at) == those.fitted.get(at)
    and these.corrected.get(at) == those.corrected.get(at)
}

// Edge loss can only reach an inner well through a control on the rim.
proof fn edge_loss_reaches_no_inner_well_with_drift(
  experiment: Experiment,
  edge_loss: Strength,
  number: Int,
  at: Size,
) {
  spec plate = experiment.layout.plate

  require every well in experiment.layout.controls { not plate.is_edge(well) }
  require at < plate.well_count(), not plate.is_edge(plate.well_at(at))

  claim if experiment.plate_with_drift(number) returns these {
    if Experiment { ..experiment, edge_loss }.plate_with_drift(number) returns those {
      agree_at(these, those, at)
    }
  }

  if experiment.readings(number) returns these {
    if Experiment { ..experiment, edge_loss }.readings(number) returns those {
      prove every index in 0..plate.well_count() {
        if not plate.is_edge(plate.well_at(index)) { identical(these[index], those[index]) }
      }

      the_controls_read_the_same(experiment.layout, these, those)
      planes.only_the_controls_are_fitted(experiment.layout, these, those)
    }
  }
}

proof fn edge_loss_reaches_no_inner_well_without_drift(
  experiment: Experiment,
  edge_loss: Strength,
  at: Size,
) {
  spec plate = experiment.layout.plate

  require every well in experiment.layout.controls { not plate.is_edge(well) }
  require at < plate.well_count(), not plate.is_edge(plate.well_at(at))

  claim if experiment.plate_without_drift() returns these {
    if Experiment { ..experiment, edge_loss }.plate_without_drift() returns those {
      agree_at(these, those, at)
    }
  }

  if experiment.flat_readings() returns these {
    if Experiment { ..experiment, edge_loss }.flat_readings() returns those {
      prove every index in 0..plate.well_count() {
        if not plate.is_edge(plate.well_at(index)) { identical(these[index], those[index]) }
      }

      the_controls_read_the_same(experiment.layout, these, those)
      planes.only_the_controls_are_fitted(experiment.layout, these, those)
    }
  }
}

proof fn the_controls_read_the_same(layout: Layout, these: [F64], those: [F64]) {
  spec plate = layout.plate

  require these.size == plate.well_count(), those.size == these.size
  require every well in layout.controls { not plate.is_edge(well) }
  require every at in 0..these.size {
    if not plate.is_edge(plate.well_at(at)) { identical(these[at], those[at]) }
  }

  claim every well in layout.controls {
    identical(these[plate.index_of(well)], those[plate.index_of(well)])
  }
}
