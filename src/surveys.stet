// Simulates many plates, and judges whether their residuals stayed within a tolerance.
import ./layouts { Layout }
import ./percent { Percent, true_signal }
import ./plates { Plate, Well }
import ./simulation { Experiment, Maps }

pub type Tolerance = Percent where it >= 0, "can't be negative"
pub type PlateCount = Int where it >= 1

// The reading that's furthest from the true signal, among some that were seen. Plates count from 1.
pub data Worst { error: Percent, plate_number: Int, well: Well }

pub data Survey {
  plate_count: PlateCount,
  tolerance: Tolerance,
  failed_plates: Int = 0,
  missed: List<Well> = [],  // Row by row, the wells that were beyond the tolerance on any plate.
  worst_raw: Worst? = none,
  worst_edge: Worst? = none,   // This is none if the whole rim is unused.
  worst_inner: Worst? = none,  // A plate with only two rows or columns has no inner wells.
}

spec fn all_within(readings: [Percent?], tolerance: Tolerance) -> Bool {
  every found in readings {
    if found is some(reading) { 100 - tolerance <= reading <= 100 + tolerance }
  }
}

spec fn every_well_in_use_passes(
  layout: Layout,
  corrected: [Percent?],
  tolerance: Tolerance,
) -> Bool {
  every well: Well {
    if layout.plate.has(well) and not layout.unused.has(well) {
      corrected.get(well.row * layout.plate.columns + well.column) is some(some(reading))
        and 100 - tolerance <= reading <= 100 + tolerance
    }
  }
}

// A miss is a corrected reading that's beyond the tolerance. The code decides that by `is_miss`.
// These three say it again for the claims, of a reading that's found by its index, by its well, or
// as a survey's worst.
spec fn is_miss_at_index(corrected: [Percent?], index: Int, tolerance: Tolerance) -> Bool {
  corrected.get(index) is some(some(reading))
    and not (100 - tolerance <= reading <= 100 + tolerance)
}

pub spec fn is_miss_in_well(
  plate: Plate,
  corrected: [Percent?],
  well: Well,
  tolerance: Tolerance,
) -> Bool {
  plate.has(well) and is_miss_at_index(corrected, well.row * plate.columns + well.column, tolerance)
}

spec fn worst_is_miss(found: Worst?, tolerance: Tolerance) -> Bool {
  found is some(worst) and not (-tolerance <= worst.error <= tolerance)
}

// The worst is at least as far from the true signal as this reading is.
spec fn is_as_bad(found: Worst?, reading: Percent) -> Bool {
  found is some(worst)
    and (100 - worst.error <= reading <= 100 + worst.error
      or 100 + worst.error <= reading <= 100 - worst.error)
}

spec fn Survey.covers(self, reading: Percent) -> Bool {
  is_as_bad(@worst_edge, reading) or is_as_bad(@worst_inner, reading)
}

spec fn Survey.shows_a_miss(self) -> Bool {
  worst_is_miss(@worst_edge, @tolerance) or worst_is_miss(@worst_inner, @tolerance)
}

pub fn is_miss(corrected: Percent?, tolerance: Tolerance) -> Bool {
  corrected is some(reading) and (reading - true_signal).abs() > tolerance
}

// In a tie, the one that was seen first is kept.
fn worse(so_far: Worst?, next: Worst) -> Worst {
  if so_far is some(worst) and worst.error.abs() >= next.error.abs() { worst } else { next }
}

pub fn run(experiment: Experiment, plate_count: PlateCount, tolerance: Tolerance) -> Survey
    uses nothing {
  claim result.passed() == every done in 0..plate_count {
    all_within(experiment.simulate(done + 1).corrected, tolerance)
  }

  // No well in use escapes the verdict by having no reading.
  claim if result.passed() {
    every done in 0..plate_count {
      every_well_in_use_passes(
        experiment.layout,
        experiment.simulate(done + 1).corrected,
        tolerance,
      )
    }
  }

  claim result.plate_count == plate_count and result.tolerance == tolerance

  // The worst residuals that are reported understate nothing, and never contradict the verdict.
  claim every done in 0..plate_count {
    every found in experiment.simulate(done + 1).corrected {
      if found is some(reading) { result.covers(reading) }
    }
  }

  claim result.passed() == not result.shows_a_miss()

  // Every plate was simulated to its end, which lets a proof compare two surveys.
  claim every done in 0..plate_count { experiment.simulate(done + 1) returns _ }

  // The wells that missed are exactly those that were ever beyond the tolerance.
  claim result.passed() == result.missed.is_empty()
  claim every well: Well {
    result.missed.has(well) == any done in 0..plate_count {
      is_miss_in_well(
        experiment.layout.plate,
        experiment.simulate(done + 1).corrected,
        well,
        tolerance,
      )
    }
  }

  plate = experiment.layout.plate
  var survey = Survey { plate_count, tolerance }
  var has_missed = List.filled(plate.well_count(), false)
  var maps = experiment.simulate(1)
  for done in 0..plate_count {
    invariant every earlier in 0..done { experiment.simulate(earlier + 1) returns _ }
    invariant identical(maps, experiment.simulate(max(done, 1)))
    invariant survey.failed_plates >= 0 and has_missed.size == plate.well_count()
    invariant survey.passed() == not has_missed.has(true)
    invariant survey.passed() == not survey.shows_a_miss()
    invariant survey.passed() == every earlier in 0..done {
      all_within(experiment.simulate(earlier + 1).corrected, tolerance)
    }

    invariant every earlier in 0..done {
      every found in experiment.simulate(earlier + 1).corrected {
        if found is some(reading) { survey.covers(reading) }
      }
    }

    invariant every at in 0..has_missed.size {
      has_missed[at] == any earlier in 0..done {
        is_miss_at_index(experiment.simulate(earlier + 1).corrected, at, tolerance)
      }
    }

    plate_number = done + 1
    if done > 0 { experiment.advance(edit maps, plate_number) }
    prove identical(maps, experiment.simulate(plate_number))
    spec had_missed = has_missed
    if maps.corrected.any(reading => is_miss(reading, tolerance)) {
      survey.failed_plates += 1
      for index, reading in maps.corrected {
        invariant has_missed.size == had_missed.size and every at in 0..has_missed.size {
          has_missed[at]
            == (had_missed[at] or (at < index and is_miss_at_index(maps.corrected, at, tolerance)))
        }

        if is_miss(reading, tolerance) { has_missed[index] = true }
      }
    }

    survey.note_worst(plate, plate_number, maps)
  }

  survey.missed = marked_wells(plate, has_missed)
  survey
}

fn marked_wells(plate: Plate, is_marked: [Bool]) -> List<Well> {
  require is_marked.size == plate.well_count()

  claim result.is_empty() == not is_marked.has(true)
  claim every well: Well {
    result.has(well) == (plate.has(well) and is_marked[well.row * plate.columns + well.column])
  }

  wells = plate.wells()
  prove every well: Well {
    if plate.has(well) { wells[plate.index_of(well)] == well }
  }

  wells.filter(well => is_marked[plate.index_of(well)])
}

fn Survey.note_worst(edit self, plate: Plate, plate_number: Int, maps: Maps) {
  proved require maps.corrected.size == plate.well_count()

  claim @shows_a_miss() == ((old self).shows_a_miss() or not all_within(maps.corrected, @tolerance))
  claim every found in maps.corrected {
    if found is some(reading) { @covers(reading) }
  }

  claim every reading: Percent {
    if (old self).covers(reading) { @covers(reading) }
  }

  for index, well in plate.wells() {
    if maps.raw[index] is some(raw) {
      @worst_raw = worse(@worst_raw, Worst { error: raw - true_signal, plate_number, well })
    }

    if maps.corrected[index] is some(corrected) {
      edit worst = if plate.is_edge(well) { @worst_edge } else { @worst_inner }
      worst = worse(worst, Worst { error: corrected - true_signal, plate_number, well })
    }
  }
}

pub fn Survey.passed(self) -> Bool { @failed_plates == 0 }

// The largest residual in any well in use.
pub fn Survey.worst(self) -> Worst {
  claim result == @worst_edge or result == @worst_inner
  claim every reading: Percent {
    if @covers(reading) { is_as_bad(result, reading) }
  }

  if @worst_edge is some(edge) { return worse(@worst_inner, edge) }
  @worst_inner else panic("the controls are in use, and a plate was simulated")
}
