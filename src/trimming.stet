// Which wells to stop using, so that a layout passes.
import ./layouts { Layout }
import ./plates { Well }
import ./simulation { Experiment }
import ./surveys { PlateCount, Survey, Tolerance }

// The wells are listed row by row.
pub type Advice = nothing_missed | controls_missed(List<Well>) | give_up(List<Well>)

// Giving up a sample well changes no other well's residual, since the plane comes from the controls
// alone. So the wells that missed are just the ones that have to go.
pub fn advise(layout: Layout, survey: Survey) -> Advice {
  claim match result {
    :nothing_missed => survey.missed.is_empty()
    :controls_missed(wells) => not wells.is_empty() and every well: Well {
      wells.has(well) == (survey.missed.has(well) and layout.controls.has(well))
    }
    :give_up(wells) => not wells.is_empty()
      and wells == survey.missed
      and every well in wells { not layout.controls.has(well) }
  }

  if survey.missed.is_empty() { return :nothing_missed }

  controls = Set.of(layout.controls)
  missed_controls = survey.missed.filter(well => controls.has(well))
  if missed_controls.is_empty() {
    :give_up(survey.missed)
  } else {
    :controls_missed(missed_controls)
  }
}

// `trimmed` is the experiment's layout with any more wells unused.
pub proof fn the_advice_is_enough_and_all_needed(
  experiment: Experiment,
  trimmed: Layout,
  plate_count: PlateCount,
  tolerance: Tolerance,
) {
  require trimmed.plate == experiment.layout.plate, trimmed.controls == experiment.layout.controls
  require every well in experiment.layout.unused { trimmed.unused.has(well) }

  spec retried = Experiment { ..experiment, layout: trimmed }
  claim if surveys.run(experiment, plate_count, tolerance) returns first {
    if surveys.run(retried, plate_count, tolerance) returns second {
      match advise(experiment.layout, first) {
        :nothing_missed => second.passed()
        :controls_missed(_) => not second.passed()
        :give_up(wells) => second.passed() == every well in wells { trimmed.unused.has(well) }
      }
    }
  }

  if surveys.run(experiment, plate_count, tolerance) returns first {
    if surveys.run(retried, plate_count, tolerance) returns second {
      // The second survey's misses are the first's, less the wells that were given up.
      prove every well: Well {
        second.missed.has(well) == (first.missed.has(well) and not trimmed.unused.has(well))
      } by {
        prove every done in 0..plate_count {
          surveys.is_miss_in_well(
            trimmed.plate,
            retried.simulate(done + 1).corrected,
            well,
            tolerance,
          )
            == (not trimmed.unused.has(well)
              and surveys.is_miss_in_well(
                trimmed.plate,
                experiment.simulate(done + 1).corrected,
                well,
                tolerance,
              ))
        } by {
          giving_up_removes_only_its_own_misses(experiment, trimmed, done + 1, well, tolerance)
        }
      }

      if second.missed.first() is some(left) { prove second.missed.has(left) }
      prove every well in first.missed { second.missed.has(well) or trimmed.unused.has(well) }
      if advise(experiment.layout, first) is :controls_missed(wells)
          and wells.first() is some(control) {
        prove wells.has(control)
        prove second.missed.has(control)
      }
    }
  }
}

proof fn giving_up_removes_only_its_own_misses(
  experiment: Experiment,
  trimmed: Layout,
  number: Int,
  well: Well,
  tolerance: Tolerance,
) {
  require trimmed.plate == experiment.layout.plate, trimmed.controls == experiment.layout.controls
  require every unused in experiment.layout.unused { trimmed.unused.has(unused) }

  claim if experiment.simulate(number) returns first {
    if Experiment { ..experiment, layout: trimmed }.simulate(number) returns second {
      surveys.is_miss_in_well(trimmed.plate, second.corrected, well, tolerance)
        == (not trimmed.unused.has(well)
          and surveys.is_miss_in_well(trimmed.plate, first.corrected, well, tolerance))
    }
  }

  if trimmed.plate.has(well) and not trimmed.unused.has(well) {
    simulation.unused_wells_change_no_other_reading(experiment, trimmed, number, well)
  }
}
