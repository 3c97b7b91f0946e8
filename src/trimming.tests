import ./samples { AnyLayout, all_read, block_of, layout_of, leaving_unused }
import ./simulation { Experiment, Strength }

// Wells that missed, found on whole plates and with none of the survey's code.
fn model_missed(whole: Experiment, unused: Set<Well>, tolerance: Strength) -> List<Well> {
  plates = [1, 2, 3].map(number => all_read(whole.simulate(number).corrected))
  whole.layout.plate.wells().filter(well => {
    index = well.row * whole.layout.plate.columns + well.column
    not unused.has(well) and plates.any(plate => (plate[index] - 100).abs() > tolerance)
  })
}

test "the advice matches a plain search" (
  chosen: AnyLayout,
  unused: List<(u8, u8)>,
  drift: Strength,
  edge_loss: Strength,
  tolerance: Strength,
  seed: u64,
) {
  whole = Experiment { layout: chosen.layout(), drift, edge_loss, seed }
  layout = leaving_unused(whole.layout, unused)
  missed = model_missed(whole, layout.unused, tolerance)
  controls = missed.filter(well => layout.controls.has(well))
  match advise(layout, surveys.run(Experiment { ..whole, layout }, 3, tolerance)) {
    :nothing_missed => expect missed.is_empty()
    :controls_missed(wells) => expect wells == controls and not wells.is_empty()
    :give_up(wells) => expect wells == missed and controls.is_empty() and not wells.is_empty()
  }
}

fn passes_without(experiment: Experiment, wells: [Well], tolerance: Strength) -> Bool {
  unused = experiment.layout.unused.keys() + wells
  layout = experiment.layout.with_unused(unused.map(block_of))
  surveys.run(Experiment { ..experiment, layout }, 3, tolerance).passed()
}

test "giving up the listed wells gives a pass, and keeping any one of them gives a fail" (
  unused: List<(u8, u8)>,
  drift: Strength,
  edge_loss: Strength,
  tolerance: Strength,
  seed: u64,
) {
  // Three controls are corrected exactly, so they never miss.
  layout = leaving_unused(layout_of("24", "A1,B5,D2"), unused)
  experiment = Experiment { layout, drift, edge_loss, seed }
  match advise(layout, surveys.run(experiment, 3, tolerance)) {
    :nothing_missed => expect passes_without(experiment, [], tolerance)
    :controls_missed(_) => panic("three controls never miss")
    :give_up(wells) => {
      expect passes_without(experiment, wells, tolerance)
      for kept in wells {
        expect not passes_without(experiment, wells.filter(well => well != kept), tolerance)
      }
    }
  }
}
