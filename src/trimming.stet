// Which wells to stop using, so that a layout passes.
import ./layouts { Layout }
import ./plates { Well }
import ./surveys { Survey }

// The wells are listed row by row.
pub type Advice = nothing_missed | controls_missed(List<Well>) | give_up(List<Well>)

// Giving up a sample well changes no other well's residual, since the plane comes from the controls
// alone. So the wells that missed are just the ones that have to go.
pub fn advise(layout: Layout, survey: Survey) -> Advice {
  if survey.missed.is_empty() { return :nothing_missed }

  controls = Set.of(layout.controls)
  missed_controls = survey.missed.filter(well => controls.has(well))
  if missed_controls.is_empty() {
    :give_up(survey.missed)
  } else {
    :controls_missed(missed_controls)
  }
}
