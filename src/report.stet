// The verdict and the figures behind it, in words.
import ./names
import ./percent { Percent }
import ./simulation { Experiment }
import ./surveys { Survey, Worst }

pub fn verdict(survey: Survey) -> Text {
  plates = survey.plate_count.with_noun("plate", "plates")
  if survey.passed() {
    "PASS: every residual on {plates} stayed within ±{survey.tolerance}%"
  } else {
    failed = survey.failed_plates.with_commas()
    "FAIL: {failed} of {plates} had a residual beyond ±{survey.tolerance}%"
  }
}

pub fn conditions(experiment: Experiment) -> Text {
  layout = experiment.layout
  unused = if layout.unused.is_empty() { "" } else { ", {layout.unused.size} unused" }
  wells = "{layout.controls.size} controls{unused}"
  effects = "drift up to ±{experiment.drift}%, edge loss {experiment.edge_loss}%"
  "{layout.plate} plate, {wells}, {effects}, seed {experiment.seed}"
}

fn signed(error: Percent) -> Text {
  if error > 0 { "+{error}%" } else { "{error}%" }
}

fn worst_line(label: Str, found: Worst?) -> Text {
  worst = found else return ""
  place = "{names.well_name(worst.well)} of plate {worst.plate_number}"
  "{label.pad_end(30)}{signed(worst.error).pad_start(9)} in {place}\n"
}

pub fn summary(experiment: Experiment, survey: Survey) -> Text uses nothing {
  "{verdict(survey)}\n{conditions(experiment)}\n"
    + worst_line("Worst error before correction", survey.worst_raw)
    + worst_line("Worst residual, edge wells", survey.worst_edge)
    + worst_line("Worst residual, inner wells", survey.worst_inner)
}
