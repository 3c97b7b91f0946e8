// The verdict and the figures behind it, in words.
import ./layouts { Layout }
import ./names
import ./noise { Gain }
import ./percent { Percent }
import ./simulation { Experiment, Strength }
import ./surveys { Survey, Worst }
import ./trimming

pub fn verdict(survey: Survey) -> Text {
  plates = survey.plate_count.with_noun("plate", "plates")
  if survey.passed() {
    "PASS: every residual on {plates} stayed within ±{survey.tolerance}%"
  } else {
    failed = survey.failed_plates.with_commas()
    "FAIL: {failed} of {plates} had a residual beyond ±{survey.tolerance}%"
  }
}

pub fn conditions(experiment: Experiment) -> Text {
  layout = experiment.layout
  unused = if layout.unused.is_empty() { "" } else { ", {layout.unused.size} unused" }
  wells = "{layout.controls.size} controls{unused}"
  effects = "drift up to ±{experiment.drift}%, edge loss {experiment.edge_loss}%"
  "{layout.plate} plate, {wells}, {effects}, seed {experiment.seed}"
}

fn signed(error: Percent) -> Text {
  if error > 0 { "+{error}%" } else { "{error}%" }
}

fn worst_line(label: Str, found: Worst?) -> Text {
  worst = found else return ""
  place = "{names.well_name(worst.well)} of plate {worst.plate_number}"
  "{label.pad_end(30)}{signed(worst.error).pad_start(9)} in {place}\n"
}

const max_quiet_gain: Gain = 3

fn noise_warning(layout: Layout) -> Text {
  gain = noise.gain(layout)
  if gain <= max_quiet_gain { return "" }
  "Warning: the fit magnifies noise in the controls up to {gain} times, so spread them out\n"
}

fn edge_warning(layout: Layout, edge_loss: Strength) -> Text {
  if edge_loss == 0 or layout.uses_an_inner_well() { return "" }
  "Warning: only edge wells are in use, so edge loss shrinks the residuals along with the signal\n"
}

fn trim_line(layout: Layout, survey: Survey) -> Text {
  match trimming.advise(layout, survey) {
    :nothing_missed => "Sample wells to give up: none\n"
    :controls_missed(wells) => {
      "Giving up wells can't help, since these controls missed: {names.write_blocks(wells)}\n"
    }
    :give_up(wells) => {
      samples = layout.plate.well_count() - layout.controls.size - layout.unused.size
      "Sample wells to give up ({wells.size} of {samples}): {names.write_blocks(wells)}\n"
    }
  }
}

pub fn summary(experiment: Experiment, survey: Survey, with_trim: Bool) -> Text uses nothing {
  "{verdict(survey)}\n{conditions(experiment)}\n"
    + worst_line("Worst error before correction", survey.worst_raw)
    + worst_line("Worst residual, edge wells", survey.worst_edge)
    + worst_line("Worst residual, inner wells", survey.worst_inner)
    + noise_warning(experiment.layout)
    + edge_warning(experiment.layout, experiment.edge_loss)
    + if with_trim { trim_line(experiment.layout, survey) } else { "" }
}
