import cli
import io
import system
import unix { Stderr }
import ./layouts { Layout, Refusal }
import ./names { well_name }
import ./palette { usual_ramp }
import ./plates { Plate }
import ./ramps { Ramp }
import ./report
import ./scheme
import ./sheet
import ./simulation { Experiment, Strength }
import ./surveys { PlateCount, Tolerance }

// Checks whether a microplate's control wells can correct drift and edge evaporation.
// Percentages are of the true signal, with up to two decimal places.
data Options {
  plate: Plate,               // ROWSxCOLUMNS, or a standard number of wells such as 96
  controls: ControlLists,     // wells and blocks, such as A1,H12,C3:F3
  unused: List<Text>,         // wells and blocks that have no reading, or rim for every edge well
  drift: Strength,            // the most that drift moves a reading, up or down
  edge: Strength,             // how much of its reading each edge well loses
  tolerance: Tolerance,       // the largest residual that passes
  plates: PlateCount = 1000,  // how many plates to simulate
  seed: u64 = 1,              // chooses the simulated plates
  trim: Bool,                 // also say which sample wells to give up, so that the layout passes
  out: cli.FileOrDash?,       // where to save the heat maps as SVG, or - to print them
  show: PlateNumber?,         // which plate to draw, in place of the one with the worst residual
  colours: Text?,             // the scale's ends in hex, lighter first, such as fff5eb,7f2704
}
  where (show else 1) <= plates, "--show is above --plates",
    show is none or out is not none, "--show needs --out",
    colours is none or out is not none, "--colours needs --out"

type PlateNumber = Int where it >= 1
type ControlLists = List<Text> where it.size > 0

Options is cli.Cli {
  plate as "--plate SIZE"
  controls as "--controls WELLS"
  unused as "--unused WELLS"
  drift as "--drift PERCENT"
  edge as "--edge PERCENT"
  tolerance as "--tolerance PERCENT"
  out as "-o --out FILE"
  colours as "--colours LOW,HIGH"
}

table Outcome | exit_code: u8 {
  passed      | 0
  failed      | 1
  refused     | 2
  output_lost | 3
}

type Refused { reason: Text }

fn explain(refusal: Refusal, plate: Plate) -> Text {
  match refusal {
    :off_plate(well) => "the controls reach {well_name(well)}, off the {plate} plate"
    :in_one_line => "the controls are all in one line, so no plane can be fitted"
    :unused_off_plate(well) => "the unused wells reach {well_name(well)}, off the {plate} plate"
    :unused_control(well) => "{well_name(well)} is both a control and unused"
  }
}

// The controls have to be accepted before the unused wells are looked at.
fn read_layout(plate: Plate, controls: [Text], unused: [Text]) -> Layout {
  control_blocks = names.read_blocks(controls) catch e {
    fail Refused { reason: "'{e.part}' isn't a well such as B7, or a block such as A1:H2" }
  }

  layout = layouts.from_blocks(plate, control_blocks) catch e {
    fail Refused { reason: explain(e, plate) }
  }

  unused_blocks = names.read_blocks_or_rim(plate, unused) catch e {
    fail Refused { reason: "'{e.part}' isn't a well such as B7, a block such as A1:H2, or rim" }
  }

  layout.with_unused(unused_blocks) catch e { fail Refused { reason: explain(e, plate) } }
}

fn read_ramp(colours: Str?) -> Ramp {
  text = colours else return usual_ramp
  scheme.read(text) catch e { fail Refused { reason: "--colours: {e.reason}" } }
}

// A picture on standard output has to be alone there, whatever name leads to it.
fn write_both(svg: Str, out: Path?, summary: Str) {
  if out is some(path) and not io.is_same_file(path, "/dev/stdout") {
    io.save_or_print(path, add => add(svg))
    io.write_stdout(summary)
  } else {
    io.write_stdout(svg)
    if Stderr.write(summary) is :failed(reason) { fail io.Error { path: "standard error", reason } }
  }
}

fn run(options: Options) -> Outcome {
  // The survey is the one that was asked for, and it alone decides the outcome.
  claim before surveys.run(asked, plate_count, tolerance) {
    asked.layout.plate == options.plate
      and asked.drift == options.drift
      and asked.edge_loss == options.edge
      and asked.seed == options.seed
      and plate_count == options.plates
      and tolerance == options.tolerance
  }

  // Its layout is made of every block in every --controls and --unused, and a refusal is final.
  claim every names.read_blocks(lists) returned _ { lists == options.controls }
  claim before layouts.from_blocks(_, blocks) {
    last names.read_blocks returned named and blocks == named
  }

  claim before names.read_blocks_or_rim(plate, lists) {
    layouts.from_blocks returned _ and plate == options.plate and lists == options.unused
  }

  claim before Layout.with_unused(accepted, _) {
    last layouts.from_blocks returned made and accepted == made
  }

  claim before Layout.with_unused(_, blocks) {
    last names.read_blocks_or_rim returned named and blocks == named
  }

  claim before surveys.run(asked, _, _) {
    last Layout.with_unused returned made and asked.layout == made
  }

  claim if succeeds {
    names.read_blocks never failed _
      and layouts.from_blocks never failed _
      and names.read_blocks_or_rim never failed _
      and Layout.with_unused never failed _
  }

  claim if succeeds {
    last surveys.run returned judged
      and result == if judged.passed() { Outcome.passed } else { Outcome.failed }
  }

  // The report and the picture are of that survey, and the picture is of the plate asked for.
  claim before report.summary(described, reported, with_trim) {
    last surveys.run(asked, _, _) returned judged
      and described == asked
      and reported == judged
      and with_trim == options.trim
  }

  claim before sheet.draw(drawn, reported, number, _) {
    last surveys.run(asked, _, _) returned judged
      and drawn == asked
      and reported == judged
      and number == (options.show else judged.worst().plate_number)
  }

  // The picture has the colours that were asked for, and they're accepted before any simulation.
  claim before scheme.read(text) { options.colours == text }
  claim before surveys.run(_, _, _) { options.colours is none or scheme.read returned _ }
  claim before sheet.draw(_, _, _, ramp) {
    if options.colours is none {
      ramp == usual_ramp
    } else {
      last scheme.read returned chosen and ramp == chosen
    }
  }

  // There's no verdict until the report has been written, and the picture if one was asked for.
  claim if succeeds {
    any report.summary returned text {
      io.write_stdout(text) returned _ or Stderr.write(text) returned :done
    }
  }

  claim if succeeds and options.out is not none {
    any sheet.draw returned text {
      io.write_stdout(text) returned _ or io.save_or_print returned _
    }
  }

  layout = read_layout(options.plate, options.controls, options.unused)
  ramp = read_ramp(options.colours)
  experiment = Experiment {
    layout,
    drift: options.drift,
    edge_loss: options.edge,
    seed: options.seed,
  }

  survey = surveys.run(experiment, options.plates, options.tolerance)
  summary = report.summary(experiment, survey, options.trim)
  if options.out is some(file) {
    svg = sheet.draw(experiment, survey, options.show else survey.worst().plate_number, ramp)
    write_both(svg, file.path(), summary)
  } else {
    io.write_stdout(summary)
  }

  if survey.passed() { :passed } else { :failed }
}

fn stop(outcome: Outcome, message: Str) -> u8 {
  io.report(outcome.exit_code, "platebias: {system.unquoted_line(message)}")
}

fn main() -> u8 {
  // Scripts rely on these codes, so a refusal or a lost picture must never look like a verdict.
  claim if run returned :passed { result == 0 }
  claim if run returned :failed { result == 1 }
  claim if run failed _ { result >= 2 }

  // Once the options have been read, they're what is run, and only that run can give a verdict.
  claim before run(given) {
    last cli.read<Options> returned parsed and identical(given, parsed)
  }

  claim if result < 2 { run returned _ or cli.read<Options> failed _ }  // --help exits with 0.

  options = cli.read<Options>("platebias") catch e { return cli.report(e) }
  outcome = run(options) catch e {
    return match e {
      Refused(refused) => stop(:refused, refused.reason)
      io.Error(error) => stop(:output_lost, "the output was lost: {error}")
    }
  }

  outcome.exit_code
}
