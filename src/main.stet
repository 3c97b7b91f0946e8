import cli
import io
import system
import unix { Stderr }
import ./layouts { Layout, Refusal }
import ./names { well_name }
import ./palette { usual_ramp }
import ./plates { Plate }
import ./ramps { Ramp }
import ./report
import ./scheme
import ./sheet
import ./simulation { Experiment, Strength }
import ./surveys { PlateCount, Survey, Tolerance }

// Checks whether a microplate's control wells can correct drift and edge evaporation.
// Percentages are of the true signal, with up to two decimal places.
data Options {
  plate: Plate,               // ROWSxCOLUMNS, or a standard number of wells such as 96
  controls: ControlLists,     // wells and blocks, such as A1,H12,C3:F3
  unused: List<Text>,         // wells and blocks that have no reading, or rim for every edge well
  drift: Strength,            // the most that drift moves a reading, up or down
  edge: Strength,             // how much of its reading each edge well loses
  tolerance: Tolerance,       // the largest residual that passes
  plates: PlateCount = 1000,  // how many plates to simulate
  seed: u64 = 1,              // chooses the simulated plates
  trim: Bool,                 // also say which sample wells to give up, so that the layout passes
  out: cli.FileOrDash?,       // where to save the heat maps as SVG, or - to print them
  show: PlateNumber?,         // which plate to draw, in place of the one with the worst residual
  colours: Text?,             // the scale's ends in hex, lighter first, such as fff5eb,7f2704
}
  where (show else 1) <= plates, "--show is above --plates",
    show is none or out is not none, "--show needs --out",
    colours is none or out is not none, "--colours needs --out"

type PlateNumber = Int where it >= 1
type ControlLists = List<Text> where it.size > 0

Options is cli.Cli {
  plate as "--plate SIZE"
  controls as "--controls WELLS"
  unused as "--unused WELLS"
  drift as "--drift PERCENT"
  edge as "--edge PERCENT"
  tolerance as "--tolerance PERCENT"
  out as "-o --out FILE"
  colours as "--colours LOW,HIGH"
}

table Outcome | exit_code: u8 {
  passed      | 0
  failed      | 1
  refused     | 2
  output_lost | 3
}

type Refused { reason: Text }

fn explain(refusal: Refusal, plate: Plate) -> Text {
  match refusal {
    :off_plate(well) => "the controls reach {well_name(well)}, off the {plate} plate"
    :in_one_line => "the controls are all in one line, so no plane can be fitted"
    :unused_off_plate(well) => "the unused wells reach {well_name(well)}, off the {plate} plate"
    :unused_control(well) => "{well_name(well)} is both a control and unused"
  }
}

fn read_layout(plate: Plate, controls: [Text], unused: [Text]) -> Layout {
  // It's made of every block in every list. The controls are accepted before the unused wells are
  // looked at.
  claim before names.read_blocks(lists) { lists == controls }
  claim before layouts.from_blocks(_, blocks) {
    last names.read_blocks returned named and blocks == named
  }

  claim before names.read_blocks_or_rim(rim_of, lists) {
    layouts.from_blocks returned _ and rim_of == plate and lists == unused
  }

  claim before Layout.with_unused(accepted, blocks) {
    last layouts.from_blocks returned made
      and accepted == made
      and last names.read_blocks_or_rim returned named
      and blocks == named
  }

  claim if succeeds {
    last Layout.with_unused returned made and result == made and result.plate == plate
  }

  // A refusal is final.
  claim if succeeds {
    names.read_blocks never failed _
      and layouts.from_blocks never failed _
      and names.read_blocks_or_rim never failed _
      and Layout.with_unused never failed _
  }

  control_blocks = names.read_blocks(controls) catch e {
    fail Refused { reason: "'{e.part}' isn't a well such as B7, or a block such as A1:H2" }
  }

  layout = layouts.from_blocks(plate, control_blocks) catch e {
    fail Refused { reason: explain(e, plate) }
  }

  unused_blocks = names.read_blocks_or_rim(plate, unused) catch e {
    fail Refused { reason: "'{e.part}' isn't a well such as B7, a block such as A1:H2, or rim" }
  }

  layout.with_unused(unused_blocks) catch e { fail Refused { reason: explain(e, plate) } }
}

fn read_ramp(colours: Str?) -> Ramp {
  claim before scheme.read(given) { colours == given }
  claim if succeeds {
    if colours is none {
      result == usual_ramp
    } else {
      last scheme.read returned chosen and result == chosen
    }
  }

  text = colours else return usual_ramp
  scheme.read(text) catch e { fail Refused { reason: "--colours: {e.reason}" } }
}

// A picture on standard output has to be alone there, whatever name leads to it.
fn write_both(svg: Str, out: Path?, summary: Str) {
  if out is some(path) and not io.is_same_file(path, "/dev/stdout") {
    io.save_or_print(path, add => add(svg))
    io.write_stdout(summary)
  } else {
    io.write_stdout(svg)
    if Stderr.write(summary) is :failed(reason) { fail io.Error { path: "standard error", reason } }
  }
}

// These make the claims of `write_results` cover every report and picture.
claim never uses report.summary except [write_results]
claim never uses sheet.draw except [write_results]

fn write_results(options: Options, experiment: Experiment, survey: Survey, ramp: Ramp) {
  // The report and the picture are of this survey, and the picture is of the plate asked for.
  claim before report.summary(described, reported, with_trim) {
    described == experiment and reported == survey and with_trim == options.trim
  }

  claim before sheet.draw(drawn, reported, number, shades) {
    drawn == experiment
      and reported == survey
      and shades == ramp
      and number == (options.show else survey.worst().plate_number)
  }

  // It only succeeds once the report has been written, and the picture if one was asked for.
  claim if succeeds {
    any report.summary returned text {
      io.write_stdout(text) returned _ or Stderr.write(text) returned :done
    }
  }

  claim if succeeds and options.out is not none {
    any sheet.draw returned text {
      io.write_stdout(text) returned _ or io.save_or_print returned _
    }
  }

  summary = report.summary(experiment, survey, options.trim)
  if options.out is some(file) {
    svg = sheet.draw(experiment, survey, options.show else survey.worst().plate_number, ramp)
    write_both(svg, file.path(), summary)
  } else {
    io.write_stdout(summary)
  }
}

fn run(options: Options) -> Outcome {
  // The survey is the one that was asked for, and any refusal comes before it.
  claim before surveys.run(asked, plate_count, tolerance) {
    last read_layout(options.plate, options.controls, options.unused) returned made
      and asked == Experiment {
        layout: made,
        drift: options.drift,
        edge_loss: options.edge,
        seed: options.seed,
      }
      and plate_count == options.plates
      and tolerance == options.tolerance
      and read_ramp(options.colours) returned _
  }

  // What's written is that survey, in the colours that were asked for.
  claim before write_results(given, described, reported, shades) {
    identical(given, options)
      and last surveys.run(asked, _, _) returned judged
      and described == asked
      and reported == judged
      and last read_ramp(options.colours) returned chosen
      and shades == chosen
  }

  // It alone decides the outcome, and there's none until it has been written.
  claim if succeeds {
    write_results returned _
      and read_layout never failed _
      and last surveys.run returned judged
      and result == if judged.passed() { Outcome.passed } else { Outcome.failed }
  }

  layout = read_layout(options.plate, options.controls, options.unused)
  ramp = read_ramp(options.colours)
  experiment = Experiment {
    layout,
    drift: options.drift,
    edge_loss: options.edge,
    seed: options.seed,
  }

  survey = surveys.run(experiment, options.plates, options.tolerance)
  write_results(options, experiment, survey, ramp)
  if survey.passed() { :passed } else { :failed }
}

fn stop(outcome: Outcome, message: Str) -> u8 {
  io.report(outcome.exit_code, "platebias: {system.unquoted_line(message)}")
}

fn main() -> u8 {
  // Scripts rely on these codes, so a refusal or a lost picture must never look like a verdict.
  claim if run returned :passed { result == 0 }
  claim if run returned :failed { result == 1 }
  claim if run failed _ { result >= 2 }

  // Once the options have been read, they're what is run, and only that run can give a verdict.
  claim before run(given) {
    last cli.read<Options> returned parsed and identical(given, parsed)
  }

  claim if result < 2 { run returned _ or cli.read<Options> failed _ }  // --help exits with 0.

  options = cli.read<Options>("platebias") catch e { return cli.report(e) }
  outcome = run(options) catch e {
    return match e {
      Refused(refused) => stop(:refused, refused.reason)
      io.Error(error) => stop(:output_lost, "the output was lost: {error}")
    }
  }

  outcome.exit_code
}
