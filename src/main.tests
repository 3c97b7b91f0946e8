// These tests run the real main on a simulated machine. This file has those of the verdict, and
// what they share with the tests in command/, which has a file for each other topic.
import server/scenarios { CommandResult, read_file, run_command }
import ./pictures

pub fn with_tool(scene: fn()) { scenarios.run(main, autostart: false, scene) }

pub fn saved_picture() -> pictures.Picture {
  pictures.read(read_file("maps.svg") else panic("it was saved"))
}

fn noise_warning(gain: Str) -> Text {
  "Warning: the fit magnifies noise in the controls up to {gain} times, so spread them out"
}

fn warnings(command: Str) -> List<Text> {
  run = run_command(command)
  expect run.exit_code < 2
  run.stdout.lines().filter(line => line.contains("Warning")).map(line => copy line)
}

pub const edge_warning =
  "Warning: only edge wells are in use, so edge loss shrinks the residuals along with the signal"

// With no drift, the answers can be worked out by hand.
pub const rim_loss = "--plate 96 --controls A1,A12,H1,H12 --drift 0 --edge 8 --plates 3"

const rim_loss_figures = """
  8x12 plate, 4 controls, drift up to ±0.00%, edge loss 8.00%, seed 1
  Worst error before correction    -8.00% in A1 of plate 1
  Worst residual, edge wells        0.00% in A1 of plate 1
  Worst residual, inner wells      +8.00% in B2 of plate 1

  """

// Each test adds its own controls.
pub const drifting = "--plate 24 --drift 10 --edge 3 --tolerance 5 --plates 20"

pub const buffered_rim = "--plate 96 --controls B2:G2,B11:G11 --drift 10 --unused rim"

// README.md shows these two commands and their reports. If the figures change, a verdict that
// someone has relied on can no longer be repeated.
const readme_layout = "--plate 96 --controls B3,B10,G3,G10 --drift 5 --edge 2"
pub const readme_example = "{readme_layout} --tolerance 5"

const readme_figures = """
  8x12 plate, 4 controls, drift up to ±5.00%, edge loss 2.00%, seed 1
  Worst error before correction    -6.89% in G1 of plate 101
  Worst residual, edge wells       -4.56% in H12 of plate 870
  Worst residual, inner wells      -1.51% in G11 of plate 990

  """

const readme_report = "PASS: every residual on 1,000 plates stayed within ±5.00%\n{readme_figures}"

pub const readme_trim_example = "{buffered_rim} --edge 15 --tolerance 3.5 --trim"

pub const readme_trim_report = """
  FAIL: 4 of 1,000 plates had a residual beyond ±3.50%
  8x12 plate, 12 controls, 36 unused, drift up to ±10.00%, edge loss 15.00%, seed 1
  Worst error before correction    -9.98% in G2 of plate 101
  Worst residual, inner wells      +3.69% in E7 of plate 104
  Sample wells to give up (10 of 48): C6:C7,D6:D7,E6:E7,F6:F7,G6:G7

  """

test "a layout that stays within the tolerance passes" with scenarios {
  with_tool(() => {
    verdict = "PASS: every residual on 3 plates stayed within ±8.00%"
    expect run_command("{rim_loss} --tolerance 8")
      == CommandResult { stdout: "{verdict}\n{rim_loss_figures}" }
  })
}

test "a layout that goes beyond the tolerance fails" with scenarios {
  with_tool(() => {
    verdict = "FAIL: 3 of 3 plates had a residual beyond ±7.99%"
    expect run_command("{rim_loss} --tolerance 7.99")
      == CommandResult { exit_code: 1, stdout: "{verdict}\n{rim_loss_figures}" }
  })
}

test "a plate with no inner wells has no line for them" with scenarios {
  with_tool(() => {
    options = "--drift 0 --edge 8 --tolerance 0 --plates 1 --seed 9"
    report = """
      PASS: every residual on 1 plate stayed within ±0.00%
      2x3 plate, 3 controls, drift up to ±0.00%, edge loss 8.00%, seed 9
      Worst error before correction    -8.00% in A1 of plate 1
      Worst residual, edge wells        0.00% in A1 of plate 1
      {edge_warning}

      """

    expect run_command("--plate 6 --controls A1,A3,B2 {options}")
      == CommandResult { stdout: report }
  })
}

test "the same options give the same result, and another seed gives another" with scenarios {
  with_tool(() => {
    first = run_command("{drifting} --controls A1,B6,D2")
    expect run_command("{drifting} --controls D2 --controls B6,A1") == first

    other = run_command("{drifting} --controls A1,B6,D2 --seed 2")
    expect other.stdout.lines()[2..] != first.stdout.lines()[2..]
  })
}

test "the README's example gives its recorded figures" with scenarios {
  with_tool(() => {
    expect run_command(readme_example) == CommandResult { stdout: readme_report }

    failure = "FAIL: 9 of 1,000 plates had a residual beyond ±4.30%"
    expect run_command("{readme_layout} --tolerance 4.3")
      == CommandResult { exit_code: 1, stdout: "{failure}\n{readme_figures}" }
  })
}

test "--colours gives the two ends of the legend's bar" with scenarios {
  with_tool(() => {
    expect run_command("{readme_example} --colours fff5eb,7f2704 --out maps.svg")
      == CommandResult { stdout: readme_report }

    bar = saved_picture().legend.bar
    expect bar.first() == [0xff, 0xf5, 0xeb] and bar.last() == [0x7f, 0x27, 0x04]
    expect Set.of(bar).size == 128
  })
}

test "--colours goes with --unused, --trim and --show" with scenarios {
  with_tool(() => {
    command = "{readme_trim_example} --out maps.svg --show 101"
    expect run_command("{command} --colours '#F7FBFF,#08306b'")
      == CommandResult { exit_code: 1, stdout: readme_trim_report }

    bar = saved_picture().legend.bar
    expect bar.first() == [0xf7, 0xfb, 0xff] and bar.last() == [0x08, 0x30, 0x6b]
  })
}

test "a well at the scale's low end is exactly LOW" with scenarios {
  with_tool(() => {
    report = """
      FAIL: 1 of 1 plate had a residual beyond ±5.00%
      4x6 plate, 3 controls, drift up to ±0.00%, edge loss 10.00%, seed 1
      Worst error before correction   -10.00% in A1 of plate 1
      Worst residual, edge wells      -10.00% in A1 of plate 1
      Worst residual, inner wells       0.00% in B2 of plate 1

      """

    command = "--plate 24 --controls B2,B5,C3 --drift 0 --edge 10 --tolerance 5 --plates 1"
    expect run_command("{command} --colours 'FFFFFF, 000000' --out maps.svg")
      == CommandResult { exit_code: 1, stdout: report }

    picture = saved_picture()
    inner = ["B2", "B3", "B4", "B5", "C2", "C3", "C4", "C5"]
    expect picture.panels[0].discs.size == 24
    for disc in picture.panels[0].discs {
      expect disc.fill
        == if inner.has(disc.name) { picture.legend.color_at(100) } else { [0xff; 3] }
    }
  })
}

test "colours whose contrast is just above the limit are accepted" with scenarios {
  with_tool(() => {
    expect run_command("{readme_example} --out maps.svg --colours ffffff,f3f3f3")
      == run_command(readme_example)
    expect saved_picture().legend.bar.last() == [0xf3; 3]
  })
}

test "--help describes --colours, with an example" with scenarios {
  with_tool(() => {
    help = run_command("--help").stdout
    expect help.lines()
      .any(line => line.contains("--colours LOW,HIGH") and line.contains("fff5eb,7f2704"))
  })
}

test "--colours changes no reading, no word of the report and no verdict" (
  tolerance: Strength,
  seed: u64,
) with scenarios {
  with_tool(() => {
    layout = "--plate 24 --controls A1,B6,D2 --unused C3 --drift 10 --edge 3 --plates 5 --trim"
    command = "{layout} --tolerance {tolerance} --seed {seed} --out maps.svg"
    usual = run_command(command)
    readings = saved_picture().panels.map(panel => panel.readings())
    expect usual.exit_code < 2
    expect run_command("{command} --colours fde725,440154") == usual
    expect saved_picture().panels.map(panel => panel.readings()) == readings
  })
}

test "a layout and its mirror image both fail on a residual of exactly 1.525%" with scenarios {
  (controls, edge_well, inner_well) =
    each(("A9,C11,H1,H11", "A12", "G2"), ("A1,A11,F11,H9", "H12", "B2"))
  with_tool(() => {
    report = """
      FAIL: 1 of 1 plate had a residual beyond ±1.52%
      8x12 plate, 4 controls, drift up to ±0.00%, edge loss 1.50%, seed 1
      Worst error before correction    -1.50% in A1 of plate 1
      Worst residual, edge wells       -0.78% in {edge_well} of plate 1
      Worst residual, inner wells      +1.53% in {inner_well} of plate 1

      """

    options = "--plate 96 --drift 0 --edge 1.5 --tolerance 1.52 --plates 1 --out maps.svg"
    expect run_command("{options} --controls {controls}")
      == CommandResult { exit_code: 1, stdout: report }

    corrected = saved_picture().panels[2]
    expect corrected.discs.first_where(disc => disc.name == inner_well)?.reading == 101.53
    expect corrected.crossed == [inner_well]
  })
}

test "a residual of exactly -1.675% is rounded to -1.68%, and fails a tolerance of 1.67%"
    with scenarios {
  with_tool(() => {
    report = """
      FAIL: 1 of 1 plate had a residual beyond ±1.67%
      8x12 plate, 4 controls, drift up to ±0.00%, edge loss 1.00%, seed 1
      Worst error before correction    -1.00% in A1 of plate 1
      Worst residual, edge wells       -1.68% in H1 of plate 1
      Worst residual, inner wells      -0.50% in G2 of plate 1

      """

    options = "--drift 0 --edge 1 --tolerance 1.67 --plates 1"
    expect run_command("--plate 96 --controls A8,B10,C4,F10 {options}")
      == CommandResult { exit_code: 1, stdout: report }
  })
}

test "a warning about noise leaves a pass as a pass, and stays out of the picture" with scenarios {
  with_tool(() => {
    report = """
      PASS: every residual on 1,000 plates stayed within ±3.00%
      8x12 plate, 3 controls, 36 unused, drift up to ±5.00%, edge loss 15.00%, seed 1
      Worst error before correction    -4.99% in F4 of plate 101
      Worst residual, inner wells      -2.65% in G11 of plate 870
      {noise_warning("9.1")}

      """

    command = "--plate 96 --controls D6,D7,E6 --unused rim --drift 5 --edge 15 --tolerance 3"
    expect run_command(command) == CommandResult { stdout: report }

    drawn = run_command("{command} --out -")
    expect drawn.exit_code == 0 and drawn.stderr == report and not drawn.stdout.contains("Warning")
  })
}

test "a fit that magnifies noise exactly 3 times gets no warning" with scenarios {
  with_tool(() => {
    report = """
      PASS: every residual on 50 plates stayed within ±5.00%
      2x3 plate, 3 controls, drift up to ±5.00%, edge loss 0.00%, seed 1
      Worst error before correction    -4.82% in A2 of plate 2
      Worst residual, edge wells       -2.76% in B3 of plate 17

      """

    options = "--drift 5 --edge 0 --tolerance 5 --plates 50"
    expect run_command("--plate 6 --controls A1,A2,B1 {options}")
      == CommandResult { stdout: report }
  })
}

test "the noise's figure is rounded before it's compared with 3.0, and has no commas"
    with scenarios {
  with_tool(() => {
    options = "--drift 5 --edge 2 --tolerance 5 --plates 1"
    expect warnings("--plate 96 --controls D5,D11,E8,F7 {options}").is_empty()  // It's 3.049.
    expect warnings("--plate 96 --controls C10,E1,G3 {options}") == [noise_warning("3.1")]  // 3.051
    expect warnings("--plate 3456 --controls A1,B2,AU48 {options}") == [noise_warning("4570.1")]
  })
}

test "the warning about noise is the same whatever is simulated, on a pass or a fail" (
  drift: Strength,
  edge: Strength,
  tolerance: Strength,
  seed: u64,
) with scenarios {
  with_tool(() => {
    options = "--drift {drift} --edge {edge} --tolerance {tolerance} --seed {seed} --plates 2"
    expect warnings("--plate 96 --controls E6,D7,D6 --unused rim {options}")
      == [noise_warning("9.1")]
  })
}

test "a rim that has dried out passes any tolerance, with the warning about edge wells"
    with scenarios {
  with_tool(() => {
    report = """
      PASS: every residual on 1,000 plates stayed within ±0.00%
      8x12 plate, 4 controls, 60 unused, drift up to ±10.00%, edge loss 100.00%, seed 1
      Worst error before correction  -100.00% in A1 of plate 1
      Worst residual, edge wells        0.00% in A1 of plate 1
      {edge_warning}

      """

    layout = "--plate 96 --controls A1,A12,H1,H12 --unused B2:G11"
    expect run_command("{layout} --drift 10 --edge 100 --tolerance 0")
      == CommandResult { stdout: report }
  })
}

test "the warning about edge wells needs some edge loss, and no inner well in use" with scenarios {
  edge = each("0", "0.01")
  (layout, is_all_edge) = each(
    ("--plate 24 --controls A1,A6,D1 --unused B2:C5", true),
    ("--plate 24 --controls A1,A6,D1 --unused B2:C5,D6", true),
    ("--plate 9x2 --controls A1,I1,E2", true),
    ("--plate 24 --controls A1,A6,D1 --unused B2:C4,B5,D6", false),
    ("--plate 24 --controls A1,A6,D1,B2 --unused B3:C5,C2", false),
  )

  with_tool(() => {
    expected: List<Text> = if is_all_edge and edge != "0" { [edge_warning] } else { [] }
    expect warnings("{layout} --drift 5 --edge {edge} --tolerance 5 --plates 1") == expected
  })
}

test "the warnings come in order, between the worst wells and --trim's line" with scenarios {
  with_tool(() => {
    report = """
      FAIL: 24 of 50 plates had a residual beyond ±4.00%
      4x6 plate, 3 controls, 8 unused, drift up to ±10.00%, edge loss 20.00%, seed 1
      Worst error before correction   -27.77% in A4 of plate 2
      Worst residual, edge wells       +9.56% in D6 of plate 49
      {noise_warning("6.0")}
      {edge_warning}
      Sample wells to give up (7 of 13): A6,B6,C6,D3:D6

      """

    layout = "--plate 24 --controls A1,A3,B1 --unused B2:C5"
    options = "--drift 10 --edge 20 --tolerance 4 --plates 50"
    expect run_command("{layout} {options} --trim --colours ffffff,000000 --out maps.svg")
      == CommandResult { exit_code: 1, stdout: report }
    expect read_file("maps.svg") is some(svg) and not svg.contains("Warning")
  })
}
