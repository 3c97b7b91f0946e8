// These tests run the real main on a simulated machine. This file has those of the verdict, and
// what they share with the tests in command/, which has a file for each other topic.
import server/scenarios { CommandResult, read_file, run_command }
import ./pictures

pub fn with_tool(scene: fn()) { scenarios.run(main, autostart: false, scene) }

pub fn saved_picture() -> pictures.Picture {
  pictures.read(read_file("maps.svg") else panic("it was saved"))
}

pub const edge_warning =
  "Warning: only edge wells are in use, so edge loss shrinks the residuals along with the signal"

// With no drift, the answers can be worked out by hand.
pub const rim_loss = "--plate 96 --controls A1,A12,H1,H12 --drift 0 --edge 8 --plates 3"

const rim_loss_figures = """
  8x12 plate, 4 controls, drift up to ±0.00%, edge loss 8.00%, seed 1
  Worst error before correction    -8.00% in A1 of plate 1
  Worst residual, edge wells        0.00% in A1 of plate 1
  Worst residual, inner wells      +8.00% in B2 of plate 1

  """

// Each test that uses this adds its own controls.
pub const drifting = "--plate 24 --drift 10 --edge 3 --tolerance 5 --plates 20"

// Each test that uses this adds its own edge loss and tolerance.
pub const buffered_rim = "--plate 96 --controls B2:G2,B11:G11 --drift 10 --unused rim"

// README.md shows these two commands and their reports. If the figures change, a verdict that
// someone has relied on can no longer be repeated.
const readme_layout = "--plate 96 --controls B3,B10,G3,G10 --drift 5 --edge 2"
pub const readme_example = "{readme_layout} --tolerance 5"

const readme_figures = """
  8x12 plate, 4 controls, drift up to ±5.00%, edge loss 2.00%, seed 1
  Worst error before correction    -6.89% in G1 of plate 101
  Worst residual, edge wells       -4.56% in H12 of plate 870
  Worst residual, inner wells      -1.51% in G11 of plate 990

  """

pub const readme_report =
  "PASS: every residual on 1,000 plates stayed within ±5.00%\n{readme_figures}"

pub const readme_trim_example = "{buffered_rim} --edge 15 --tolerance 3.5 --trim"

pub const readme_trim_report = """
  FAIL: 4 of 1,000 plates had a residual beyond ±3.50%
  8x12 plate, 12 controls, 36 unused, drift up to ±10.00%, edge loss 15.00%, seed 1
  Worst error before correction    -9.98% in G2 of plate 101
  Worst residual, inner wells      +3.69% in E7 of plate 104
  Sample wells to give up (10 of 48): C6:C7,D6:D7,E6:E7,F6:F7,G6:G7

  """

test "a layout that stays within the tolerance passes" with scenarios {
  with_tool(() => {
    verdict = "PASS: every residual on 3 plates stayed within ±8.00%"
    expect run_command("{rim_loss} --tolerance 8")
      == CommandResult { stdout: "{verdict}\n{rim_loss_figures}" }
  })
}

test "a layout that goes beyond the tolerance fails" with scenarios {
  with_tool(() => {
    verdict = "FAIL: 3 of 3 plates had a residual beyond ±7.99%"
    expect run_command("{rim_loss} --tolerance 7.99")
      == CommandResult { exit_code: 1, stdout: "{verdict}\n{rim_loss_figures}" }
  })
}

test "a plate with no inner wells has no line for them" with scenarios {
  with_tool(() => {
    options = "--drift 0 --edge 8 --tolerance 0 --plates 1 --seed 9"
    report = """
      PASS: every residual on 1 plate stayed within ±0.00%
      2x3 plate, 3 controls, drift up to ±0.00%, edge loss 8.00%, seed 9
      Worst error before correction    -8.00% in A1 of plate 1
      Worst residual, edge wells        0.00% in A1 of plate 1
      {edge_warning}

      """

    expect run_command("--plate 6 --controls A1,A3,B2 {options}")
      == CommandResult { stdout: report }
  })
}

test "the same options give the same result, and another seed gives another" with scenarios {
  with_tool(() => {
    first = run_command("{drifting} --controls A1,B6,D2")
    expect run_command("{drifting} --controls D2 --controls B6,A1") == first

    other = run_command("{drifting} --controls A1,B6,D2 --seed 2")
    expect other.stdout.lines()[2..] != first.stdout.lines()[2..]
  })
}

test "the README's example gives its recorded figures" with scenarios {
  with_tool(() => {
    expect run_command(readme_example) == CommandResult { stdout: readme_report }

    failure = "FAIL: 9 of 1,000 plates had a residual beyond ±4.30%"
    expect run_command("{readme_layout} --tolerance 4.3")
      == CommandResult { exit_code: 1, stdout: "{failure}\n{readme_figures}" }
  })
}

test "a layout and its mirror image both fail on a residual of exactly 1.525%" with scenarios {
  (controls, edge_well, inner_well) =
    each(("A9,C11,H1,H11", "A12", "G2"), ("A1,A11,F11,H9", "H12", "B2"))
  with_tool(() => {
    report = """
      FAIL: 1 of 1 plate had a residual beyond ±1.52%
      8x12 plate, 4 controls, drift up to ±0.00%, edge loss 1.50%, seed 1
      Worst error before correction    -1.50% in A1 of plate 1
      Worst residual, edge wells       -0.78% in {edge_well} of plate 1
      Worst residual, inner wells      +1.53% in {inner_well} of plate 1

      """

    options = "--plate 96 --drift 0 --edge 1.5 --tolerance 1.52 --plates 1 --out maps.svg"
    expect run_command("{options} --controls {controls}")
      == CommandResult { exit_code: 1, stdout: report }

    corrected = saved_picture().panels[2]
    expect corrected.discs.first_where(disc => disc.name == inner_well)?.reading == 101.53
    expect corrected.crossed == [inner_well]
  })
}

test "a residual of exactly -1.675% is rounded to -1.68%, and fails a tolerance of 1.67%"
    with scenarios {
  with_tool(() => {
    report = """
      FAIL: 1 of 1 plate had a residual beyond ±1.67%
      8x12 plate, 4 controls, drift up to ±0.00%, edge loss 1.00%, seed 1
      Worst error before correction    -1.00% in A1 of plate 1
      Worst residual, edge wells       -1.68% in H1 of plate 1
      Worst residual, inner wells      -0.50% in G2 of plate 1

      """

    options = "--drift 0 --edge 1 --tolerance 1.67 --plates 1"
    expect run_command("--plate 96 --controls A8,B10,C4,F10 {options}")
      == CommandResult { exit_code: 1, stdout: report }
  })
}
