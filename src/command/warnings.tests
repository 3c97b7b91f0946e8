// The warnings about noise and about edge wells.
import server/scenarios { CommandResult, read_file, run_command }
import ../main { edge_warning, with_tool }
import ../simulation { Strength }

fn noise_warning(gain: Str) -> Text {
  "Warning: the fit magnifies noise in the controls up to {gain} times, so spread them out"
}

fn warnings(command: Str) -> List<Text> {
  run = run_command(command)
  expect run.exit_code < 2
  run.stdout.lines().filter(line => line.contains("Warning")).map(line => copy line)
}

test "a warning about noise leaves a pass as a pass, and stays out of the picture" with scenarios {
  with_tool(() => {
    report = """
      PASS: every residual on 1,000 plates stayed within ±3.00%
      8x12 plate, 3 controls, 36 unused, drift up to ±5.00%, edge loss 15.00%, seed 1
      Worst error before correction    -4.99% in F4 of plate 101
      Worst residual, inner wells      -2.65% in G11 of plate 870
      {noise_warning("9.1")}

      """

    command = "--plate 96 --controls D6,D7,E6 --unused rim --drift 5 --edge 15 --tolerance 3"
    expect run_command(command) == CommandResult { stdout: report }

    drawn = run_command("{command} --out -")
    expect drawn.exit_code == 0 and drawn.stderr == report and not drawn.stdout.contains("Warning")
  })
}

test "a warning about noise leaves a fail as a fail, even with the largest seed" with scenarios {
  with_tool(() => {
    report = """
      FAIL: 2 of 40 plates had a residual beyond ±6.00%
      8x12 plate, 3 controls, drift up to ±7.50%, edge loss 0.00%, seed 18446744073709551615
      Worst error before correction    -7.15% in H7 of plate 12
      Worst residual, edge wells       +7.43% in H12 of plate 37
      Worst residual, inner wells      +4.88% in G11 of plate 37
      {noise_warning("3.1")}

      """

    options = "--drift 7.5 --edge 0 --tolerance 6 --plates 40 --seed 18446744073709551615"
    expect run_command("--plate 96 --controls C10,E1,G3 {options}")
      == CommandResult { exit_code: 1, stdout: report }
  })
}

test "a fit that magnifies noise exactly 3 times gets no warning" with scenarios {
  with_tool(() => {
    report = """
      PASS: every residual on 50 plates stayed within ±5.00%
      2x3 plate, 3 controls, drift up to ±5.00%, edge loss 0.00%, seed 1
      Worst error before correction    -4.82% in A2 of plate 2
      Worst residual, edge wells       -2.76% in B3 of plate 17

      """

    options = "--drift 5 --edge 0 --tolerance 5 --plates 50"
    expect run_command("--plate 6 --controls A1,A2,B1 {options}")
      == CommandResult { stdout: report }
  })
}

test "the noise's figure is rounded before it's compared with 3.0, and has no commas"
    with scenarios {
  with_tool(() => {
    options = "--drift 5 --edge 2 --tolerance 5 --plates 1"
    expect warnings("--plate 96 --controls D5,D11,E8,F7 {options}").is_empty()  // It's 3.049.
    expect warnings("--plate 96 --controls C10,E1,G3 {options}") == [noise_warning("3.1")]  // 3.051
    expect warnings("--plate 3456 --controls A1,B2,AU48 {options}") == [noise_warning("4570.1")]
  })
}

test "the warning about noise is the same whatever is simulated, on a pass or a fail" (
  drift: Strength,
  edge: Strength,
  tolerance: Strength,
  seed: u64,
) with scenarios {
  with_tool(() => {
    options = "--drift {drift} --edge {edge} --tolerance {tolerance} --seed {seed} --plates 2"
    expect warnings("--plate 96 --controls E6,D7,D6 --unused rim {options}")
      == [noise_warning("9.1")]
  })
}

test "a rim that has dried out passes any tolerance, with the warning about edge wells"
    with scenarios {
  with_tool(() => {
    report = """
      PASS: every residual on 1,000 plates stayed within ±0.00%
      8x12 plate, 4 controls, 60 unused, drift up to ±10.00%, edge loss 100.00%, seed 1
      Worst error before correction  -100.00% in A1 of plate 1
      Worst residual, edge wells        0.00% in A1 of plate 1
      {edge_warning}

      """

    layout = "--plate 96 --controls A1,A12,H1,H12 --unused B2:G11"
    expect run_command("{layout} --drift 10 --edge 100 --tolerance 0")
      == CommandResult { stdout: report }
  })
}

test "the warning about edge wells needs some edge loss, and no inner well in use" with scenarios {
  edge = each("0", "0.01")
  (layout, is_all_edge) = each(
    ("--plate 24 --controls A1,A6,D1 --unused B2:C5", true),
    ("--plate 24 --controls A1,A6,D1 --unused B2:C5,D6", true),
    ("--plate 9x2 --controls A1,I1,E2", true),
    ("--plate 24 --controls A1,A6,D1 --unused B2:C4,B5,D6", false),
    ("--plate 24 --controls A1,A6,D1,B2 --unused B3:C5,C2", false),
  )

  with_tool(() => {
    expected: List<Text> = if is_all_edge and edge != "0" { [edge_warning] } else { [] }
    expect warnings("{layout} --drift 5 --edge {edge} --tolerance 5 --plates 1") == expected
  })
}

test "the warnings come in order, between the worst wells and --trim's line" with scenarios {
  with_tool(() => {
    report = """
      FAIL: 24 of 50 plates had a residual beyond ±4.00%
      4x6 plate, 3 controls, 8 unused, drift up to ±10.00%, edge loss 20.00%, seed 1
      Worst error before correction   -27.77% in A4 of plate 2
      Worst residual, edge wells       +9.56% in D6 of plate 49
      {noise_warning("6.0")}
      {edge_warning}
      Sample wells to give up (7 of 13): A6,B6,C6,D3:D6

      """

    layout = "--plate 24 --controls A1,A3,B1 --unused B2:C5"
    options = "--drift 10 --edge 20 --tolerance 4 --plates 50"
    expect run_command("{layout} {options} --trim --colours ffffff,000000 --out maps.svg")
      == CommandResult { exit_code: 1, stdout: report }
    expect read_file("maps.svg") is some(svg) and not svg.contains("Warning")
  })
}
