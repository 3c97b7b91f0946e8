// The line that --trim adds to the report.
import server/scenarios { CommandResult, run_command }
import ../main { drifting, readme_trim_example, readme_trim_report, with_tool }

test "--trim lists the sample wells that missed, and without them the layout passes"
    with scenarios {
  with_tool(() => {
    expect run_command(readme_trim_example)
      == CommandResult { exit_code: 1, stdout: readme_trim_report }

    pass = """
      PASS: every residual on 1,000 plates stayed within ±3.50%
      8x12 plate, 12 controls, 46 unused, drift up to ±10.00%, edge loss 15.00%, seed 1
      Worst error before correction    -9.98% in G2 of plate 101
      Worst residual, inner wells      -3.42% in G8 of plate 809
      Sample wells to give up: none

      """

    expect run_command("{readme_trim_example} --unused C6:C7,D6:D7,E6:E7,F6:F7,G6:G7")
      == CommandResult { stdout: pass }
  })
}

test "--trim leaves out wells that are already unused" with scenarios {
  with_tool(() => {
    layout = "--plate 24 --controls B2,B5,C3 --unused a4:A1,A2 --unused D3"
    report = """
      FAIL: 1 of 1 plate had a residual beyond ±5.00%
      4x6 plate, 3 controls, 5 unused, drift up to ±0.00%, edge loss 10.00%, seed 1
      Worst error before correction   -10.00% in A5 of plate 1
      Worst residual, edge wells      -10.00% in A5 of plate 1
      Worst residual, inner wells       0.00% in B2 of plate 1
      Sample wells to give up (11 of 16): A5:A6,B1,B6,C1,C6,D1:D2,D4:D6

      """

    expect run_command("{layout} --drift 0 --edge 10 --tolerance 5 --plates 1 --trim")
      == CommandResult { exit_code: 1, stdout: report }
  })
}

test "--trim's list goes on past row Z, and a control counts once however it's written"
    with scenarios {
  with_tool(() => {
    layout = "--plate 28x4 --controls b02,AA3 --controls B2,n3:m2 --unused AB1:AB2"
    wells = "A1:A4,B1,B4,C1,C4,D1,D4,E1,E4,F1,F4,G1,G4,H1,H4,I1,I4,J1,J4,K1,K4,L1,L4,M1,M4,N1,N4,"
      + "O1,O4,P1,P4,Q1,Q4,R1,R4,S1,S4,T1,T4,U1,U4,V1,V4,W1,W4,X1,X4,Y1,Y4,Z1,Z4,AA1,AA4,AB3:AB4"
    report = """
      FAIL: 2 of 2 plates had a residual beyond ±12.49%
      28x4 plate, 6 controls, 2 unused, drift up to ±0.00%, edge loss 12.50%, seed 1
      Worst error before correction   -12.50% in A1 of plate 1
      Worst residual, edge wells      -12.50% in A1 of plate 1
      Worst residual, inner wells       0.00% in B2 of plate 1
      Sample wells to give up (58 of 104): {wells}

      """

    expect run_command("{layout} --drift 0 --edge 12.5 --tolerance 12.49 --plates 2 --trim")
      == CommandResult { exit_code: 1, stdout: report }
  })
}

test "--trim names the controls that missed, if any did" with scenarios {
  with_tool(() => {
    report = """
      FAIL: 297 of 1,000 plates had a residual beyond ±4.00%
      8x12 plate, 16 controls, drift up to ±10.00%, edge loss 2.00%, seed 1
      Worst error before correction   -11.78% in H12 of plate 884
      Worst residual, edge wells       -5.21% in H7 of plate 809
      Worst residual, inner wells      +7.38% in E6 of plate 939
      Giving up wells can't help, since these controls missed: H1,H12

      """

    expect run_command(
      "--plate 96 --controls A1:H1,A12:H12 --drift 10 --edge 2 --tolerance 4 --trim"
    ) == CommandResult { exit_code: 1, stdout: report }
  })
}

test "the counts of unused and sample wells have no commas" with scenarios {
  with_tool(() => {
    layout = "--plate 3456 --controls A1,A2,B1 --unused Y1:AV72"
    lines =
      run_command("{layout} --drift 0 --edge 8 --tolerance 5 --plates 1 --trim").stdout.lines()
    expect lines[1].starts_with("48x72 plate, 3 controls, 1728 unused, drift")
    expect lines[6].starts_with("Sample wells to give up (1610 of 1725): B2:B71,C2:C71,")
  })
}

test "--trim adds a last line, and changes nothing else" with scenarios {
  controls = each("A1,B6,D2", "A1:D6", "B2:C5 --unused rim")
  with_tool(() => {
    command = "{drifting} --controls {controls} --out -"
    plain = run_command(command)
    trimmed = run_command("{command} --trim")
    expect trimmed.exit_code == plain.exit_code < 2 and trimmed.stdout == plain.stdout
    expect trimmed.stderr.strip_prefix(plain.stderr) is some(rest) and rest.lines().size == 1
  })
}
