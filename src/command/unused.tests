// What --unused does to the report and the picture.
import server/scenarios { CommandResult, run_command }
import ../main { buffered_rim, edge_warning, rim_loss, saved_picture, with_tool }
import ../pictures
import ../simulation { Strength }

test "with the rim unused, only the other wells are judged and reported" with scenarios {
  with_tool(() => {
    report = """
      PASS: every residual on 1,000 plates stayed within ±4.00%
      8x12 plate, 12 controls, 36 unused, drift up to ±10.00%, edge loss 15.00%, seed 1
      Worst error before correction    -9.98% in G2 of plate 101
      Worst residual, inner wells      +3.69% in E7 of plate 104

      """

    expect run_command("{buffered_rim} --edge 15 --tolerance 4") == CommandResult { stdout: report }
  })
}

test "the two outer rings of wells can be left unused" with scenarios {
  with_tool(() => {
    layout = "--plate 384 --controls C3:N3,C22:N22 --unused RIM,B2:B23,O2:O23,B2:O2,B23:O23"
    report = """
      PASS: every residual on 200 plates stayed within ±4.00%
      16x24 plate, 24 controls, 144 unused, drift up to ±10.00%, edge loss 15.00%, seed 7
      Worst error before correction    -9.82% in K3 of plate 139
      Worst residual, inner wells      -3.78% in C12 of plate 1

      """

    expect run_command("{layout} --drift 10 --edge 15 --tolerance 4 --plates 200 --seed 7")
      == CommandResult { stdout: report }
  })
}

test "with the inner wells unused, there's no line for them" with scenarios {
  with_tool(() => {
    report = """
      PASS: every residual on 3 plates stayed within ±0.00%
      8x12 plate, 4 controls, 60 unused, drift up to ±0.00%, edge loss 8.00%, seed 1
      Worst error before correction    -8.00% in A1 of plate 1
      Worst residual, edge wells        0.00% in A1 of plate 1
      {edge_warning}

      """

    expect run_command("{rim_loss} --tolerance 0 --unused B2:G6 --unused B6:G11")
      == CommandResult { stdout: report }
  })
}

test "with the rim unused, --edge changes only its own printed figure" (
  edge: Strength,
  tolerance: Strength,
  seed: u64,
) with scenarios {
  with_tool(() => {
    command = "{buffered_rim} --tolerance {tolerance} --seed {seed} --plates 5 --out -"
    sealed = run_command("{command} --edge 0")
    expect sealed.exit_code < 2
    expect run_command("{command} --edge {edge}") == CommandResult {
      exit_code: sealed.exit_code,
      stdout: sealed.stdout.replace("edge loss 0.00%", "edge loss {edge}%"),
      stderr: sealed.stderr.replace("edge loss 0.00%", "edge loss {edge}%"),
    }
  })
}

test "in black and white, the unused columns are hatched, and the pale rows aren't" with scenarios {
  with_tool(() => {
    layout = "--plate 384 --controls C3,C22,N3,N22 --unused A1:P1,A24:P24"
    options = "--drift 5 --edge 2 --tolerance 5 --colours ffffff,000000 --out maps.svg"
    expect run_command("{layout} {options}").exit_code == 0

    squares =
      List.filled_by(32, at => pictures.Square { x: at % 2 * 23 * 16, y: at / 2 * 16, side: 16 })
    for panel in saved_picture().panels { expect panel.hatched == squares }
  })
}
