// Which picture --out and --show give, and where it goes.
import codec
import sha256
import server/scenarios { CommandResult, read_file, run_command, write_file }
import ../main { drifting, readme_example, rim_loss, with_tool }
import ../pictures
import ../samples { all_read, layout_of }
import ../simulation { Experiment }

// The start of each picture's SHA-256, as the program gave it.
table Recorded | options: Str   | digest: Str {
  spread       | readme_example | "d16462b4d033ca67"
  all_edge     | "--plate 6 --controls A1,A3,B2 --drift 10 --edge 30 --tolerance 1" | "0ddc8def72a0280d"
  huddled      | "--plate 384 --controls A1:B2 --drift 5 --edge 5 --tolerance 20" | "89e5c8adb3351000"
}

test "with every well in use, a picture is byte for byte as it was recorded" with scenarios {
  recorded = each(Recorded.all)
  with_tool(() => {
    svg = run_command("{recorded.options} --plates 20 --out -").stdout
    expect codec.hex(sha256.sha256(svg))[..16] == recorded.digest
  })
}

test "the worst plate's heat maps are saved, even when the layout fails" with scenarios {
  with_tool(() => {
    run = run_command("{rim_loss} --tolerance 5 --out maps.svg")
    expect run == run_command("{rim_loss} --tolerance 5")
    expect read_file("maps.svg") is some(svg) and svg.contains("Plate 1, the worst, has 60 wells")
  })
}

test "a picture replaces any file of its name, and a refusal leaves that file alone"
    with scenarios {
  with_tool(() => {
    earlier = "an earlier picture\n".repeat(10_000)
    write_file("maps.svg", earlier)
    expect run_command("{rim_loss} --tolerance 8 --controls I1 --out maps.svg").exit_code == 2
    expect read_file("maps.svg") == earlier

    expect run_command("{rim_loss} --tolerance 8 --out maps.svg").exit_code == 0
    expect read_file("maps.svg") == run_command("{rim_loss} --tolerance 8 --out -").stdout
  })
}

test "a kill, a power loss or a failing disk leaves the earlier picture or the whole new one"
    with scenarios {
  with_tool(() => {
    write_file("maps.svg", "an earlier picture\n")
    scenarios.check_all_or_nothing("{rim_loss} --tolerance 8 --out maps.svg")
  })
}

test "a picture that can't be saved isn't mistaken for a verdict" with scenarios {
  command = each("{rim_loss} --tolerance 8", copy readme_example)
  with_tool(() => {
    run = run_command("{command} --out nowhere/maps.svg")
    expect run.exit_code == 3 and run.stdout == "" and read_file("nowhere/maps.svg") is none
    expect run.stderr.starts_with("platebias: the output was lost: ")
    expect run.stderr.contains("no such file or folder")
  })
}

test "with --out -, the picture is printed and the verdict goes to standard error" with scenarios {
  with_tool(() => {
    saved = run_command("{drifting} --controls A1:B2 --out maps.svg")
    svg = read_file("maps.svg") else panic("it was saved")
    expect run_command("{drifting} --controls A1:B2 --out -")
      == CommandResult { exit_code: 1, stdout: svg, stderr: saved.stdout }
  })
}

test "--show can draw the last plate that was simulated" with scenarios {
  with_tool(() => {
    svg = run_command("{rim_loss} --tolerance 5 --out - --show 3").stdout
    expect svg.contains(">Plate 3 has 60 wells")
  })
}

test "--show draws that plate's readings, and without it the worst plate is drawn" with scenarios {
  with_tool(() => {
    experiment = Experiment {
      layout: layout_of("24", "A1,B6,D2"),
      drift: 10,
      edge_loss: 3,
      seed: 2,
    }

    plates = List.filled_by(20, done => experiment.simulate(done + 1))
    largest = plates.map(
      maps => all_read(maps.corrected).map(reading => (reading - 100).abs()).max()
        else panic("a plate has wells")
    )
    worst = 1 + (largest.find_max_by(residual => residual.units) else panic("there are plates"))
    expect 1 < worst < 20  // Otherwise the first or the last would do for the worst.

    command = "{drifting} --controls A1,B6,D2 --seed 2 --out -"
    for number in 1..=20 {
      svg = run_command("{command} --show {number}").stdout
      maps = plates[number - 1]
      expect pictures.read(svg).panels.map(panel => panel.readings())
        == [maps.raw, maps.fitted, maps.corrected]
      expect svg.contains(">Plate {number}, the worst, has") == (number == worst)
      expect svg.contains(">Plate {number} has") == (number != worst)
    }

    expect run_command(command) == run_command("{command} --show {worst}")
  })
}
