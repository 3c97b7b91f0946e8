// What --colours does to the picture. The colours that it refuses are in refusals.tests.
import server/scenarios { CommandResult, run_command }
import ../main {
  readme_example, readme_report, readme_trim_example, readme_trim_report, saved_picture, with_tool,
}
import ../simulation { Strength }

test "--colours gives the two ends of the legend's bar" with scenarios {
  with_tool(() => {
    expect run_command("{readme_example} --colours fff5eb,7f2704 --out maps.svg")
      == CommandResult { stdout: readme_report }

    bar = saved_picture().legend.bar
    expect bar.first() == [0xff, 0xf5, 0xeb] and bar.last() == [0x7f, 0x27, 0x04]
    expect Set.of(bar).size == 128
  })
}

test "--colours goes with --unused, --trim and --show" with scenarios {
  with_tool(() => {
    command = "{readme_trim_example} --out maps.svg --show 101"
    expect run_command("{command} --colours '#F7FBFF,#08306b'")
      == CommandResult { exit_code: 1, stdout: readme_trim_report }

    bar = saved_picture().legend.bar
    expect bar.first() == [0xf7, 0xfb, 0xff] and bar.last() == [0x08, 0x30, 0x6b]
  })
}

test "a well at the scale's low end is exactly LOW" with scenarios {
  with_tool(() => {
    report = """
      FAIL: 1 of 1 plate had a residual beyond ±5.00%
      4x6 plate, 3 controls, drift up to ±0.00%, edge loss 10.00%, seed 1
      Worst error before correction   -10.00% in A1 of plate 1
      Worst residual, edge wells      -10.00% in A1 of plate 1
      Worst residual, inner wells       0.00% in B2 of plate 1

      """

    command = "--plate 24 --controls B2,B5,C3 --drift 0 --edge 10 --tolerance 5 --plates 1"
    expect run_command("{command} --colours 'FFFFFF, 000000' --out maps.svg")
      == CommandResult { exit_code: 1, stdout: report }

    picture = saved_picture()
    inner = ["B2", "B3", "B4", "B5", "C2", "C3", "C4", "C5"]
    expect picture.panels[0].discs.size == 24
    for disc in picture.panels[0].discs {
      expect disc.fill
        == if inner.has(disc.name) { picture.legend.color_at(100) } else { [0xff; 3] }
    }
  })
}

test "colours whose contrast is just above the limit are accepted" with scenarios {
  with_tool(() => {
    expect run_command("{readme_example} --out maps.svg --colours ffffff,f3f3f3")
      == run_command(readme_example)
    expect saved_picture().legend.bar.last() == [0xf3; 3]
  })
}

test "--colours changes no reading, no word of the report and no verdict" (
  tolerance: Strength,
  seed: u64,
) with scenarios {
  with_tool(() => {
    layout = "--plate 24 --controls A1,B6,D2 --unused C3 --drift 10 --edge 3 --plates 5 --trim"
    command = "{layout} --tolerance {tolerance} --seed {seed} --out maps.svg"
    usual = run_command(command)
    readings = saved_picture().panels.map(panel => panel.readings())
    expect usual.exit_code < 2
    expect run_command("{command} --colours fde725,440154") == usual
    expect saved_picture().panels.map(panel => panel.readings()) == readings
  })
}

test "--help describes --colours, with an example" with scenarios {
  with_tool(() => {
    help = run_command("--help").stdout
    expect help.lines()
      .any(line => line.contains("--colours LOW,HIGH") and line.contains("fff5eb,7f2704"))
  })
}
