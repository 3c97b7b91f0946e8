// What the command refuses, with exit code 2, in the order in which it looks.
import server/scenarios { CommandResult, read_file, run_command }
import ../main { drifting, readme_example, rim_loss, with_tool }

fn refusal(message: Str) -> CommandResult {
  CommandResult { exit_code: 2, stderr: "platebias: {message}\n" }
}

table BadOption      | option: Str      | message: Str {
  strong_drift       | "--drift 100.01" | "--drift must be 0 to 100"
  negative_edge      | "--edge -1"      | "--edge must be 0 to 100"
  not_a_number       | "--edge nan"     | "--edge has to be a number with at most 2 decimal places"
  negative_tolerance | "--tolerance -1" | "--tolerance: can't be negative"
  plate_zero         | "--show 0"       | "--show must be at least 1"
  no_plates          | "--plates 0"     | "--plates must be at least 1"
}

test "a number out of range is refused" (bad: BadOption) with scenarios {
  with_tool(() => {
    expect run_command("{drifting} --controls A1:B2 {bad.option}")
      == refusal("{bad.message} (see --help)")
  })
}

test "--show is refused for a plate that isn't simulated, and without --out" with scenarios {
  with_tool(() => {
    command = "{rim_loss} --tolerance 5"
    expect run_command("{command} --out - --show 4")
      == refusal("--show is above --plates (see --help)")
    expect run_command("{command} --show 3") == refusal("--show needs --out (see --help)")

    expect run_command("{readme_example} --plates 20 --show 21 --out maps.svg")
      == refusal("--show is above --plates (see --help)")
    expect read_file("maps.svg") is none
  })
}

test "--colours is refused without --out" with scenarios {
  with_tool(() => {
    expect run_command("{readme_example} --colours fff5eb,7f2704")
      == refusal("--colours needs --out (see --help)")
  })
}

test "controls that aren't wells of the plate are refused" with scenarios {
  with_tool(() => {
    expect run_command("{drifting} --controls A1,B2,E1")
      == refusal("the controls reach E1, off the 4x6 plate")
    expect run_command("{drifting} --controls A1,B6,C2:E3")
      == refusal("the controls reach E3, off the 4x6 plate")
    expect run_command("{drifting} --controls A1,2B")
      == refusal("'2B' isn't a well such as B7, or a block such as A1:H2")
  })
}

test "controls in one line are refused, however many plates would follow" with scenarios {
  with_tool(() => {
    expect run_command("{drifting} --controls A1,B2,D4 --plates 1000000000000")
      == refusal("the controls are all in one line, so no plane can be fitted")
  })
}

test "a refused layout saves nothing" with scenarios {
  with_tool(() => {
    expect run_command("{drifting} --controls A1:A6 --out maps.svg").exit_code == 2
    expect read_file("maps.svg") is none
  })
}

// The first four have several faults, of which the earliest kind is reported.
table BadUnused   | options: Str                        | message: Str {
  in_line         | "A1,B2,C3 --unused A1,I1,x"         | "the controls are all in one line, so no plane can be fitted"
  slanting        | "H1,F4,D7,B10 --unused I1"          | "the controls are all in one line, so no plane can be fitted"
  unreadable      | "A1:B2 --unused A1,I1 --unused x,y" | "'x' isn't a well such as B7, a block such as A1:H2, or rim"
  off_plate       | "A1:B2 --unused A1 --unused I1"     | "the unused wells reach I1, off the 8x12 plate"
  control         | "H5,B2,C12,G11 --unused rim"        | "C12 is both a control and unused"
  only_off_plate  | "B3,B10,G3,G10 --unused A1,I1"      | "the unused wells reach I1, off the 8x12 plate"
  rim_as_controls | "rim"                               | "'rim' isn't a well such as B7, or a block such as A1:H2"
}

test "unused wells are refused after the controls, in order, and before any simulation"
    with scenarios {
  bad = each(BadUnused.all)
  with_tool(() => {
    options = "--plate 96 --drift 5 --edge 2 --tolerance 5 --plates 1000000000000 --out maps.svg"
    expect run_command("{options} --controls {bad.options}") == refusal(bad.message)
    expect read_file("maps.svg") is none
  })
}

table BadColours | value: Str             | message: Str {
  one            | "7f2704"               | "there have to be exactly two colours, as in fff5eb,7f2704"
  three          | "fff5eb,fd8d3c,7f2704" | "there have to be exactly two colours, as in fff5eb,7f2704"
  empty          | ""                     | "there have to be exactly two colours, as in fff5eb,7f2704"
  short          | "fff,000"              | "'fff' isn't six hex digits, such as 7f2704"
  named          | "white,7f2704"         | "'white' isn't six hex digits, such as 7f2704"
  twice          | "08306B,#08306b"       | "both colours are #08306b, and they have to differ"
  dark_first     | "000000,ffffff"        | "#ffffff is lighter than #000000, and a higher reading is never lighter, so put the lighter colour first"
  purple_first   | "440154,fde725"        | "#fde725 is lighter than #440154, and a higher reading is never lighter, so put the lighter colour first"
  as_light       | "ff0000,009400"        | "#ff0000 and #009400 are too close in lightness to blend smoothly, so choose two whose contrast ratio is at least 1.1"
}

test "colours that can't be used are refused before any simulation, and nothing is saved"
    with scenarios {
  bad = each(BadColours.all)
  with_tool(() => {
    command = "{readme_example} --plates 1000000000000 --out maps.svg"
    expect run_command("{command} --colours '{bad.value}'") == refusal("--colours: {bad.message}")
    expect read_file("maps.svg") is none
  })
}

test "colours that would give bands are refused, and the message gives the limit" with scenarios {
  pair = each("ff0405,00941d", "ffffff,f4f4f4")
  with_tool(() => {
    run = run_command("{readme_example} --out maps.svg --colours {pair}")
    expect run.exit_code == 2 and run.stdout == "" and read_file("maps.svg") is none
    expect run.stderr.contains("too close in lightness") and run.stderr.contains(" 1.1")
  })
}
