fn ends(text: Str) -> Text {
  ramp = read(text)
  "{ramp.color(0)} {ramp.color(ramps.darkest)}"
}

expect ends("fff5eb,7f2704") == "#fff5eb #7f2704"
expect ends("#F7FBFF,#08306b") == "#f7fbff #08306b"
expect ends("  #FFFFFF , 000000 ") == "#ffffff #000000"

test "a colour is read back from its hex, however that's written" (color: Color) {
  hex = "{color}"[1..]
  written = "{each("", " ")}{each("", "#")}{each(hex, hex.upper_ascii())}{each("", "  ")}"
  expect read_color(written) == color
}

fn reason(text: Str) -> Text {
  _ = read(text) catch e { return e.reason }
  "accepted"
}

test "anything but two items is refused" {
  text = each("", "7f2704", "fff5eb 7f2704", "fff5eb,7f2704,", "fff5eb,fd8d3c,7f2704", "x,y,z")
  expect reason(text) == "there have to be exactly two colours, as in fff5eb,7f2704"
}

test "the first item that isn't six hex digits is refused" {
  bad = each(
    "",
    "#",
    "white",
    "yellow",
    "fff",
    "#fff",
    "fff5e",
    "fff5eb0",
    "fff5ebff",
    "##fff5eb",
    "# fff5eb",
    "fff 5eb",
    "0xfff5",
    "+fff5e",
    "-fff5e",
    "ff_5eb",
    "fff5é",
  )
  text = each("{bad},7f2704", "ffffff, {bad} ", "{bad},other")
  expect reason(text) == "'{bad}' isn't six hex digits, such as 7f2704"
}

expect reason("08306B,#08306b") == "both colours are #08306b, and they have to differ"
expect reason("7f2704,fff5eb").starts_with("#fff5eb is lighter than #7f2704, ")
expect reason("ff0000,009400").starts_with("#ff0000 and #009400 are too close in lightness ")

test "a pair that would be striped is refused in the same words as one that's too close" (
  low: Color,
  high: Color,
) {
  expect explain(:too_striped, low, high) == explain(:too_close, low, high)
}
