import ./colors { model_luminance, spread }

fn color_of(packed: u32) -> Color {
  [_, red, green, blue] = packed.be_bytes()
  Color { red, green, blue }
}

fn channels(color: Color) -> [Int; 3] { [color.red, color.green, color.blue] }

fn shades_between(low: Color, high: Color) -> List<Color> {
  ramp = ramp_between(low, high)
  List.filled_by(128, shade => ramp.color(shade))
}

test "from white to black, the shades are evenly spaced greys" {
  for shade, color in shades_between(color_of(0xffffff), color_of(0x000000)) {
    expect spread(color) == 0
    expect (255.0 * F64(127 - shade) / 127.0 - F64(color.red)).abs() < 1.0
  }
}

fn largest_step(shades: [Color]) -> Int {
  var largest = 0
  for at in 1..shades.size {
    (from, to) = (channels(shades[at - 1]), channels(shades[at]))
    for channel in 0..3 { largest = max(largest, (to[channel] - from[channel]).abs()) }
  }

  largest
}

fn expect_smooth_and_never_lighter(low: Color, high: Color, max_step: Int) {
  shades = shades_between(low, high)
  expect shades.first() == low and shades.last() == high
  expect largest_step(shades) <= max_step
  for at in 1..shades.size {
    expect model_luminance(shades[at]) <= model_luminance(shades[at - 1])
  }
}

// In all but the first three, some channel rises. The last three have barely enough contrast.
table Pair      | low: u32 | high: u32 | max_step: Int {
  cream_brown   | 0xfff5eb | 0x7f2704  | 5
  blues         | 0xf7fbff | 0x08306b  | 5
  palest_greys  | 0xffffff | 0xf3f3f3  | 1
  yellow_purple | 0xfde725 | 0x440154  | 7
  yellow_blue   | 0xffff00 | 0x0000ff  | 7
  red_blue      | 0xff0000 | 0x0000ff  | 9
  blue_red      | 0x1f77b4 | 0xcf2425  | 7
  grey_red      | 0x878787 | 0xff0000  | 10
  red_grey      | 0xff0000 | 0x787878  | 16
}

test "a ramp runs smoothly between its exact ends, and is refused the other way round" {
  pair = each(Pair.all)
  expect_smooth_and_never_lighter(color_of(pair.low), color_of(pair.high), pair.max_step)
  expect ramp_between(color_of(pair.high), color_of(pair.low)) fails :gets_lighter
}

expect ramp_between(color_of(0x08306b), color_of(0x08306b)) fails :same_color
expect ramp_between(color_of(0xff0000), color_of(0x009400)) fails :too_close

test "too little contrast is refused, even between ends that could blend without getting lighter" {
  (low, high) =
    each((0x808080, 0x80807f), (0x1f77b4, 0xd62728), (0x808080, 0xff0000), (0xff0000, 0x7f7f7f))
  expect ramp_between(color_of(u32(low)), color_of(u32(high))) fails :too_close
  expect ramp_between(color_of(u32(high)), color_of(u32(low))) fails :gets_lighter
}

// WCAG's contrast runs from 1 to 21.
fn is_too_close(low: Color, high: Color) -> Bool {
  (model_luminance(low) + 0.05) / (model_luminance(high) + 0.05) < 1.1
}

fn expect_ramp_unless_too_close(a: Color, b: Color) {
  if a == b { return }
  (low, high) = if model_luminance(a) > model_luminance(b) { (a, b) } else { (b, a) }
  expect ramp_between(high, low) fails :gets_lighter

  if is_too_close(low, high) {
    expect ramp_between(low, high) fails :too_close
  } else {
    // The ends are at most 765 apart, which is 7 a step, and each of two shades may be nudged by 8.
    expect_smooth_and_never_lighter(low, high, max_step: 7 + 2 * 8)
  }
}

test "any two colours have a ramp from the lighter, exactly when their contrast is at least 1.1" (
  a: Color,
  b: Color,
) {
  expect_ramp_unless_too_close(a, b)
}

test "whatever the hues, the limit falls between two neighbouring greens" (a: Color, b: Color) {
  greens = List.filled_by(256, green => Color { ..b, green: u8(green) })
  for at in 1..greens.size {
    (dimmer, brighter) = (greens[at - 1], greens[at])
    if is_too_close(a, dimmer) != is_too_close(a, brighter)
        or is_too_close(dimmer, a) != is_too_close(brighter, a) {
      expect_ramp_unless_too_close(a, dimmer)
      expect_ramp_unless_too_close(a, brighter)
    }
  }
}

test "red has a ramp to or from each green, apart from those that are too close to it" {
  green = Color { red: 0, green: u8(each(0x8a..0xa0)), blue: 0 }
  expect_ramp_unless_too_close(color_of(0xff0000), green)
}

// Of all pairs, these come nearest to the limit in luminance, from above and below. They're within
// 1e-14 of it, which a search in wider floats found.
test "the contrast isn't rounded before it's compared with the limit" {
  expect ramp_between(color_of(0xc65b1b), color_of(0xa453b3)) succeeds
  expect ramp_between(color_of(0x0f09ba), color_of(0x4c1f4c)) fails :too_close
}

test "if no channel rises between two ends with enough contrast, none rises along their ramp" (
  a: Color,
  b: Color,
) {
  if a == b { return }
  low = Color { red: max(a.red, b.red), green: max(a.green, b.green), blue: max(a.blue, b.blue) }
  high = Color { red: min(a.red, b.red), green: min(a.green, b.green), blue: min(a.blue, b.blue) }
  if is_too_close(low, high) {
    expect ramp_between(low, high) fails :too_close
    return
  }

  expect_smooth_and_never_lighter(low, high, max_step: 7)

  shades = shades_between(low, high).map(channels)
  for at in 1..shades.size {
    expect [0, 1, 2].all(c => shades[at][c] <= shades[at - 1][c])
  }
}
