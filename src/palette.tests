const scale = Scale { low: 90, high: 110 }

expect "{scale.color(90)}" == "#fffbd6"
expect "{scale.color(110)}" == "#0d1745"
expect scale.shade(100) == 64

// Relative luminance, as WCAG defines it.
fn luminance(color: Color) -> F64 {
  0.2126 * linear(color.red) + 0.7152 * linear(color.green) + 0.0722 * linear(color.blue)
}

fn linear(channel: u8) -> F64 {
  value = F64(channel) / 255.0
  if value <= 0.04045 { value / 12.92 } else { ((value + 0.055) / 1.055).pow(2.4) }
}

test "each shade is darker than the one before" {
  for shade in 1..=darkest {
    expect luminance(usual_ramp.color(shade)) < luminance(usual_ramp.color(shade - 1))
  }
}

test "a scale uses every shade" {
  shades = Set.of(List.filled_by(2001, step => scale.shade(Percent.units(9000 + step))))
  expect shades.size == darkest + 1
}

data Span { low: Percent, high: Percent } where low < high

test "a higher reading is never lighter" (span: Span, a: Percent, b: Percent) {
  any_scale = Scale { low: span.low, high: span.high }
  expect luminance(any_scale.color(max(a, b))) <= luminance(any_scale.color(min(a, b)))
}

fn spread(color: Color) -> Int {
  max(color.red, max(color.green, color.blue)) - min(color.red, min(color.green, color.blue))
}

test "an unused well is grey, and no usual shade is close to grey" {
  expect spread(unused_color) == 0
  expect usual_ramp.colors.all(color => spread(color) >= 30)
}
