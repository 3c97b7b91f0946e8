// Measures of a colour, for the tests of several modules.

// Relative luminance, as WCAG defines it, with none of the code that it checks.
pub fn model_luminance(color: Color) -> F64 {
  0.2126 * linear(color.red) + 0.7152 * linear(color.green) + 0.0722 * linear(color.blue)
}

fn linear(channel: u8) -> F64 {
  value = F64(channel) / 255.0
  if value <= 0.04045 { value / 12.92 } else { ((value + 0.055) / 1.055).pow(2.4) }
}

// How far a colour is from grey.
pub fn spread(color: Color) -> Int {
  max(color.red, max(color.green, color.blue)) - min(color.red, min(color.green, color.blue))
}
