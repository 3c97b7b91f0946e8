// Finds a ramp between two colours that the user chose.
import ./colors { Color, contrast }
import ./ramps { Ramp, darkens, darkest }

// Between ends with less contrast, the shades show as bands, which look like steps in the readings.
pub const min_contrast = 1.1

// Where one channel rises as another falls, rounding to bytes can make a shade lighter than the one
// before. Shades are nudged to prevent that, but any further than this would show as stripes.
const max_nudge = 8

// Why no ramp can run between two colours.
pub type Misfit =
  | same_color
  | gets_lighter
  | too_close    // Their contrast is below `min_contrast`.
  | too_striped  // Some shade would have to be moved by more than `max_nudge`.

// Returns a ramp that blends from exactly `low` to exactly `high`, and never gets lighter.
pub fn ramp_between(low: Color, high: Color) -> Ramp {
  claim if succeeds { result.color(0) == low and result.color(darkest) == high }
  claim (fails Misfit.same_color) == (low == high)
  claim (fails Misfit.gets_lighter) == (high.luminance() > low.luminance())
  claim if contrast(low, high) < 1.1 { fails }
  claim if fails Misfit.too_close { contrast(low, high) < 1.1 }

  if low == high { fail Misfit.same_color }
  if high.luminance() > low.luminance() { fail Misfit.gets_lighter }
  if contrast(low, high) < min_contrast { fail Misfit.too_close }

  for reach in 0..=max_nudge {
    if ramp_within(low, high, reach) is some(ramp) { return ramp }
  }

  // No pair with enough contrast is known to get this far, but that isn't proved.
  fail Misfit.too_striped
}

// Returns none if the shades can't stay within `reach` of the blend without getting lighter.
fn ramp_within(low: Color, high: Color, reach: Int) -> Ramp? {
  claim if result is some(ramp) { ramp.color(0) == low and ramp.color(darkest) == high }

  var shades: List<Color> = [low]
  for shade in 1..darkest {
    invariant shades.size == shade and shades[0] == low and darkens(shades)

    shades.push(try nudge(blend_ends(low, high, shade), reach, shades[shade - 1]))
  }

  if high.luminance() > shades[darkest - 1].luminance() { return none }
  shades.push(high)
  Ramp(shades)
}

// Returns the lightest colour within `reach` of `ideal` in each channel that's no lighter than
// `before`. The lightest leaves the most room for the shades that follow.
fn nudge(ideal: Color, reach: Int, before: Color) -> Color? {
  claim if result is some(color) { color.luminance() <= before.luminance() }

  greens = values_near(ideal.green, reach)
  blues = values_near(ideal.blue, reach)
  var best: Color? = none
  for red in values_near(ideal.red, reach) {
    for green in greens {
      for blue in blues {
        color = Color { red, green, blue }
        if color.luminance() > before.luminance() { continue }
        if best is some(found) and found.luminance() >= color.luminance() { continue }
        best = color
      }
    }
  }

  best
}

fn values_near(value: u8, reach: Int) -> List<u8> {
  List.filled_by(2 * reach + 1, step => value - reach + step).filter_map(near => u8.of(near))
}

// Enough for a share of the light to be as exact as an F32 can make it.
const halvings = 24

// Mixes the two as light, so that the luminance never turns back. Even shares of light would make a
// dim channel jump, so this searches for the share that's the right distance along.
fn blend_ends(low: Color, high: Color, shade: Int) -> Color {
  wanted = (distance(low, high) * shade + darkest / 2) / darkest
  (from, to) = (low.to_light(), high.to_light())
  var too_little: F32 = 0.0, enough: F32 = 1.0
  for _ in 0..halvings {
    share = (too_little + enough) / 2.0
    reached = distance(low, Color.from_light(from.mix(to, share)))
    if reached < wanted { too_little = share } else { enough = share }
  }

  Color.from_light(from.mix(to, enough))
}

fn distance(a: Color, b: Color) -> Int {
  (Int(a.red) - b.red).abs() + (Int(a.green) - b.green).abs() + (Int(a.blue) - b.blue).abs()
}
