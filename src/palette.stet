// The heat maps' colours, which run from light for a low reading to dark for a high one.
import colors { srgb_to_linear }
import shading { Rgb, srgb }
import ./percent { Percent }

// sRGB bytes, exactly as they're written in the picture.
pub data Color { red: u8, green: u8, blue: u8 }

pub Color is Shown {
  fn text(self) -> Text { "#{@red.hex(2)}{@green.hex(2)}{@blue.hex(2)}" }
}

fn Color.to_light(self) -> Rgb { srgb(u32(Int(@red) * 0x10000 + Int(@green) * 0x100 + @blue)) }

fn Color.from_light(light: Rgb) -> Color {
  [red, green, blue, _] = light.opaque().to_packed().le_bytes()
  Color { red, green, blue }
}

// The light that each value of a channel gives. These are whole numbers, so that comparing two
// luminances is exact.
const full_light = 1_000_000_000_000

fn light_of(value: Int) -> F64 { srgb_to_linear(F64(value) / 255.0) }

const channel_light: List<Int> = List.filled_by(256, value => {
  light = light_of(value) * F64(full_light)
  light.round().to_int() else panic("a channel's light is finite")
})

// How light a colour is: its relative luminance, with WCAG's weights.
fn Color.luminance(self) -> Int {
  2126 * channel_light[@red] + 7152 * channel_light[@green] + 722 * channel_light[@blue]
}

fn Color.unrounded_luminance(self) -> F64 {
  0.2126 * light_of(@red) + 0.7152 * light_of(@green) + 0.0722 * light_of(@blue)
}

// WCAG's contrast ratio. This can't use `luminance`, whose rounding would put 97 pairs on the wrong
// side of `min_contrast`.
fn contrast(lighter: Color, darker: Color) -> F64 {
  (lighter.unrounded_luminance() + 0.05) / (darker.unrounded_luminance() + 0.05)
}

// Such a colour is no lighter by any measure, or to a colour-blind eye.
spec fn has_no_brighter_channel(color: Color, than: Color) -> Bool {
  color.red <= than.red and color.green <= than.green and color.blue <= than.blue
}

// Pale yellow, through teal, to navy. Each channel has to fall from one stop to the next.
const stops: [u32] = [0xfffbd6, 0xb9e4c0, 0x56b8b4, 0x2482a6, 0x1c4a86, 0x0d1745]

pub const darkest = 127
pub type Shade = Int where 0 <= it <= darkest

fn blend_stops(shade: Int) -> Color {
  position = F32(shade * (stops.size - 1)) / F32(darkest)
  before = min(shade * (stops.size - 1) / darkest, stops.size - 2)
  Color.from_light(srgb(stops[before]).mix(srgb(stops[before + 1]), position - F32(before)))
}

// The colour of each shade.
pub type Ramp { shades: List<Color> }
  claim @shades.size == darkest + 1 and darkens(@shades)

spec fn darkens(shades: [Color]) -> Bool {
  every at in 1..shades.size { shades[at].luminance() <= shades[at - 1].luminance() }
}

const usual_shades: List<Color> = List.filled_by(darkest + 1, shade => blend_stops(shade))
pub const usual_ramp = Ramp { shades: usual_shades }

pub fn Ramp.color(self, shade: Shade) -> Color { @shades[shade] }

fn distance(a: Color, b: Color) -> Int {
  (Int(a.red) - b.red).abs() + (Int(a.green) - b.green).abs() + (Int(a.blue) - b.blue).abs()
}

// Enough for a share of the light to be as exact as an F32 can make it.
const halvings = 24

// Mixes the two as light, so that the luminance never turns back. Even shares of light would make a
// dim channel jump, so this searches for the share that's the right distance along.
fn blend_ends(low: Color, high: Color, shade: Int) -> Color {
  wanted = (distance(low, high) * shade + darkest / 2) / darkest
  (from, to) = (low.to_light(), high.to_light())
  var too_little: F32 = 0.0, enough: F32 = 1.0
  for _ in 0..halvings {
    share = (too_little + enough) / 2.0
    reached = distance(low, Color.from_light(from.mix(to, share)))
    if reached < wanted { too_little = share } else { enough = share }
  }

  Color.from_light(from.mix(to, enough))
}

fn values_near(value: u8, reach: Int) -> List<u8> {
  List.filled_by(2 * reach + 1, step => value - reach + step).filter_map(near => u8.of(near))
}

// Returns the lightest colour within `reach` of `ideal` in each channel that's no lighter than
// `before`. The lightest leaves the most room for the shades that follow.
fn nudge(ideal: Color, reach: Int, before: Color) -> Color? {
  claim if result is some(color) { color.luminance() <= before.luminance() }

  greens = values_near(ideal.green, reach)
  blues = values_near(ideal.blue, reach)
  var best: Color? = none
  for red in values_near(ideal.red, reach) {
    for green in greens {
      for blue in blues {
        color = Color { red, green, blue }
        if color.luminance() > before.luminance() { continue }
        if best is some(found) and found.luminance() >= color.luminance() { continue }
        best = color
      }
    }
  }

  best
}

// Returns none if the shades can't stay within `reach` of the blend without getting lighter.
fn ramp_within(low: Color, high: Color, reach: Int) -> Ramp? {
  claim if result is some(ramp) { ramp.color(0) == low and ramp.color(darkest) == high }

  var shades: List<Color> = [low]
  for shade in 1..darkest {
    invariant shades.size == shade and shades[0] == low and darkens(shades)

    shades.push(try nudge(blend_ends(low, high, shade), reach, shades[shade - 1]))
  }

  if high.luminance() > shades[darkest - 1].luminance() { return none }
  shades.push(high)
  Ramp { shades }
}

// Where one channel rises as another falls, rounding to bytes can make a shade lighter than the one
// before. Shades are nudged to prevent that, but any further than this would show as stripes.
const max_nudge = 8

// Between ends with less contrast, the shades show as bands, which look like steps in the readings.
pub const min_contrast = 1.1

// Why no ramp can run between two colours.
pub type Misfit = same_color | gets_lighter | too_close

// Returns a ramp that blends from exactly `low` to exactly `high`, and never gets lighter.
pub fn Ramp.between(low: Color, high: Color) -> Ramp {
  claim if succeeds { result.color(0) == low and result.color(darkest) == high }
  claim (fails Misfit.same_color) == (low == high)
  claim (fails Misfit.gets_lighter) == (high.luminance() > low.luminance())
  claim if contrast(low, high) < 1.1 { fails }

  if low == high { fail Misfit.same_color }
  if high.luminance() > low.luminance() { fail Misfit.gets_lighter }
  if contrast(low, high) < min_contrast { fail Misfit.too_close }

  for reach in 0..=max_nudge {
    if ramp_within(low, high, reach) is some(ramp) { return ramp }
  }

  fail Misfit.too_close
}

// The ground under an unused well's hatching. No usual shade is anywhere near grey.
pub const unused_color = Color { red: 0xc8, green: 0xc8, blue: 0xc8 }

proof fn a_ramp_darkens(ramp: Ramp, from: Shade, to: Shade) {
  require from <= to

  claim ramp.color(to).luminance() <= ramp.color(from).luminance()

  if from < to { a_ramp_darkens(ramp, from, to - 1) }
}

proof fn the_usual_ramp_darkens(from: Shade, to: Shade) {
  require from <= to

  claim has_no_brighter_channel(usual_shades[to], usual_shades[from])

  if from < to {
    prove has_no_brighter_channel(usual_shades[to], usual_shades[to - 1])
    the_usual_ramp_darkens(from, to - 1)
  }
}

// `low` and `high` are the readings that get the ramp's lightest and darkest colour.
pub data Scale { low: Percent, high: Percent, ramp: Ramp = usual_ramp } where low < high

pub fn Scale.shade(self, reading: Percent) -> Shade {
  claim if reading <= @low { result == 0 }
  claim if reading >= @high { result == darkest }

  if reading <= @low { return 0 }
  if reading >= @high { return darkest }
  above_low = i128(reading.units) - @low.units
  span = i128(@high.units) - @low.units
  Shade(above_low * (darkest + 1) / span)
}

pub fn Scale.color(self, reading: Percent) -> Color { @ramp.color(@shade(reading)) }

pub proof fn a_higher_reading_is_never_lighter(scale: Scale, lower: Percent, higher: Percent) {
  require lower <= higher

  claim scale.color(higher).luminance() <= scale.color(lower).luminance()

  a_ramp_darkens(scale.ramp, scale.shade(lower), scale.shade(higher))
}

pub proof fn no_usual_channel_rises_with_the_reading(
  scale: Scale,
  lower: Percent,
  higher: Percent,
) {
  require lower <= higher, scale.ramp == usual_ramp

  claim has_no_brighter_channel(scale.color(higher), scale.color(lower))

  the_usual_ramp_darkens(scale.shade(lower), scale.shade(higher))
}
