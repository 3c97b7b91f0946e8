// The heat maps' colours, which run from light for a low reading to dark for a high one.
import shading { srgb }
import ./percent { Percent }

// sRGB bytes, exactly as they're written in the picture.
pub data Color { red: u8, green: u8, blue: u8 }

pub Color is Shown {
  fn text(self) -> Text { "#{@red.hex(2)}{@green.hex(2)}{@blue.hex(2)}" }
}

// No channel is brighter, so the colour is no lighter by any measure, or to a colour-blind eye.
spec fn is_no_lighter(color: Color, than: Color) -> Bool {
  color.red <= than.red and color.green <= than.green and color.blue <= than.blue
}

// Pale yellow, through teal, to navy. Each channel has to fall from one stop to the next.
const stops: [u32] = [0xfffbd6, 0xb9e4c0, 0x56b8b4, 0x2482a6, 0x1c4a86, 0x0d1745]

pub const darkest = 127
pub type Shade = Int where 0 <= it <= darkest

fn blend_stops(shade: Int) -> Color {
  position = F32(shade * (stops.size - 1)) / F32(darkest)
  before = min(shade * (stops.size - 1) / darkest, stops.size - 2)
  blend = srgb(stops[before]).mix(srgb(stops[before + 1]), position - F32(before))
  [red, green, blue, _] = blend.opaque().to_packed().le_bytes()
  Color { red, green, blue }
}

// The colour of each shade.
pub type Ramp { colors: List<Color> }

pub const usual_ramp = Ramp { colors: List.filled_by(darkest + 1, shade => blend_stops(shade)) }

pub fn Ramp.color(self, shade: Shade) -> Color { @colors[shade] }

// No usual shade is anywhere near grey, so an unused well can't be mistaken for a reading.
pub const unused_color = Color { red: 0xc8, green: 0xc8, blue: 0xc8 }

proof fn the_usual_ramp_darkens(from: Shade, to: Shade) {
  require from <= to

  claim is_no_lighter(usual_ramp.colors[to], usual_ramp.colors[from])

  if from < to {
    prove is_no_lighter(usual_ramp.colors[to], usual_ramp.colors[to - 1])
    the_usual_ramp_darkens(from, to - 1)
  }
}

// `low` and `high` are the readings that get the ramp's lightest and darkest colour.
pub data Scale { low: Percent, high: Percent, ramp: Ramp = usual_ramp } where low < high

pub fn Scale.shade(self, reading: Percent) -> Shade {
  claim if reading <= @low { result == 0 }
  claim if reading >= @high { result == darkest }

  if reading <= @low { return 0 }
  if reading >= @high { return darkest }
  above_low = i128(reading.units) - @low.units
  span = i128(@high.units) - @low.units
  Shade(above_low * (darkest + 1) / span)
}

pub fn Scale.color(self, reading: Percent) -> Color { @ramp.color(@shade(reading)) }

pub proof fn a_higher_reading_is_never_lighter(scale: Scale, lower: Percent, higher: Percent) {
  require lower <= higher, scale.ramp == usual_ramp

  claim is_no_lighter(scale.color(higher), scale.color(lower))

  the_usual_ramp_darkens(scale.shade(lower), scale.shade(higher))
}
