// The program's own colours: the usual ramp, and the grey of an unused well.
import shading { srgb }
import ./colors { Color }
import ./percent { Percent }
import ./ramps { Ramp, Shade, darkest }
import ./scales { Scale }

// Pale yellow, through teal, to navy. Each channel has to fall from one stop to the next.
const stops: [u32] = [0xfffbd6, 0xb9e4c0, 0x56b8b4, 0x2482a6, 0x1c4a86, 0x0d1745]

fn blend_stops(shade: Int) -> Color {
  position = F32(shade * (stops.size - 1)) / F32(darkest)
  before = min(shade * (stops.size - 1) / darkest, stops.size - 2)
  Color.from_light(srgb(stops[before]).mix(srgb(stops[before + 1]), position - F32(before)))
}

const usual_shades: List<Color> = List.filled_by(darkest + 1, shade => blend_stops(shade))
pub const usual_ramp = Ramp(usual_shades)

// The ground under an unused well's hatching. No usual shade is anywhere near grey.
pub const unused_color = Color { red: 0xc8, green: 0xc8, blue: 0xc8 }

// Such a colour is no lighter by any measure, or to a colour-blind eye.
spec fn has_no_brighter_channel(color: Color, than: Color) -> Bool {
  color.red <= than.red and color.green <= than.green and color.blue <= than.blue
}

pub proof fn no_usual_channel_rises_with_the_reading(
  scale: Scale,
  lower: Percent,
  higher: Percent,
) {
  require lower <= higher, scale.ramp == usual_ramp

  claim has_no_brighter_channel(scale.color(higher), scale.color(lower))

  the_usual_ramp_darkens(scale.shade(lower), scale.shade(higher))
}

proof fn the_usual_ramp_darkens(from: Shade, to: Shade) {
  require from <= to

  claim has_no_brighter_channel(usual_shades[to], usual_shades[from])

  if from < to {
    prove has_no_brighter_channel(usual_shades[to], usual_shades[to - 1])
    the_usual_ramp_darkens(from, to - 1)
  }
}
