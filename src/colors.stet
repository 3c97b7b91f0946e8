// A colour, and how light it is as WCAG defines that.
import colors { srgb_to_linear }
import shading { Rgb, srgb }

// sRGB bytes, exactly as they're written in the picture.
pub data Color { red: u8, green: u8, blue: u8 }

pub Color is Shown {
  fn text(self) -> Text { "#{@red.hex(2)}{@green.hex(2)}{@blue.hex(2)}" }
}

pub fn Color.to_light(self) -> Rgb { srgb(u32(Int(@red) * 0x10000 + Int(@green) * 0x100 + @blue)) }

pub fn Color.from_light(light: Rgb) -> Color {
  [red, green, blue, _] = light.opaque().to_packed().le_bytes()
  Color { red, green, blue }
}

// The light that each value of a channel gives. These are whole numbers, so that comparing two
// luminances is exact.
const full_light = 1_000_000_000_000

fn light_of(value: Int) -> F64 { srgb_to_linear(F64(value) / 255.0) }

const channel_light: List<Int> = List.filled_by(256, value => {
  light = light_of(value) * F64(full_light)
  light.round().to_int() else panic("a channel's light is finite")
})

// How light a colour is: its relative luminance, with WCAG's weights.
pub fn Color.luminance(self) -> Int {
  2126 * channel_light[@red] + 7152 * channel_light[@green] + 722 * channel_light[@blue]
}

fn Color.unrounded_luminance(self) -> F64 {
  0.2126 * light_of(@red) + 0.7152 * light_of(@green) + 0.0722 * light_of(@blue)
}

// WCAG's contrast ratio. This can't use `luminance`, whose rounding would put 97 pairs on the wrong
// side of `ramp_search.min_contrast`.
pub fn contrast(lighter: Color, darker: Color) -> F64 {
  (lighter.unrounded_luminance() + 0.05) / (darker.unrounded_luminance() + 0.05)
}
