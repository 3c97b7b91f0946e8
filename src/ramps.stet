// The shades of a heat map, from light for a low reading to dark for a high one. The usual ramp is
// in palette.stet, and ramp_search.stet finds one between a user's two colours.
import ./colors { Color }

pub const darkest = 127
pub type Shade = Int where 0 <= it <= darkest

// The colour of each shade.
pub type Ramp { shades: List<Color> }
  claim @shades.size == darkest + 1 and darkens(@shades)

pub spec fn darkens(shades: [Color]) -> Bool {
  every at in 1..shades.size { shades[at].luminance() <= shades[at - 1].luminance() }
}

pub fn Ramp.new(take shades: List<Color>) -> Ramp {
  proved require shades.size == darkest + 1 and darkens(shades)

  Ramp { shades }
}

pub fn Ramp.color(self, shade: Shade) -> Color { @shades[shade] }

pub proof fn a_ramp_darkens(ramp: Ramp, from: Shade, to: Shade) {
  require from <= to

  claim ramp.color(to).luminance() <= ramp.color(from).luminance()

  if from < to { a_ramp_darkens(ramp, from, to - 1) }
}
