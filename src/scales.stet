// Which shade of a ramp each reading gets.
import ./colors { Color }
import ./percent { Percent }
import ./ramps { Ramp, Shade, darkest }

// `low` and `high` are the readings that get the ramp's lightest and darkest colour.
pub data Scale { low: Percent, high: Percent, ramp: Ramp } where low < high

pub fn Scale.shade(self, reading: Percent) -> Shade {
  claim if reading <= @low { result == 0 }
  claim if reading >= @high { result == darkest }

  if reading <= @low { return 0 }
  if reading >= @high { return darkest }
  above_low = i128(reading.units) - @low.units
  span = i128(@high.units) - @low.units
  Shade(above_low * (darkest + 1) / span)
}

pub fn Scale.color(self, reading: Percent) -> Color { @ramp.color(@shade(reading)) }

pub proof fn a_higher_reading_is_never_lighter(scale: Scale, lower: Percent, higher: Percent) {
  require lower <= higher

  claim scale.color(higher).luminance() <= scale.color(lower).luminance()

  ramps.a_ramp_darkens(scale.ramp, scale.shade(lower), scale.shade(higher))
}
