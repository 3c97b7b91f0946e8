// Readings and residuals, as percentages of the signal that every well would give on a perfect
// plate.

// The verdict and the colours use the same two places that are printed, so neither can contradict a
// number that the user sees.
pub type Percent = Decimal(2)

pub const true_signal: Percent = 100

pub fn to_float(value: Percent) -> F64 { F64(value.units) / 100.0 }

pub fn nearest(value: F64) -> Percent {
  hundredths =
    (value * 100.0).round().to_int() else panic("no plane through a layout is that steep")
  Percent.units(hundredths)
}

expect nearest(95.004) == 95
expect nearest(95.006) == 95.01
expect nearest(-0.126) == -0.13
expect to_float(12.5) == 12.5
