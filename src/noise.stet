// The figure in the warning about noise. It can be exactly halfway between two tenths, so it's
// worked out in whole numbers.
import ./exact { Equations }
import ./layouts { Layout }
import ./plates { Well }

// How many times a fit magnifies noise in the controls' readings.
pub type Gain = Decimal(1)

// The plane's value at a well is a weighted sum of the controls' readings. This returns the square
// root of the sum of the squared weights, at the well in use where it's largest, with halves up.
pub fn gain(layout: Layout) -> Gain {
  equations = Equations(layout.controls)

  // The gain is convex, so it's never largest between two other wells in use. Skipping those
  // usually leaves just four corners.
  corners = layout.plate.wells().filter(well => is_corner(layout, well))
  corners.map(well => gain_at(equations, well)).max()
    else panic("the first well in use is a corner")
}

// A corner is in use, and isn't between two neighbours in use, in its row or in its column.
fn is_corner(layout: Layout, well: Well) -> Bool {
  layout.is_in_use(well)
    and not is_flanked(layout, well, down: 0, across: 1)
    and not is_flanked(layout, well, down: 1, across: 0)
}

// Whether the wells that are this far before and after a well are both on the plate, and in use.
fn is_flanked(layout: Layout, well: Well, down: Size, across: Size) -> Bool {
  Well { row, column } = well
  down <= row < layout.plate.rows - down
    and across <= column < layout.plate.columns - across
    and layout.is_in_use(Well { row: row - down, column: column - across })
    and layout.is_in_use(Well { row: row + down, column: column + across })
}

fn gain_at(equations: Equations, well: Well) -> Gain {
  // This plane's value at each control is that control's weight, and its value at the well itself
  // is the sum of their squares.
  weights = equations.solve([well], [1])
  squared = weights.dividend_at(well).mul_int(20 * 20).div_rounded(weights.divisor, :down)
    else panic("controls aren't in one line")
  twentieths = squared.magnitude.sqrt().to_integer().to_int()
    else panic("no plane through a layout is that steep")
  Gain.units((twentieths + 1) / 2)
}
