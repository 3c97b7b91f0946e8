// Solves the least-squares equations in whole numbers, for planes.stet and noise.stet.
//
// The determinants grow as the fifth power of the number of wells, which is too fast for an i128.
import big { Integer }
import ./plates { Well }

// The total of some values at wells, and their totals when each is multiplied by its row or column.
data Moments { total: Integer, by_row: Integer, by_column: Integer }

fn moments(wells: [Well], values: [Int]) -> Moments {
  var total: i128 = 0, by_row: i128 = 0, by_column: i128 = 0
  for at, well in wells {
    total += values[at]
    by_row += i128(values[at]) * well.row
    by_column += i128(values[at]) * well.column
  }

  Moments {
    total: Integer.from_i128(total),
    by_row: Integer.from_i128(by_row),
    by_column: Integer.from_i128(by_column),
  }
}

fn determinant(a: Moments, b: Moments, c: Moments) -> Integer {
  first = a.total.mul(b.by_row.mul(c.by_column).sub(c.by_row.mul(b.by_column)))
  second = b.total.mul(c.by_row.mul(a.by_column).sub(a.by_row.mul(c.by_column)))
  third = c.total.mul(a.by_row.mul(b.by_column).sub(b.by_row.mul(a.by_column)))
  first.add(second).add(third)
}

// The left side of the normal equations, which depends only on where the controls are.
pub type Equations { ones: Moments, rows: Moments, columns: Moments }

pub fn Equations.new(controls: [Well]) -> Equations {
  Equations {
    ones: moments(controls, controls.map(_ => 1)),
    rows: moments(controls, controls.map(well => Int(well.row))),
    columns: moments(controls, controls.map(well => Int(well.column))),
  }
}

// Returns the plane for these values at these wells, and 0 at any other control, by Cramer's rule.
pub fn Equations.solve(self, wells: [Well], values: [Int]) -> Solution {
  readings = moments(wells, values)
  Solution {
    at_first_well: determinant(readings, @rows, @columns),
    per_row: determinant(@ones, readings, @columns),
    per_column: determinant(@ones, @rows, readings),
    divisor: determinant(@ones, @rows, @columns),
  }
}

// A plane in fractions. Each of the first three is to be divided by `divisor`.
pub type Solution {
  at_first_well: Integer,
  per_row: Integer,
  per_column: Integer,
  pub readonly divisor: Integer,
}

pub fn Solution.dividend_at(self, well: Well) -> Integer {
  @at_first_well.add(@per_row.mul_int(well.row)).add(@per_column.mul_int(well.column))
}

// Returns how far a well's reading is above the plane, to the nearest whole number. A half is
// rounded away from zero.
pub fn Solution.residual(self, well: Well, reading: Int) -> Int {
  dividend = @divisor.mul_int(reading).sub(@dividend_at(well))
  rounded = dividend.div_rounded(@divisor, :half_up) else panic("controls aren't in one line")
  rounded.to_int() else panic("no plane through a layout is that steep")
}
