// The least-squares plane through a plate's control readings. `fit` finds it in floats, and
// `exact_residuals` in whole numbers. `Experiment.simulate` says which a plate gets, and why.
import math
import ./exact { Equations }
import ./layouts { Layout }
import ./percent { Percent }
import ./plates { Well }

pub data Plane { at_first_well: F64, per_row: F64, per_column: F64 }

pub fn Plane.at(self, well: Well) -> F64 {
  @at_first_well + @per_row * F64(well.row) + @per_column * F64(well.column)
}

// Returns the mean of the values, and how far each is from it.
fn centered(values: [F64]) -> (F64, List<F64>) {
  mean = math.exact_sum(values) / F64(values.size)
  (mean, values.map(value => value - mean))
}

// The slope of the best line through the origin.
fn slope(xs: [F64], ys: [F64]) -> F64 { math.dot(xs, ys) / math.dot(xs, xs) }

// Returns what's left of each y once `rate` times its x is taken away.
fn without(ys: [F64], xs: [F64], rate: F64) -> List<F64> {
  List.filled_by(ys.size, at => ys[at] - rate * xs[at])
}

// `readings` has one for each well, in the order of their indexes. Only the controls' are used.
pub fn fit(layout: Layout, readings: [F64]) -> Plane {
  require readings.size == layout.plate.well_count()

  controls = layout.controls
  (mean_row, rows) = centered(controls.map(well => F64(well.row)))
  (mean_column, columns) = centered(controls.map(well => F64(well.column)))
  (mean, values) = centered(controls.map(well => readings[layout.plate.index_of(well)]))

  // This fits the rows first, and then the columns to what's left (Gram-Schmidt). The normal
  // equations would lose twice as many digits when the controls are nearly in one line. Neither
  // divisor is 0, since a Layout's controls never are quite in one.
  columns_per_row = slope(rows, columns)
  values_per_row = slope(rows, values)
  per_column = slope(without(columns, rows, columns_per_row), without(values, rows, values_per_row))
  per_row = values_per_row - per_column * columns_per_row

  Plane { at_first_well: mean - per_row * mean_row - per_column * mean_column, per_row, per_column }
}

// Returns how far each reading is above that plane, to the nearest hundredth with halves away from
// zero. The readings are rounded to hundredths first, and nothing else is rounded on the way.
pub fn exact_residuals(layout: Layout, readings: [F64]) -> List<Percent> {
  require readings.size == layout.plate.well_count()

  controls = layout.controls
  values = controls.map(well => hundredths(readings[layout.plate.index_of(well)]))
  solution = Equations(controls).solve(controls, values)
  wells = layout.plate.wells()
  List.filled_by(
    wells.size,
    at => Percent.units(solution.residual(wells[at], hundredths(readings[at]))),
  )
}

fn hundredths(reading: F64) -> Int { percent.nearest(reading).units }

// Neither fit can flatter a layout by looking at the wells that it's meant to predict.
pub proof fn only_the_controls_are_fitted(layout: Layout, some_readings: [F64], others: [F64]) {
  require some_readings.size == layout.plate.well_count(), others.size == some_readings.size
  require every well in layout.controls {
    identical(some_readings[layout.plate.index_of(well)], others[layout.plate.index_of(well)])
  }

  claim identical(fit(layout, some_readings), fit(layout, others))
  claim if exact_residuals(layout, some_readings) returns these {
    if exact_residuals(layout, others) returns those {
      every at in 0..others.size {
        if identical(some_readings[at], others[at]) { these[at] == those[at] }
      }
    }
  }
}
