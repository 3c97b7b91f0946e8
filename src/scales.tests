import ./colors { model_luminance }
import ./palette { usual_ramp }

const scale = Scale { low: 90, high: 110, ramp: usual_ramp }

expect "{scale.color(90)}" == "#fffbd6"
expect "{scale.color(110)}" == "#0d1745"
expect scale.shade(100) == 64

test "a scale uses every shade" {
  shades = Set.of(List.filled_by(2001, step => scale.shade(Percent.units(9000 + step))))
  expect shades.size == darkest + 1
}

data Span { low: Percent, high: Percent } where low < high

test "a higher reading is never lighter" (span: Span, a: Percent, b: Percent) {
  any_scale = Scale { low: span.low, high: span.high, ramp: usual_ramp }
  expect model_luminance(any_scale.color(max(a, b))) <= model_luminance(any_scale.color(min(a, b)))
}
