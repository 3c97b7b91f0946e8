// A colour scheme as --colours gives it: the scale's two ends, as in fff5eb,7f2704.
import ./colors { Color }
import ./ramp_search { Misfit, min_contrast, ramp_between }
import ./ramps { Ramp }

pub type Unusable { pub readonly reason: Text }

fn read_color(text: Str) -> Color? {
  digits = text.trim().trim_prefix("#")
  if digits.size != 6 { return none }
  [_, red, green, blue] = u32(try digits.parse_digits(16)).be_bytes()
  Color { red, green, blue }
}

fn read_end(part: Str) -> Color {
  read_color(part)
    else fail Unusable { reason: "'{part.trim()}' isn't six hex digits, such as 7f2704" }
}

fn explain(misfit: Misfit, low: Color, high: Color) -> Text {
  match misfit {
    :same_color => "both colours are {low}, and they have to differ"
    :gets_lighter => "{high} is lighter than {low}, and a higher reading is never lighter, so put the lighter colour first"

    // More contrast is the cure for both.
    :too_close | :too_striped => "{low} and {high} are too close in lightness to blend smoothly, so choose two whose contrast ratio is at least {min_contrast}"
  }
}

pub fn read(text: Str) -> Ramp {
  [first, second] = text.split(',').list()
    else fail Unusable { reason: "there have to be exactly two colours, as in fff5eb,7f2704" }

  (low, high) = (read_end(first), read_end(second))
  ramp_between(low, high) catch e { fail Unusable { reason: explain(e, low, high) } }
}
