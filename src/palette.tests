import ./colors { model_luminance, spread }

test "each shade is darker than the one before" {
  for shade in 1..=darkest {
    expect model_luminance(usual_ramp.color(shade)) < model_luminance(usual_ramp.color(shade - 1))
  }
}

test "an unused well is grey, and no usual shade is close to grey" {
  expect spread(unused_color) == 0
  expect usual_shades.all(color => spread(color) >= 30)
}
