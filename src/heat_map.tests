import ./palette { usual_ramp }
import ./samples { layout_of }

const scale = Scale { low: 90, high: 110, ramp: usual_ramp }

fn six_wells(missed: [Well]) -> Text {
  draw(layout_of("6", "A1,A3,B2"), [90, 100, 100, 100, 100, 110], scale, missed).xml()
}

test "each well is drawn in its place, in its reading's colour" {
  svg = six_wells([])
  expect svg.count("<circle") == 6
  expect svg.contains("cx='64' cy='64' r='48' fill='#fffbd6'><title>A1 90.00%<")
  expect svg.contains("cx='320' cy='192' r='48' fill='#0d1745'><title>B3 110.00%<")
}

test "a well with no reading is a dashed grey ring, which says that it's unused" {
  svg = draw(layout_of("6", "A1,A3,B2"), [90, none, 100, 100, 100, 110], scale, []).xml()
  expect svg.count("<circle") == 6 and svg.count("stroke-dasharray") == 1
  expect svg.contains("cx='192' cy='64' r='48' fill='#c8c8c8'")
  expect svg.contains("stroke-dasharray='2 2'><title>A2 unused<")
}

test "rows and columns are labelled" {
  svg = six_wells([])
  expect svg.contains("y='196' text-anchor='end'>B<")
  expect svg.contains("x='320' y='-6' text-anchor='middle'>3<")
}

test "a large plate has two-letter rows, and a label on every fifth column" {
  text = Html.join(labels(Plate { rows: 28, columns: 101 })).text()
  expect text.contains("y='444' text-anchor='end'>AB<")
  expect text.count("text-anchor='middle'") == 21
  for column in 1..=101 by 5 {
    expect text.contains("x='{16 * column - 8}' y='-6' text-anchor='middle'>{column}<")
  }
}

test "controls are boxed, and misses are crossed" {
  svg = six_wells([Well { row: 1, column: 0 }])
  expect svg.contains("d='M2 2h124v124h-124zM258 2h124v124h-124zM130 130h124v124h-124z'")
  expect svg.contains("d='M46 174l36 36m0 -36l-36 36'")
}

test "a dense plate is drawn larger, so that its wells stay visible" {
  expect width(Plate { rows: 8, columns: 12 }) == 384
  expect width(Plate { rows: 32, columns: 48 }) == 48 * 16
}
