import ./colors { Color }
import ./names
import ./palette { usual_ramp }
import ./pictures { Disc, Fill, Panel, Picture, Square, Tile }
import ./ramp_search { ramp_between }
import ./samples { layout_of, leaving_unused }
import ./simulation { Strength }

test "the scale holds all three maps, with the true signal in its middle" {
  expect shared_scale(Maps { raw: [93], fitted: [101], corrected: [104] }, usual_ramp)
    == Scale { low: 93, high: 107, ramp: usual_ramp }
  expect shared_scale(Maps { raw: [99], fitted: [112], corrected: [87] }, usual_ramp)
    == Scale { low: 87, high: 113, ramp: usual_ramp }
  expect shared_scale(Maps { raw: [100], fitted: [100], corrected: [100] }, usual_ramp)
    == Scale { low: 99, high: 101, ramp: usual_ramp }
}

test "each map shows its own readings, and only the corrected one has crosses" {
  experiment = Experiment { layout: layout_of("12", "A1,A4,C1"), drift: 0, edge_loss: 8, seed: 1 }
  svg = draw(experiment, surveys.run(experiment, 2, 5), 1, usual_ramp)
  expect svg.contains(">Plate 1, the worst, has 2 wells beyond the tolerance.<")

  panels = pictures.read(svg).panels
  expect panels.map(panel => panel.heading) == ["Raw", "Fitted plane", "Corrected"]
  expect panels.map(panel => panel.discs.first_where(disc => disc.name == "B2")?.reading)
    == [100, 92, 108]
  expect ["100.00", "92.00", "108.00"].all(shown => svg.contains(">B2 {shown}%<"))

  expect panels.map(panel => panel.crossed.join(",")) == ["", "", "B2,B3"]
  expect svg.count("l26 26m") == 4  // Each of the two crosses is drawn over its white border.
}

test "across the whole picture, no higher reading has a brighter channel" (seed: u64) {
  experiment = Experiment { layout: layout_of("24", "A1,B2,C5"), drift: 12, edge_loss: 6, seed }
  picture = pictures.read(draw(experiment, surveys.run(experiment, 1, 5), 1, usual_ramp))
  discs = picture.panels
    .flat_map(panel => panel.discs)
    .sorted_by(disc => disc.reading else panic("every well is in use"))
  expect discs.size == 3 * 24
  for at in 1..discs.size {
    expect pictures.is_no_lighter(discs[at].fill, discs[at - 1].fill)
  }
}

table Sample | size: Str | controls: Str {
  smallest   | "2x2"     | "A1,A2,B1"
  spread     | "24"      | "A1,B5,D2,C3"
  huddled    | "96"      | "A1:B2"
  tall       | "25x3"    | "B1,M3,X2"
}

// Options to generate, for tests that hold of any picture.
data Drawing {
  sample: Sample,
  unused: List<(u8, u8)>?,  // Being optional, this often leaves every well in use.
  drift: Strength,
  edge_loss: Strength,
  tolerance: Strength,
  seed: u64,
}

fn Drawing.experiment(self) -> Experiment {
  layout = leaving_unused(layout_of(@sample.size, @sample.controls), @unused else [])
  Experiment { layout, drift: @drift, edge_loss: @edge_loss, seed: @seed }
}

fn Drawing.svg(self, ramp: Ramp) -> Text {
  draw(@experiment(), surveys.run(@experiment(), 1, @tolerance), 1, ramp)
}

fn Drawing.picture(self, ramp: Ramp = usual_ramp) -> Picture { pictures.read(@svg(ramp)) }

// The usual ramp, and one between two generated colours if either order of them has one.
fn ramps_to_try(ends: (Color, Color)) -> List<Ramp> {
  (a, b) = ends
  chosen = ramp_between(a, b) catch _ {
    ramp_between(b, a) catch _ { return [usual_ramp] }
  }

  [usual_ramp, chosen]
}

test "the legend's bar darkens as its labels rise" (drawing: Drawing) {
  legend = drawing.picture().legend
  for x in 1..legend.bar.size {
    expect pictures.is_no_lighter(legend.bar[x], legend.bar[x - 1])
  }

  expect legend.bar.first() != legend.bar.last()

  [low, middle, high] = legend.labels else panic("the bar has three labels")
  expect [low.x, 2 * middle.x, high.x] == [0, legend.bar.size, legend.bar.size]
  expect low.reading <= 99 and middle.reading == 100 and high.reading == 200 - low.reading
}

test "every well in use has the colour that the legend gives for its reading" (
  drawing: Drawing,
  ends: (Color, Color),
) {
  picture = drawing.picture(each(ramps_to_try(ends)))
  [low, .., high] = picture.legend.labels else panic("both ends of the bar are labelled")
  for panel in picture.panels {
    expect panel.discs.size == drawing.experiment().layout.plate.well_count()
    for disc in panel.discs {
      reading = disc.reading else continue
      expect low.reading <= reading <= high.reading
      expect disc.fill == picture.legend.color_at(reading)
    }
  }
}

test "the background covers each map, with no gap or overlap" (drawing: Drawing) {
  for panel in drawing.picture().panels {
    expect panel.tiles.all(tile => 0 <= tile.x < panel.width and 0 <= tile.y < panel.height)
    expect Set.of(panel.tiles.map(tile => (tile.x, tile.y))).size == panel.tiles.size
    expect panel.tiles.sum(tile => tile.side * tile.side) == panel.width * panel.height
  }
}

const grey: Fill = [0xc8, 0xc8, 0xc8]

fn well_under(panel: Panel, tile: Tile) -> Disc {
  (x, y) = (tile.x + tile.side / 2, tile.y + tile.side / 2)
  panel.discs.min_by(disc => (disc.x - x).abs() + (disc.y - y).abs()) else panic("a map has wells")
}

test "unused wells and their squares have one look, which nothing else has" (drawing: Drawing) {
  picture = drawing.picture()
  unused = drawing.experiment().layout.unused.map(names.well_name)
  expect not picture.legend.bar.has(grey)
  for panel in picture.panels {
    for disc in panel.discs {
      expect [disc.reading is none, disc.is_dashed, disc.fill == grey] == [unused.has(disc.name); 3]
    }

    for tile in panel.tiles {
      expect (tile.fill == grey) == unused.has(well_under(panel, tile).name)
    }

    expect not panel.crossed.any(name => unused.has(name))
  }
}

test "in any colours, the whole square of each unused well is hatched, and nothing else" (
  drawing: Drawing,
  ends: (Color, Color),
) {
  for panel in drawing.picture(each(ramps_to_try(ends))).panels {
    side = panel.width / drawing.experiment().layout.plate.columns
    unused = panel.discs.filter(disc => disc.reading is none)
    expect panel.hatched
      == unused.map(disc => Square { x: disc.x - side / 2, y: disc.y - side / 2, side })
  }
}

test "the hatching is diagonal, and plain to see at half size, in every map and in the key" (
  ends: (Color, Color),
) {
  layout = layout_of(each("2x2", "96", "384", "3x120"), "A1,A2,B1", "B2")
  experiment = Experiment { layout, drift: 5, edge_loss: 2, seed: 1 }
  svg = draw(experiment, surveys.run(experiment, 1, 5), 1, each(ramps_to_try(ends)))
  pictures.Hatching { ink, is_inked } = pictures.read_hatching(svg)
  expect ink.all(channel => channel <= 0x40)  // That's a contrast of over 6 on the grey.

  // Each row is the one above, moved a pixel to the left, so the lines join up from tile to tile.
  side = is_inked.size
  for y, row in is_inked {
    expect row == List.filled_by(side, x => is_inked[0][(x + y) % side])
  }

  // A line or a gap that's 3 pixels along a row is still over a pixel thick at half size.
  [line, gap] = is_inked[0].chunks_by(pixel => pixel).list() else panic("a tile has one line")
  expect line.size >= 3 and gap.size >= 3

  // Three maps and the key have a square each, with room for several lines.
  picture = pictures.read(svg)
  squares =
    picture.panels.flat_map(panel => panel.hatched) + picture.key.flat_map(entry => entry.hatched)
  expect svg.count("url(#hatch)") == 4
  expect squares.size == 4 and squares.all(square => square.side >= 2 * side)
}

test "the scale reaches just as far as the wells in use" (drawing: Drawing) {
  picture = drawing.picture()
  shown = picture.panels.flat_map(panel => panel.discs.filter_map(disc => disc.reading))
  furthest = shown.map(reading => (reading - 100).abs()).max() else panic("controls are in use")
  expect picture.legend.labels.last()?.reading == 100 + max(furthest, 1)
}

// The reading at a point is a mean of those in use, each of which counts for less with distance,
// and for nothing from one pitch away. Points beyond the outermost wells are moved in to them.
fn model_blend(panel: Panel, x: Int, y: Int) -> F64 {
  [first, second, .., last] = panel.discs else panic("a layout needs at least four wells")
  pitch = second.x - first.x
  (inside_x, inside_y) = (x.clamp(first.x, last.x), y.clamp(first.y, last.y))
  var total = 0, weight = 0
  for disc in panel.discs {
    reading = disc.reading else continue
    across = max(pitch - (inside_x - disc.x).abs(), 0)
    down = max(pitch - (inside_y - disc.y).abs(), 0)
    total += across * down * reading.units
    weight += across * down
  }

  F64(total) / F64(weight)
}

test "the background has the legend's colour for the reading between the wells" (
  drawing: Drawing,
  ends: (Color, Color),
) {
  picture = drawing.picture(each(ramps_to_try(ends)))
  for panel in picture.panels {
    for tile in panel.tiles {
      if well_under(panel, tile).reading is none { continue }

      // A blend may be rounded either way, to a whole number of hundredths.
      hundredths = model_blend(panel, tile.x + tile.side / 2, tile.y + tile.side / 2)
      expect [hundredths.floor(), hundredths.ceil()].any(rounded => {
        units = rounded.to_int() else panic("a blend is finite")
        tile.fill == picture.legend.color_at(Percent.units(units))
      })
    }
  }
}

test "another ramp replaces each shade with its own, and changes nothing else" (
  drawing: Drawing,
  ends: (Color, Color),
) {
  [_, ramp] = ramps_to_try(ends) else return
  replacements = Map.of_pairs(List.filled_by(128, shade => {
    ("{usual_ramp.color(shade)}'", "{ramp.color(shade)}'")
  }))

  recoloured = drawing.svg(usual_ramp).split_text("fill='").map(part => {
    start = part.first_bytes(8)
    if replacements.get(start) is some(fill) { fill + part[8..] } else { copy part }
  })

  expect drawing.svg(ramp) == recoloured.join("fill='")
}

test "the plate that's asked for is drawn, with its own misses" (drawing: Drawing) {
  experiment = drawing.experiment()
  number = each(1..=3)
  svg = draw(experiment, surveys.run(experiment, 3, drawing.tolerance), number, usual_ramp)
  [raw, fitted, corrected] = pictures.read(svg).panels else panic("there are three maps")
  expect Maps { raw: raw.readings(), fitted: fitted.readings(), corrected: corrected.readings() }
    == experiment.simulate(number)

  beyond = corrected.discs.filter(disc => {
    disc.reading is some(reading) and (reading - 100).abs() > drawing.tolerance
  })

  expect corrected.crossed == beyond.map(disc => disc.name)
  expect raw.crossed.is_empty() and fitted.crossed.is_empty()
  expect svg.contains(" has {beyond.size} well")

  controls = experiment.layout.controls.map(well => names.well_name(well))
  for panel in [raw, fitted, corrected] { expect panel.boxed == controls }
}

test "the maps and the legend are all in view, and none hides another" (drawing: Drawing) {
  picture = drawing.picture()
  var used_width = 0
  for panel in picture.panels {
    expect panel.left > used_width
      and 0 < panel.top
      and panel.top + panel.height < picture.legend.top
    used_width = panel.left + panel.width
  }

  expect used_width < picture.width
  expect picture.legend.top + 36 < picture.height  // Its labels are this far down.
}

table Heading | tolerance: Strength | color: Str | verdict: Str {
  pass        | 8                   | "#1a7f37"  | "PASS: every residual on 2 plates stayed within ±8.00%"
  failure     | 5                   | "#b3141a"  | "FAIL: 2 of 2 plates had a residual beyond ±5.00%"
}

test "the picture states its verdict, its conditions and what its marks mean" {
  heading = each(Heading.all)
  experiment = Experiment { layout: layout_of("12", "A1,A4,C1"), drift: 0, edge_loss: 8, seed: 7 }
  svg = draw(experiment, surveys.run(experiment, 2, heading.tolerance), 1, usual_ramp)
  expect svg.contains("<title>{heading.verdict}<")
  expect svg.contains("fill='{heading.color}'>{heading.verdict}<")
  expect svg.contains(">3x4 plate, 3 controls, drift up to ±0.00%, edge loss 8.00%, seed 7<")

  [control, miss] = pictures.read(svg).key else panic("the key has two entries")
  expect control.sample.contains("stroke='#111'") and control.label == "control"
  expect miss.sample.contains("stroke='#d7191c'")
    and miss.label == "residual beyond ±{heading.tolerance}%"
}

test "the key explains unused wells, when there are some" {
  whole = Experiment { layout: layout_of("12", "A1,A4,C1"), drift: 0, edge_loss: 8, seed: 7 }
  expect not draw(whole, surveys.run(whole, 1, 5), 1, usual_ramp).contains("unused")

  experiment = Experiment { ..whole, layout: layout_of("12", "A1,A4,C1", "B2") }
  svg = draw(experiment, surveys.run(experiment, 1, 5), 1, usual_ramp)
  expect svg.contains(">3x4 plate, 3 controls, 1 unused, drift")
  expect svg.contains(">Plate 1, the worst, has 1 well beyond the tolerance.<")
  expect svg.count("<title>B2 unused<") == 3

  key = pictures.read(svg).key
  expect key.map(entry => (entry.x, entry.y)) == [(426, 0), (536, 0), (646, 0)]
  expect key.map(entry => entry.label) == ["control", "unused", "residual beyond ±5.00%"]

  unused = key[1]
  expect unused.sample.count("fill='#c8c8c8'") == 2 and unused.sample.contains("stroke-dasharray")
  expect unused.sample.contains("<rect width='20' height='20' ")
  expect unused.hatched == [Square { x: 0, y: 0, side: 20 }]
}
