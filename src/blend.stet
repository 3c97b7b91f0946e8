// The background of a heat map, which blends each well's reading into its neighbours'.
//
// It's the readings that are blended and not their colours, so every point has the scale's own
// colour for its value. SVG's gradients can't do that, so the background is made of small tiles.
import markup
import shading { mix }
import ./colors { Color }
import ./palette
import ./percent { Percent }
import ./plates { Plate, Side, Well }
import ./ramps
import ./scales { Scale }

// A place along a row or a column: a `share` of the way from one well's centre to the next's.
// `own` is the one of those whose square it's in.
data Between { before: Size, after: Size, share: F32, own: Size }

// Returns the place of each tile's centre. Beyond the outermost wells there's nothing to blend
// with, so those tiles take the nearest well's reading.
fn tile_places(well_count: Side, tiles_per_well: Side) -> List<Between> {
  List.filled_by(well_count * tiles_per_well, tile => {
    half_tiles = max(2 * tile + 1 - tiles_per_well, 0)  // from the first well's centre
    before = half_tiles / (2 * tiles_per_well)
    share = F32(half_tiles % (2 * tiles_per_well)) / F32(2 * tiles_per_well)
    Between { before, after: min(before + 1, well_count - 1), share, own: tile / tiles_per_well }
  })
}

// A part of a blend. A well with no reading has no weight, so its neighbours make up its share.
data Weighted { total: F32, weight: F32 }

fn weigh(reading: Percent?) -> Weighted {
  value = reading else return Weighted { total: 0.0, weight: 0.0 }
  Weighted { total: F32(percent.to_float(value)), weight: 1.0 }
}

fn Weighted.toward(self, other: Weighted, share: F32) -> Weighted {
  Weighted { total: mix(@total, other.total, share), weight: mix(@weight, other.weight, share) }
}

fn along_row(plate: Plate, readings: [Percent?], row: Size, across: Between) -> Weighted {
  left = readings[plate.index_of(Well { row, column: across.before })]
  right = readings[plate.index_of(Well { row, column: across.after })]
  weigh(left).toward(weigh(right), across.share)
}

// Returns none in the square of a well that has no reading. In any other square the well's own
// weight is at least a quarter, so the divisor isn't 0.
fn reading_at(plate: Plate, readings: [Percent?], down: Between, across: Between) -> Percent? {
  if readings[plate.index_of(Well { row: down.own, column: across.own })] is none { return none }
  above = along_row(plate, readings, down.before, across)
  below = along_row(plate, readings, down.after, across)
  blended = above.toward(below, down.share)
  percent.nearest(blended.total / blended.weight)
}

fn tile_path(color: Color, outline: Str) -> Html { "<path fill='{color.text()}' d='{outline}'/>\n" }

// Returns a path for each colour that's used, in units of one tile.
pub fn draw(plate: Plate, readings: [Percent?], scale: Scale, tiles_per_well: Side) -> List<Html> {
  columns = tile_places(plate.columns, tiles_per_well)
  var outlines = List.filled_by(ramps.darkest + 1, _ => Text()), unused = ""
  for y, down in tile_places(plate.rows, tiles_per_well) {
    shades = columns.map(across => {
      reading_at(plate, readings, down, across).map(reading => scale.shade(reading))
    })

    var x = 0
    for run in shades.chunks_by(shade => shade) {
      edit outline = if run[0] is some(shade) { outlines[shade] } else { unused }
      outline.add("M{x} {y}h{run.size}v1h-{run.size}z")
      x += run.size
    }
  }

  var paths = List<Html>()
  for shade, outline in outlines {
    if not outline.is_empty() { paths.push(tile_path(scale.ramp.color(shade), outline)) }
  }

  if not unused.is_empty() { paths.push(tile_path(palette.unused_color, unused)) }
  paths
}
