// The background of a heat map, which blends each well's reading into its neighbours'.
//
// It's the readings that are blended and not their colours, so every point has the scale's own
// colour for its value. SVG's gradients can't do that, so the background is made of small tiles.
import markup
import shading { mix }
import ./palette { Scale }
import ./percent { Percent }
import ./plates { Plate, Side, Well }

// A place along a row or a column: a `share` of the way from one well's centre to the next's.
data Between { before: Size, after: Size, share: F32 }

// Returns the place of each tile's centre. Beyond the outermost wells there's nothing to blend
// with, so those tiles take the nearest well's reading.
fn tile_places(well_count: Side, tiles_per_well: Side) -> List<Between> {
  List.filled_by(well_count * tiles_per_well, tile => {
    half_tiles = max(2 * tile + 1 - tiles_per_well, 0)  // from the first well's centre
    before = half_tiles / (2 * tiles_per_well)
    share = F32(half_tiles % (2 * tiles_per_well)) / F32(2 * tiles_per_well)
    Between { before, after: min(before + 1, well_count - 1), share }
  })
}

fn along_row(plate: Plate, readings: [Percent], row: Size, across: Between) -> F32 {
  left = readings[plate.index_of(Well { row, column: across.before })]
  right = readings[plate.index_of(Well { row, column: across.after })]
  mix(F32(percent.to_float(left)), F32(percent.to_float(right)), across.share)
}

fn reading_at(plate: Plate, readings: [Percent], down: Between, across: Between) -> Percent {
  above = along_row(plate, readings, down.before, across)
  below = along_row(plate, readings, down.after, across)
  percent.nearest(mix(above, below, down.share))
}

// Returns a path for each shade that's used, in units of one tile.
pub fn draw(plate: Plate, readings: [Percent], scale: Scale, tiles_per_well: Side) -> List<Html> {
  columns = tile_places(plate.columns, tiles_per_well)
  var outlines = List.filled_by(palette.darkest + 1, _ => Text())
  for y, down in tile_places(plate.rows, tiles_per_well) {
    shades = columns.map(across => scale.shade(reading_at(plate, readings, down, across)))
    var x = 0
    for run in shades.chunks_by(shade => shade) {
      outlines[run[0]].add("M{x} {y}h{run.size}v1h-{run.size}z")
      x += run.size
    }
  }

  var paths = List<Html>()
  for shade, outline in outlines {
    fill = "{palette.shade_color(shade)}"
    if not outline.is_empty() { paths.push("<path fill='{fill}' d='{outline}'/>\n") }
  }

  paths
}
