// Draws one plate's readings in SVG, with the top left corner of its wells at the origin.
import markup
import ./blend
import ./layouts { Layout }
import ./names
import ./palette
import ./percent { Percent }
import ./plates { Plate, Well }
import ./scales { Scale }

// Lengths are in pixels. A plate that has too many wells to fit is drawn larger.
const usual_length = 384
const min_pitch = 16
const tile_size = 4

// The distance between the centres of neighbouring wells, which is a whole number of tiles.
fn pitch_of(plate: Plate) -> Int {
  max(usual_length / max(plate.rows, plate.columns), min_pitch) / tile_size * tile_size
}

pub fn width(plate: Plate) -> Int { plate.columns * pitch_of(plate) }
pub fn height(plate: Plate) -> Int { plate.rows * pitch_of(plate) }

fn center(row_or_column: Int, pitch: Int) -> Int { row_or_column * pitch + pitch / 2 }

fn labels(plate: Plate) -> List<Html> {
  pitch = pitch_of(plate)
  var labels = List<Html>()
  for row in 0..plate.rows {
    y = center(row, pitch) + 4
    labels.push("<text x='-6' y='{y}' text-anchor='end'>{names.row_name(row)}</text>\n")
  }

  // Three digits are wider than a well.
  step = if plate.columns < 100 { 1 } else { 5 }
  for column in 0..plate.columns by step {
    x = center(column, pitch)
    labels.push("<text x='{x}' y='-6' text-anchor='middle'>{column + 1}</text>\n")
  }

  labels
}

// The ring is filled so that it can be pointed at.
fn unused_ring(x: Int, y: Int, pitch: Int, title: Str) -> Html {
  """
    <circle cx='{x}' cy='{y}' r='{pitch * 3 / 8}' fill='{palette.unused_color.text()}' stroke='#555'
      stroke-opacity='1' stroke-dasharray='2 2'><title>{title}</title></circle>

    """
}

// A picture that has unused wells needs this once. Its lines are the same on every plate: over a
// pixel thick at half size, and close enough for the smallest square to have several.
pub const hatch_pattern: Html = """
  <defs><pattern id='hatch' width='8' height='8' patternUnits='userSpaceOnUse'><g fill='#222'>
  <polygon points='0,0 3,0 0,3'/><polygon points='8,0 8,3 3,8 0,8'/></g></pattern></defs>

  """

// A reading can have any colour, so it's these lines that set an unused well apart. They're a fill,
// which stops at the side of its square, and they go over the ring.
fn hatch(wells: [Well], pitch: Int) -> Html {
  if wells.is_empty() { return "" }
  squares = wells
    .map(well => "M{well.column * pitch} {well.row * pitch}h{pitch}v{pitch}h-{pitch}z")
    .join("")
  "<path fill='url(#hatch)' shape-rendering='crispEdges' pointer-events='none' d='{squares}'/>"
}

// An unused well with its square of background, for the key.
pub fn unused_sample(pitch: Int) -> Html {
  ring = unused_ring(center(0, pitch), center(0, pitch), pitch, "no reading")
  lines = hatch([Well { row: 0, column: 0 }], pitch)
  "<rect width='{pitch}' height='{pitch}' fill='{palette.unused_color.text()}'/>{ring}{lines}"
}

// A viewer shows the title when the pointer is over the well.
fn disc(well: Well, found: Percent?, scale: Scale, pitch: Int) -> Html {
  x = center(well.column, pitch)
  y = center(well.row, pitch)
  reading = found else return unused_ring(x, y, pitch, "{names.well_name(well)} unused")
  fill = "{scale.color(reading)}"
  title = "{names.well_name(well)} {reading}%"
  "<circle cx='{x}' cy='{y}' r='{pitch * 3 / 8}' fill='{fill}'><title>{title}</title></circle>\n"
}

// The marks are outlines, so that a well's colour still shows its reading alone. Each has a white
// border to stand out on any shade.
fn mark(outline: Str, color: Str) -> Html {
  """
    <g fill='none' stroke-linecap='round' stroke-linejoin='round' pointer-events='none'>
    <path d='{outline}' stroke='#fff' stroke-width='3.5'/>
    <path d='{outline}' stroke='{color}' stroke-width='1.5'/></g>

    """
}

pub fn control_marks(wells: [Well], pitch: Int) -> Html {
  side = pitch - 4
  squares = wells.map(well => {
    "M{well.column * pitch + 2} {well.row * pitch + 2}h{side}v{side}h-{side}z"
  })

  mark(squares.join(""), "#111")
}

pub fn miss_marks(wells: [Well], pitch: Int) -> Html {
  arm = max(pitch / 7, 3)
  crosses = wells.map(well => {
    start = "M{center(well.column, pitch) - arm} {center(well.row, pitch) - arm}"
    "{start}l{2 * arm} {2 * arm}m0 -{2 * arm}l-{2 * arm} {2 * arm}"
  })

  mark(crosses.join(""), "#d7191c")
}

// `missed` has the wells to mark as beyond the tolerance.
pub fn draw(layout: Layout, readings: [Percent?], scale: Scale, missed: [Well]) -> Html {
  require readings.size == layout.plate.well_count()

  plate = layout.plate
  pitch = pitch_of(plate)
  tiles = blend.draw(plate, readings, scale, pitch / tile_size)
  discs = List.filled_by(readings.size, at => disc(plate.well_at(at), readings[at], scale, pitch))
  unused = plate.wells().filter(well => readings[plate.index_of(well)] is none)
  """
    <g font-size='10' fill='#555'>{labels(plate)}</g>
    <g transform='scale({tile_size})' shape-rendering='crispEdges'>{tiles}</g>
    <g stroke='#fff' stroke-opacity='0.6'>{discs}</g>{hatch(unused, pitch)}
    <rect width='{width(plate)}' height='{height(plate)}' fill='none' stroke='#555'/>
    {control_marks(layout.controls, pitch)}{miss_marks(missed, pitch)}
    """
}
