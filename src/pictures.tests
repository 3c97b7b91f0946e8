// Reads a finished SVG back as a viewer would see it, for the tests of several modules. It uses
// none of the code that draws.
import ./percent { Percent }

// The red, green and blue of a colour.
pub type Fill = [u8; 3]

// Positions are in pixels, from the top left corner of a map's wells or of the legend's bar.
// An unused well's disc has no reading.
pub data Disc { name: Text, reading: Percent?, x: Int, y: Int, fill: Fill, is_dashed: Bool }
pub data Tile { x: Int, y: Int, side: Int, fill: Fill }
pub data Square { x: Int, y: Int, side: Int }

// `boxed` and `crossed` are the names of the wells that have those marks.
pub data Panel {
  heading: Text,
  left: Int,  // This and `top` are from the picture's corner.
  top: Int,
  width: Int,
  height: Int,
  discs: List<Disc>,
  tiles: List<Tile>,
  boxed: List<Text>,
  crossed: List<Text>,
  hatched: List<Square>,
}

pub data Label { x: Int, reading: Percent }

// `bar` has the colour of each pixel, from left to right.
pub data Legend { top: Int, bar: List<Fill>, labels: List<Label> }

// `sample` is the SVG of the mark that the label explains.
pub data KeyEntry { x: Int, y: Int, sample: Text, hatched: List<Square>, label: Text }

pub data Picture {
  width: Int,
  height: Int,
  panels: List<Panel>,
  legend: Legend,
  key: List<KeyEntry>,
}

fn between(text: Str, start: Str, end: Str) -> Text {
  (_, some(rest)) = text.cut_text(start) else panic("the picture has {start}")
  (inside, some(_)) = rest.cut_text(end) else panic("{start} is followed by {end}")
  inside
}

// Returns each element of this kind, from its first attribute on.
fn elements(svg: Str, tag: Str) -> List<Text> {
  svg.split_text("<{tag} ").list()[1..].map(rest => " {rest}")
}

fn int_of(text: Str) -> Int { text.to_int() else panic("{text} is a whole number") }
fn percent_of(text: Str) -> Percent { Percent.read(text) else panic("{text} is a percentage") }
fn number(element: Str, attribute: Str) -> Int { int_of(between(element, " {attribute}='", "'")) }

fn fill_of(element: Str) -> Fill {
  packed = between(element, " fill='#", "'").parse_digits(16) else panic("a fill is in hex")
  [_, red, green, blue] = u32(packed).be_bytes()
  [red, green, blue]
}

fn read_disc(circle: Str) -> Disc {
  (name, some(shown)) = between(circle, "<title>", "<").cut(' ') else panic("a well has a title")
  Disc {
    name,
    reading: if shown == "unused" { none } else { percent_of(between(" {shown}", " ", "%")) },
    x: number(circle, "cx"),
    y: number(circle, "cy"),
    fill: fill_of(circle),
    is_dashed: between(circle, " ", ">").contains("stroke-dasharray"),
  }
}

data Rectangle { x: Int, y: Int, width: Int, height: Int }

// Reads a path that's made of rectangles, such as M3 7h2v1h-2z.
fn rectangles(path: Str) -> List<Rectangle> {
  between(path, " d='M", "'").split('M').map(outline => {
    (x, y) = (int_of(between("M{outline}", "M", " ")), int_of(between(outline, " ", "h")))
    (width, height) = (int_of(between(outline, "h", "v")), int_of(between(outline, "v", "h")))
    if outline != "{x} {y}h{width}v{height}h-{width}z" { panic("{outline} is a rectangle") }
    Rectangle { x, y, width, height }
  })
}

// Each of the background's paths has runs of tiles, in units of one tile.
fn read_tiles(background: Str) -> List<Tile> {
  side = int_of(between(background, "(", ")'"))
  var tiles = List<Tile>()
  for path in elements(background, "path") {
    fill = fill_of(path)
    for run in rectangles(path) {
      if run.height != 1 { panic("{run} is a row of tiles") }
      for column in run.x..run.x + run.width {
        tiles.push(Tile { x: column * side, y: run.y * side, side, fill })
      }
    }
  }

  tiles
}

// Returns the well that's nearest to the start of each mark in this colour.
fn marked(svg: Str, color: Str, discs: [Disc]) -> List<Text> {
  path = elements(svg, "path")
      .first_where(rest => between(rest, " ", "/>").contains("stroke='{color}'"))
    else panic("a map has a path for each kind of mark")
  outline = between(path, " d='", "'")
  if not svg.contains("<path d='{outline}' stroke='#fff'") { panic("a mark has a white border") }
  outline.split('M').list()[1..].map(mark => {
    x = int_of(between("M{mark}", "M", " "))
    y = int_of(between(mark.replace("l", "h"), " ", "h"))
    nearest =
      discs.min_by(disc => (disc.x - x).abs() + (disc.y - y).abs()) else panic("a map has wells")
    copy nearest.name
  })
}

// Returns the squares that are hatched on top of every disc, without hiding it from the pointer.
fn hatched(svg: Str) -> List<Square> {
  [.., on_top] = svg.split_text("</circle>").list() else panic("a split has a last part")
  var squares = List<Square>()
  for path in elements(on_top, "path").map(rest => " {between(rest, " ", "/>")}") {
    if not path.contains(" fill='url(#hatch)'") { continue }
    if not path.contains(" pointer-events='none'") { panic("a well can be pointed at") }
    for square in rectangles(path) {
      if square.width != square.height { panic("{square} is a square") }
      squares.push(Square { x: square.x, y: square.y, side: square.width })
    }
  }

  squares
}

// The tile that's repeated across a hatched square. `is_inked` has a row of pixels for each y.
pub data Hatching { ink: Fill, is_inked: List<List<Bool>> }

pub fn read_hatching(svg: Str) -> Hatching {
  pattern = between(svg, "<pattern id='hatch'", "</pattern>")
  if not pattern.contains(" patternUnits='userSpaceOnUse'") or pattern.contains("Transform") {
    panic("the tile is measured in pixels")
  }

  polygons = elements(pattern, "polygon").map(polygon => {
    between(polygon, " points='", "'").words().map(point => {
      (x, some(y)) = point.cut(',') else panic("{point} is a point")
      (int_of(x), int_of(y))
    })
  })

  is_inked = List.filled_by(number(pattern, "height"), y => {
    List.filled_by(number(pattern, "width"), x => polygons.any(corners => covers(corners, x, y)))
  })

  Hatching { ink: fill_of(pattern), is_inked }
}

// Whether a convex polygon, whose corners go clockwise, covers a point a quarter of the way across
// and down this pixel.
fn covers(corners: [(Int, Int)], x: Int, y: Int) -> Bool {
  for at, from in corners {
    to = corners[(at + 1) % corners.size]
    (across, down) = (4 * (x - from.0) + 1, 4 * (y - from.1) + 1)
    if (to.0 - from.0) * down < (to.1 - from.1) * across { return false }
  }

  true
}

// Reads the numbers that follow `translate(`.
fn offset(group: Str) -> (Int, Int) {
  (int_of(between("({group}", "(", " ")), int_of(between(group, " ", ")'")))
}

fn first_text(svg: Str) -> Text { between(between(svg, "<text ", "/text>"), ">", "<") }

fn read_panel(svg: Str) -> Panel {
  discs = elements(svg, "circle").map(read_disc)
  [frame] = elements(svg, "rect") else panic("a map has one frame")
  (left, top) = offset(svg)
  Panel {
    heading: first_text(svg),
    left,
    top,
    width: number(frame, "width"),
    height: number(frame, "height"),
    discs,
    tiles: read_tiles(between(svg, "<g transform='scale", "</g>")),
    boxed: marked(svg, "#111", discs),
    crossed: marked(svg, "#d7191c", discs),
    hatched: hatched(svg),
  }
}

fn read_legend(svg: Str, top: Int) -> Legend {
  var bar = List<Fill>()
  for swatch in elements(svg, "rect").sorted_by(rect => number(rect, "x")) {
    if number(swatch, "x") != bar.size { panic("the swatches neither overlap nor leave a gap") }
    bar.grow_by(number(swatch, "width"), fill_of(swatch))
  }

  var labels = List<Label>()
  for text in elements(svg, "text").map(rest => between(rest, " ", "</text>")) {
    if Percent.read(between("{text}%", ">", "%")) is some(reading) {
      labels.push(Label {
        x: if text.starts_with("x=") { number(" {text}", "x") } else { 0 },
        reading,
      })
    }
  }

  Legend { top, bar, labels: labels.sorted_by(label => label.x) }
}

fn read_key_entry(svg: Str) -> KeyEntry {
  (x, y) = offset(svg)
  KeyEntry {
    x,
    y,
    sample: between(svg, ">", "<text "),
    hatched: hatched(svg),
    label: first_text(svg),
  }
}

pub fn read(svg: Str) -> Picture {
  if ["fill-opacity", " opacity", "filter", "style"].any(word => svg.contains(word)) {
    panic("a fill is the colour that's seen")
  }

  groups = svg.split_text("<g transform='translate(").list()
  [top, raw, fitted, corrected, legend, ..] = groups else panic("there are three maps and a legend")
  Picture {
    width: number(top, "width"),
    height: number(top, "height"),
    panels: [read_panel(raw), read_panel(fitted), read_panel(corrected)],
    legend: read_legend(legend, offset(legend).1),
    key: groups[5..].map(group => read_key_entry(group)),
  }
}

pub fn Panel.readings(self) -> List<Percent?> { @discs.map(disc => disc.reading) }

// Returns the colour that's found by looking a reading up between the bar's outer labels.
pub fn Legend.color_at(self, reading: Percent) -> Fill {
  [low, .., high] = @labels else panic("both ends of the bar are labelled")
  x = low.x + (high.x - low.x) * (reading - low.reading).units / (high.reading - low.reading).units
  @bar[x.clamp(0, @bar.size - 1)]  // The last label is at the last pixel's far side.
}

pub fn is_no_lighter(fill: Fill, than: Fill) -> Bool {
  fill[0] <= than[0] and fill[1] <= than[1] and fill[2] <= than[2]
}
