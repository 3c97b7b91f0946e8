// Layouts for the tests of several modules.
import ./layouts { Layout }
import ./names
import ./percent { Percent }
import ./plates { Plate, Well }

pub fn layout_of(size: Str, controls: Str, unused: Str = "") -> Layout {
  plate = Plate.read(size) else panic("the test names a plate")
  layout = layouts.from_blocks(plate, names.read_blocks([controls]))
  if unused.is_empty() { return layout }
  layout.with_unused(names.read_blocks_or_rim(plate, [unused]))
}

// The readings of a map whose wells are all in use.
pub fn all_read(readings: [Percent?]) -> List<Percent> {
  readings.map(reading => reading else panic("every well has a reading"))
}

pub fn block_of(well: Well) -> names.Block { names.Block { top_left: well, bottom_right: well } }

type SampleSide = Int where 2 <= it <= 24

// A layout to generate. Each pair is a control's row and column, wrapped to fit the plate.
pub data AnyLayout {
  rows: SampleSide,
  columns: SampleSide,
  first: [(u8, u8); 3],
  more: List<(u8, u8)>,
}

// Controls that fall in one line are joined by three corners, so that no input is wasted.
pub fn AnyLayout.layout(self) -> Layout {
  plate = Plate { rows: @rows, columns: @columns }
  pairs = @first[..] + @more
  wells = Set.of(pairs.map(((row, column)) => Well { row: row % @rows, column: column % @columns }))
  Layout(plate, wells.keys()) catch _ {
    corners = [
      Well { row: 0, column: 0 },
      Well { row: 0, column: @columns - 1 },
      Well { row: @rows - 1, column: 0 },
    ]
    Layout(plate, wells.union(Set.of(corners)).keys())
  }
}

// Leaves these wells unused, wrapped to fit the plate, apart from any that are controls.
pub fn leaving_unused(layout: Layout, pairs: [(u8, u8)]) -> Layout {
  plate = layout.plate
  wells =
    pairs.map(((row, column)) => Well { row: row % plate.rows, column: column % plate.columns })
  samples = wells.filter(well => not layout.controls.has(well))
  layout.with_unused(samples.map(block_of))
}

// A layout with unused wells, and with few enough controls for `model_weights`.
pub data SparseLayout { whole: AnyLayout, unused: List<(u8, u8)> } where whole.more.size <= 3

pub fn SparseLayout.layout(self) -> Layout { leaving_unused(@whole.layout(), @unused) }

pub const twelve_wells = Plate { rows: 3, columns: 4 }

// Returns all 4,096 sets of that plate's wells, each of them row by row.
pub fn every_set_of_twelve_wells() -> List<List<Well>> {
  List.filled_by(1 << 12, chosen => {
    twelve_wells.wells().filter(well => ((chosen >> (4 * well.row + well.column)) & 1) == 1)
  })
}

// The layout upside down, or from right to left.
pub fn mirror_images(layout: Layout) -> List<Layout> {
  plate = layout.plate
  [(plate.rows - 1, 0), (0, plate.columns - 1)].map(((row, column)) => {
    controls = layout.controls.map(well => reflect(well, row, column))
    unused = layout.unused.map(well => reflect(well, row, column))
    layouts.from_blocks(plate, controls.map(block_of)).with_unused(unused.map(block_of))
  })
}

// Returns where a well is if the plate is turned over to bring this corner to A1.
fn reflect(well: Well, row: Int, column: Int) -> Well {
  Well { row: (well.row - row).abs(), column: (well.column - column).abs() }
}

fn area(a: Well, b: Well, c: Well) -> Int {
  (b.row - a.row) * (c.column - a.column) - (b.column - a.column) * (c.row - a.row)
}

// Each control's weight in the plane's value at a well, as a share of the total of these numbers.
// The least-squares plane is the mean of the planes through each three controls, weighted by the
// square of their triangle's area, so this needs no equations and none of the code that fits.
pub fn model_weights(layout: Layout, well: Well) -> List<Int> {
  controls = layout.controls
  controls.map(a => controls.sum(b => controls.sum(c => area(a, b, c) * area(well, b, c))))
}
