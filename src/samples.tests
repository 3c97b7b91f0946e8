// Layouts for the tests of several modules.
import ./layouts { Layout }
import ./names
import ./percent { Percent }
import ./plates { Plate, Well }

pub fn layout_of(size: Str, controls: Str, unused: Str = "") -> Layout {
  plate = Plate.read(size) else panic("the test names a plate")
  layout = layouts.from_blocks(plate, names.read_blocks(controls))
  if unused.is_empty() { return layout }
  layout.with_unused(names.read_blocks_or_rim(plate, [unused]))
}

// The readings of a map whose wells are all in use.
pub fn all_read(readings: [Percent?]) -> List<Percent> {
  readings.map(reading => reading else panic("every well has a reading"))
}

type SampleSide = Int where 2 <= it <= 24

// A layout to generate. Each pair is a control's row and column, wrapped to fit the plate.
pub data AnyLayout {
  rows: SampleSide,
  columns: SampleSide,
  first: [(u8, u8); 3],
  more: List<(u8, u8)>,
}

// Controls that fall in one line are joined by three corners, so that no input is wasted.
pub fn AnyLayout.layout(self) -> Layout {
  plate = Plate { rows: @rows, columns: @columns }
  pairs = @first[..] + @more
  wells = Set.of(pairs.map(((row, column)) => Well { row: row % @rows, column: column % @columns }))
  Layout(plate, wells.keys()) catch _ {
    corners = [
      Well { row: 0, column: 0 },
      Well { row: 0, column: @columns - 1 },
      Well { row: @rows - 1, column: 0 },
    ]
    Layout(plate, wells.union(Set.of(corners)).keys())
  }
}

// Leaves these wells unused, wrapped to fit the plate, apart from any that are controls.
pub fn leaving_unused(layout: Layout, pairs: [(u8, u8)]) -> Layout {
  plate = layout.plate
  wells =
    pairs.map(((row, column)) => Well { row: row % plate.rows, column: column % plate.columns })
  samples = wells.filter(well => not layout.controls.has(well))
  layout.with_unused(samples.map(well => names.Block { top_left: well, bottom_right: well }))
}
