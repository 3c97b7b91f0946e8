// Control layouts. Plates are only simulated for a Layout, and a Layout can't have its controls in
// one line, so such controls are refused before any simulation.
import ./names { Block }
import ./plates { Plate, Well }

pub type Layout {
  pub readonly plate: Plate,
  pub readonly controls: List<Well>,
  pub readonly unused: Set<Well> = Set(),  // These wells have no reading.
}
  claim every control in @controls { @plate.has(control) }
  claim not all_in_line(@controls)
  claim every well in @unused { @plate.has(well) }
  claim every control in @controls { not @unused.has(control) }

pub type Refusal = off_plate(Well) | in_one_line | unused_off_plate(Well) | unused_control(Well)

// Twice the signed area of a triangle, which is 0 exactly when its corners are in one line.
spec fn area(a: Well, b: Well, c: Well) -> Int {
  (b.row - a.row) * (c.column - a.column) - (b.column - a.column) * (c.row - a.row)
}

spec fn all_in_line(wells: [Well]) -> Bool {
  every a in wells {
    every b in wells {
      every c in wells { area(a, b, c) == 0 }
    }
  }
}

// Any three wells that satisfy one line's equation enclose no area.
proof fn no_area_on_a_line(a: Well, b: Well, c: Well, per_row: Int, per_column: Int, offset: Int) {
  require per_row != 0 or per_column != 0
  require per_row * a.row + per_column * a.column == offset
  require per_row * b.row + per_column * b.column == offset
  require per_row * c.row + per_column * c.column == offset

  claim area(a, b, c) == 0
}

proof fn a_line_holds_them(wells: [Well], per_row: Int, per_column: Int, offset: Int) {
  require per_row != 0 or per_column != 0
  require every well in wells { per_row * well.row + per_column * well.column == offset }

  claim all_in_line(wells)

  prove every a in wells {
    every b in wells {
      every c in wells { area(a, b, c) == 0 }
    }
  } by {
    no_area_on_a_line(a, b, c, per_row, per_column, offset)
  }
}

fn is_on_line(well: Well, from: Well, to: Well) -> Bool {
  claim result == (area(from, to, well) == 0)

  i128(to.row - from.row) * (well.column - from.column)
    == i128(to.column - from.column) * (well.row - from.row)
}

// Two different wells fix the only line that could hold them all.
fn are_in_one_line(wells: [Well]) -> Bool {
  claim result == all_in_line(wells)

  first = wells.first() else return true
  second = wells.first_where(well => well != first) else return true
  if not wells.all(well => is_on_line(well, first, second)) { return false }

  spec per_row = first.column - second.column
  spec per_column = second.row - first.row
  proof a_line_holds_them(
    wells,
    per_row,
    per_column,
    per_row * first.row + per_column * first.column,
  )
  true
}

pub fn Layout.new(plate: Plate, controls: [Well]) -> Layout {
  claim succeeds == (controls.all(control => plate.has(control)) and not all_in_line(controls))
  claim if succeeds {
    every control in controls { control.row < plate.rows and control.column < plate.columns }
  }

  claim if fails and not all_in_line(controls) {
    any control in controls { control.row >= plate.rows or control.column >= plate.columns }
  }

  claim if fails Refusal.in_one_line { all_in_line(controls) }
  claim if succeeds { result.plate == plate and result.controls == controls }

  if controls.first_where(control => not plate.has(control)) is some(stray) {
    fail Refusal.off_plate(stray)
  }

  if are_in_one_line(controls) { fail Refusal.in_one_line }
  Layout { plate, controls: copy controls }
}

spec fn is_in(well: Well, block: Block) -> Bool {
  block.top_left.row <= well.row <= block.bottom_right.row
    and block.top_left.column <= well.column <= block.bottom_right.column
}

spec fn is_named(well: Well, blocks: [Block]) -> Bool {
  any block in blocks { is_in(well, block) }
}

spec fn names_a_triangle(blocks: [Block]) -> Bool {
  any a: Well {
    any b: Well {
      any c: Well {
        is_named(a, blocks) and is_named(b, blocks) and is_named(c, blocks) and area(a, b, c) != 0
      }
    }
  }
}

// Test this before listing the blocks' wells, since a mistyped corner could be very far away.
fn stray_corner(plate: Plate, blocks: [Block]) -> Well? {
  blocks.first_where(block => not plate.has(block.bottom_right))?.bottom_right
}

fn wells_in(blocks: [Block]) -> Set<Well> {
  claim every well: Well { result.has(well) == is_named(well, blocks) }

  var wells = Set<Well>()
  for at, block in blocks {
    for row in block.top_left.row..=block.bottom_right.row {
      for column in block.top_left.column..=block.bottom_right.column {
        invariant every well: Well {
          wells.has(well)
            == (is_named(well, blocks[..at])
              or (is_in(well, block)
                and (well.row < row or (well.row == row and well.column < column))))
        }

        wells.add(Well { row, column })
      }
    }
  }

  wells
}

// A well that's in several blocks is one control, and the order of the blocks doesn't matter.
pub fn from_blocks(plate: Plate, blocks: [Block]) -> Layout {
  claim if succeeds { result.plate == plate and result.unused.is_empty() }
  claim if succeeds {
    every well: Well { result.controls.has(well) == is_named(well, blocks) }
  }

  // A layout is never refused as a line while three of the wells that it names make a triangle.
  claim if fails Refusal.in_one_line { not names_a_triangle(blocks) }

  // And one that names a triangle, with every block on the plate, isn't refused at all.
  claim if names_a_triangle(blocks) and blocks.all(block => plate.has(block.bottom_right)) {
    succeeds
  }

  if stray_corner(plate, blocks) is some(corner) { fail Refusal.off_plate(corner) }
  controls = wells_in(blocks)
  Layout(plate, controls.keys().sorted_by(well => (well.row, well.column)))
}

// Returns the same controls, with these wells unused and every other in use.
pub fn Layout.with_unused(self, blocks: [Block]) -> Layout {
  claim if succeeds { result.plate == @plate and result.controls == @controls }
  claim if succeeds {
    every well: Well { result.unused.has(well) == is_named(well, blocks) }
  }

  // It's refused for just two reasons, and a well off the plate comes first.
  spec all_on_plate = blocks.all(block => @plate.has(block.bottom_right))
  claim succeeds == (all_on_plate and every control in @controls { not is_named(control, blocks) })
  claim if fails Refusal.unused_off_plate(well) { not @plate.has(well) }
  claim if fails Refusal.unused_control(first) {
    all_on_plate and @controls.has(first) and is_named(first, blocks) and every other in @controls {
      if is_named(other, blocks) {
        first.row < other.row or (first.row == other.row and first.column <= other.column)
      }
    }
  }

  if stray_corner(@plate, blocks) is some(corner) { fail Refusal.unused_off_plate(corner) }

  unused = wells_in(blocks)
  clashes = @controls.filter(control => unused.has(control))
  if clashes.min_by(well => (well.row, well.column)) is some(first) {
    fail Refusal.unused_control(first)
  }

  Layout { plate: @plate, controls: @controls, unused }
}

// A well in use is a control or a sample well, and has a reading. This is asked of every well of
// every plate, so it's inline.
pub inline fn Layout.is_in_use(self, well: Well) -> Bool {
  require @plate.has(well)

  not @unused.has(well)
}

pub fn Layout.uses_an_inner_well(self) -> Bool {
  claim result == any well: Well {
    0 < well.row < @plate.rows - 1
      and 0 < well.column < @plate.columns - 1
      and not @unused.has(well)
  }

  wells = @plate.wells()
  prove every well: Well {
    if @plate.has(well) { wells[@plate.index_of(well)] == well }
  }

  wells.any(well => not @plate.is_edge(well) and @is_in_use(well))
}

pub proof fn the_rim_is_every_edge_well(plate: Plate, well: Well) {
  claim is_named(well, names.rim(plate)) == (plate.has(well) and plate.is_edge(well))
}

// Whatever straight line is drawn, at any angle, a layout has a control off it. Otherwise the
// controls could say nothing about a tilt across that line.
pub proof fn no_line_holds_a_layout(layout: Layout, per_row: Int, per_column: Int, offset: Int) {
  require per_row != 0 or per_column != 0

  claim not every well in layout.controls {
    per_row * well.row + per_column * well.column == offset
  }

  if every well in layout.controls { per_row * well.row + per_column * well.column == offset } {
    a_line_holds_them(layout.controls, per_row, per_column, offset)
  }
}
