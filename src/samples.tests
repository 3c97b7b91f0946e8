// Layouts for the tests of several modules.
import ./layouts { Layout }
import ./names
import ./plates { Plate }

pub fn layout_of(size: Str, controls: Str) -> Layout {
  plate = Plate.read(size) else panic("the test names a plate")
  layouts.from_blocks(plate, names.read_blocks(controls))
}
