// Checks an optimized build, for test/large.sh. Tests run vector code a lane at a time, so this is
// what tries the real instructions, on lists of every size and for each width of input and output.
//
// A `check_` function makes inputs of one kind. A `compare_` function is given one input, and
// panics if the package and plain.stet disagree about it.

import triangles { Width }
import ./meshes
import ./scenes
import ./tables

fn main() {
  meshes.check_short_lists()
  meshes.check_long_lists()
  meshes.check_all_ones_markers()
  meshes.check_wrong_guesses()
  meshes.check_outgrown_room()
  tables.check_tables()
  tables.check_long_table()
  for width in Width.all {
    for wireframe in [false, true] { scenes.check_random_scene(width, wireframe, 5000, 300) }
  }

  // This one outgrows the room that's reserved.
  scenes.check_random_scene(:bits16, false, 200, 400_000)
  scenes.check_strays()
  scenes.check_usual_limit()
}
