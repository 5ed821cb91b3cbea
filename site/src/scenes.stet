// The streets that the player can start from. Ground.from_drawing says how to read them.
import ./ground { Ground }

pub table Scene | title: Str       | cloud_x: F64 | drawing: Str {
  cloudburst    | "Cloudburst Row" | 20.0         | cloudburst_row
  bare          | "Bare Street"    | 72.0         | ""
}

pub fn Scene.plan(self) -> Ground { Ground.from_drawing(@drawing) }

const cloudburst_row = """
  ...G..G....L.....M.....L.....H......
  ...#..#....#.....#.....#.....#......
  ...#..#....#.....#.....#.....#......
  ...#..#....#.....#.....#.....#......
  ...#..#....#.....#.....#.....#......
  ...#..#....#.....#.....#.....#......
  ...###########################......
  .............................#......
  .............................#######
  """
