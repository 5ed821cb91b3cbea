// The streets that the player can start from. Ground.from_layout says how to read their layouts,
// and a ~ is a tile that starts full of water.
import json { Json }
import ./ground { Ground, Tile }

// Each street's cloudbursts last about as long as its drains can bear.
pub table Scene | title: Str         | cloud_x: F64 | burst_seconds: F64 | layout: Str {
  cloudburst    | "Cloudburst Row"   | 20.0         | 12.0               | cloudburst_row
  chorus        | "Chorus Line"      | 16.56        | 13.0               | chorus_line
  sleepless     | "Sleepless Street" | 72.0         | 13.0               | sleepless_street
  geysers       | "Geyser Square"    | 72.0         | 12.0               | geyser_square
  bare          | "Bare Street"      | 72.0         | 11.0               | ""
}

Scene is Json

table note_for(scene: Scene) -> Str {
  :cloudburst => "Drag the cloud to make it pour. Trapped air glows amber, and red as it's squeezed."
  :chorus     => "Each dip seals off the next pocket, so the lids hop in turn. A nudge of the cloud can upset them."
  :sleepless  => "The lids keep everyone awake. Two well-placed vents will calm the whole street."
  :geysers    => "The air in the vaults is a giant spring. Try a lighter lid, or vent a vault."
  :bare       => "Dig a tunnel, give it a grate and some lids, and drag the cloud over the grate."
}

pub fn Scene.note(self) -> Str { note_for(self) }

pub fn Scene.plan(self) -> Ground { Ground.from_layout(@layout) }

pub fn Scene.flooded_tiles(self) -> List<Tile> {
  var tiles = List<Tile>()
  for row, line in @layout.lines() {
    for column, mark in line.bytes {
      if mark == '~' { tiles.push(Tile { column, row }) }
    }
  }

  tiles
}

const cloudburst_row = """
  ...G..G.....M....L....M....L....H...
  ...#..#.....#....#....#....#....#...
  ...#..#.....#....#....#....#....#...
  ...#..#.....#....#....#....#....#...
  ...#..#.....#....#....#....#....#...
  ...#..#.....#....#....#....#....#...
  ...##############################...
  .............................#......
  .............................#######
  """

const chorus_line = """
  ...GGG....H....H....H....H....H..V..
  ...###....#....#....#....#....#..#..
  ...#......#....#....#....#....#..#..
  ...#......#....#....#....#....#..#..
  ...#...#####..###..###..###..#####..
  ...#...#...~~~~.~~~~.~~~~.~~~~......
  ...#...#............................
  ...#...#............................
  ########............................
  """

const sleepless_street = """
  ..L..L..L.......G..G.......L..L..L..
  ..#..#..#.......#..#.......#..#..#..
  ..##########....#..#....##########..
  ...........#....#..#....#...........
  .........####...#..#...####.........
  .........####...#..#...####.........
  #############...#..#...#############
  ............############............
  #############..........#############
  """

const geyser_square = """
  .......H........G..G........H.......
  .......#........#..#........#.......
  .......#........#..#........#.......
  .......#........#..#........#.......
  .......#..###...#..#...###..#.......
  .......#..###...#..#...###..#.......
  .......#..###...#..#...###..#.......
  .......######################.......
  ............................########
  """
