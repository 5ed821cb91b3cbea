// What has been dug under the street, in square tiles, and what covers each shaft.
import json { Json }
import ./grid
import ./lid { Weight }
import ./specks { Point, point }

pub const tile_size = 4
pub const tiles_across = grid.street_length / tile_size
pub const tiles_down = grid.ground_depth / tile_size

pub type Column = Int where 0 <= it < tiles_across
pub type Row = Int where 0 <= it < tiles_down
pub data Tile { column: Column, row: Row }

// A grate lets anything through. A vent has a float in it, which lets air through but not water.
pub type Cover = paving | grate | vent | lid(Weight)

pub data Ground { dug: List<Bool>, covers: List<Cover> }
  where dug.size == tiles_across * tiles_down and covers.size == tiles_across

Cover is Json
Ground is Json

pub fn Tile.of(column: Int, row: Int) -> Tile? {
  Tile { column: try Column.of(column), row: try Row.of(row) }
}

pub inline fn tiles_to(cells: F64) -> Int { (cells / F64(tile_size)).floor().to_int_clamped() }

pub fn tile_at(at: Point) -> Tile? { Tile.of(tiles_to(at.x), tiles_to(at.y)) }

pub fn Tile.corner(self) -> Point { point(F64(@column * tile_size), F64(@row * tile_size)) }

// Where the middle of a column meets the street.
pub fn mouth_of(column: Column) -> Point { point((F64(column) + 0.5) * F64(tile_size), 0.0) }

pub fn all_tiles() -> List<Tile> {
  List.filled_by(tiles_across * tiles_down, k => Tile {
    column: k % tiles_across,
    row: k / tiles_across,
  })
}

pub fn Ground.new() -> Ground {
  Ground {
    dug: List.filled(tiles_across * tiles_down, false),
    covers: List.filled(tiles_across, Cover.paving),
  }
}

// Reads a layout that has a line for each row of tiles, in which a dot is earth. In the first
// line, G is a grate, V is a vent, and L, M and H are light, medium and heavy lids.
pub fn Ground.from_layout(layout: Str) -> Ground {
  var ground = Ground()
  for row, line in layout.lines() {
    for column, mark in line.bytes {
      if mark == '.' { continue }
      ground.dig(Tile { column, row })
      if row == 0 { ground.covers[column] = cover_marked(mark) }
    }
  }

  ground
}

table cover_marked(mark: u8) -> Cover {
  'G'  => :grate
  'V'  => :vent
  'L'  => :lid(:light)
  'H'  => :lid(:heavy)
  else => :lid(:medium)
}

pub inline fn Ground.is_dug(self, tile: Tile) -> Bool {
  @dug[tile.row * tiles_across + tile.column]
}

// Breaking through the street leaves a manhole, which gets a lid.
pub fn Ground.dig(edit self, tile: Tile) {
  @dug[tile.row * tiles_across + tile.column] = true
  if tile.row == 0 and @covers[tile.column] == :paving { @covers[tile.column] = :lid(:light) }
}

pub fn Ground.fill(edit self, tile: Tile) {
  @dug[tile.row * tiles_across + tile.column] = false
  if tile.row == 0 { @covers[tile.column] = :paving }
}

// A cover on solid street gets a shaft, which goes down to the first tunnel if there is one.
pub fn Ground.set_cover(edit self, column: Column, cover: Cover) {
  require cover != :paving

  for row in 0..(@first_dug_row(column) else 1) { @dig(Tile { column, row }) }
  @covers[column] = cover
}

fn Ground.first_dug_row(self, column: Column) -> Row? {
  for row in 0..tiles_down {
    if @is_dug(Tile { column, row }) { return row }
  }

  none
}

// The street is paved exactly where there's no shaft.
pub fn Ground.has_cover_on_each_shaft(self) -> Bool {
  @covers.map(cover => cover != :paving) == @dug[..tiles_across]
}

// A plan of just the tiles that are joined to the top of one shaft, and of their covers.
pub fn Ground.drain_under(self, column: Column) -> Ground {
  var drain = Ground(), frontier: List<Tile> = [Tile { column, row: 0 }]
  while frontier.pop() is some(tile) {
    if drain.is_dug(tile) or not @is_dug(tile) { continue }
    drain.dig(tile)
    if tile.row == 0 { drain.covers[tile.column] = @covers[tile.column] }
    for (across, down) in [(-1, 0), (1, 0), (0, -1), (0, 1)] {
      if Tile.of(tile.column + across, tile.row + down) is some(next) { frontier.push(next) }
    }
  }

  drain
}

// Whether lids are the only way in or out: there's no grate or vent, and nothing reaches a quay.
pub fn Ground.is_sealed(self) -> Bool {
  not @covers.any(cover => cover is :grate | :vent)
    and not all_tiles()
      .any(tile => @is_dug(tile) and (tile.column == 0 or tile.column == tiles_across - 1))
}
