// What there is to see at one moment, as plain values for the page and the shaders.
import shading { Vec2, saturate }
import ./drains { Drains }
import ./grid { Cell }
import ./ground { Column, Cover }
import ./mist { Puff }
import ./mouth { Mouth }
import ./haze { Haze, thickest }
import ./specks { Speck }

pub data Drop { at: Vec2, velocity: Vec2, shade: F32 }

// `haze` and `squeeze` run from 0.0 to 1.0, and are those of the cell that the speck is in.
pub data Bubble { at: Vec2, velocity: Vec2, shade: F32, haze: F32, squeeze: F32 }

// A cell of trapped air.
pub data Glow { at: Vec2, haze: F32, squeeze: F32 }

// A puff of mist.
pub data Wisp { at: Vec2, shade: F32, age: F32 }

pub type Kind = grate | vent | light_lid | medium_lid | heavy_lid

// A cover. `load` is the push on a lid as a share of its weight, and `whirl` is a vent's angle.
pub data Fitting { kind: Kind, x: F32, lift: F32, load: F32, whirl: F32 }

pub data Snapshot {
  time: F32,
  cloud_x: F32,
  storm: F32,
  wakefulness: List<F32>,
  // This has a 1 for each tile that's dug, row by row.
  tiles: List<u32>,
  fittings: List<Fitting>,
  water: List<Drop>,
  air: List<Bubble>,
  glows: List<Glow>,
  ducks: List<Drop>,
  mist: List<Wisp>,
}

pub fn tiles_of(drains: Drains) -> List<u32> {
  ground.all_tiles().map(tile => u32(drains.room.plan.is_dug(tile)))
}

table kind_of(cover: Cover) -> Kind? {
  :paving       => none
  :grate        => :grate
  :vent         => :vent
  :lid(:light)  => :light_lid
  :lid(:medium) => :medium_lid
  :lid(:heavy)  => :heavy_lid
}

// A cover is drawn over its own shaft and at its own height, and a lid's strip is full exactly when
// the push has reached its weight.
pub spec fn shows(fitting: Fitting, column: Column, mouth: Mouth) -> Bool {
  kind_of(mouth.cover) == fitting.kind
    and identical(fitting.x, F32((F64(column) + 0.5) * 4.0))
    and identical(fitting.lift, F32(F64(mouth.lid?.height else 0) / 1000.0))
    and if mouth.lid is some(iron) {
      (fitting.load >= 1.0) == (mouth.push >= iron.weight.kilograms)
    }
}

pub fn Fitting.of(column: Column, mouth: Mouth) -> Fitting? {
  claim if result is some(fitting) { shows(fitting, column, mouth) } else { mouth.cover == :paving }

  Fitting {
    kind: try kind_of(mouth.cover),
    x: F32(ground.mouth_of(column).x),
    lift: F32(mouth.lift()),
    load: mouth.lid.map(iron => F32(mouth.push) / F32(iron.weight.kilograms)) else 0.0,
    whirl: F32(mouth.breath),
  }
}

pub fn fittings_of(drains: Drains) -> List<Fitting> {
  claim every fitting in result {
    any column: Column { shows(fitting, column, drains.mouths[column]) }
  }

  claim every column: Column {
    drains.mouths[column].cover == :paving
      or any fitting in result { shows(fitting, column, drains.mouths[column]) }
  }

  List
    .filled_by(ground.tiles_across, column => Fitting.of(column, drains.mouths[column]))
    .filter_map(fitting => fitting)
}

pub fn Drop.of(speck: Speck) -> Drop {
  Drop { at: speck.at.to_f32(), velocity: speck.velocity.to_f32(), shade: F32(speck.shade) }
}

pub fn Wisp.of(puff: Puff) -> Wisp {
  Wisp { at: puff.at.to_f32(), shade: F32(puff.shade), age: F32(puff.age) }
}

pub fn Bubble.of(speck: Speck, drains: Drains, haze: Haze) -> Bubble {
  glow = Glow.of(grid.cell_at(speck.at) else panic("air is only in the drains"), drains, haze)
  Drop { at, velocity, shade } = Drop.of(speck)
  Bubble { at, velocity, shade, haze: glow.haze, squeeze: glow.squeeze }
}

// The squeeze is 1.0 at the pressure that lifts a heavy lid.
fn Glow.of(cell: Cell, drains: Drains, haze: Haze) -> Glow {
  claim (result.haze > 0.0) == (haze.cells[cell] > 0)

  Glow {
    at: grid.center_of(cell).to_f32(),
    haze: F32(haze.cells[cell]) / F32(thickest),
    squeeze: saturate(F32(drains.flow.pressures[cell]) / 13.0),
  }
}

pub spec fn is_over(glow: Glow, cell: Cell) -> Bool {
  identical(glow.at, grid.center_of(cell).to_f32()) and glow.haze > 0.0
}

pub fn glows_of(drains: Drains, haze: Haze) -> List<Glow> {
  claim every glow in result {
    any cell: Cell { haze.cells[cell] > 0 and is_over(glow, cell) }
  }

  claim every cell in drains.room.drain_cells {
    if haze.cells[cell] > 0 {
      any glow in result { is_over(glow, cell) }
    }
  }

  drains.room.drain_cells
    .filter(cell => haze.cells[cell] > 0)
    .map(cell => Glow.of(cell, drains, haze))
}
