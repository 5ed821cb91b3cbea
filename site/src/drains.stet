// The drains as a whole: the water and the air, and the mouths that they pass through.
import random
import ./air
import ./flow { Flow }
import ./grid
import ./ground { Column, Ground, Tile }
import ./mouth { Draft, Mouth }
import ./physics
import ./space { Space }
import ./specks { Point, Speck, Specks, point }
import ./water { Runoff }

// Water leaves the world when it falls this far, which it can only do beside the quays.
pub const canal_level = F64(grid.ground_depth) + 1.5

const drops_in_downpour = 500.0

// A surge lasts this long after the last raindrop or the last change to the ground. That's time
// enough for a drop to run from one quay to the other.
const surge_seconds = 12.0

// `escaped` and `spilled` are the air and the water that left in the last step. `recent_drops`
// is about how much rain fell in the last second, and `surge_left` is in seconds.
pub type Drains {
  pub readonly room: Space,
  pub readonly flow: Flow = Flow(),
  pub readonly water: Specks = Specks(),
  pub readonly air: Specks = Specks(),
  pub readonly mouths: List<Mouth>,
  pub readonly escaped: List<Speck> = [],
  pub readonly spilled: List<Speck> = [],
  recent_drops: F64 = 0.0,
  surge_left: F64 = 0.0,
  rng: random.Rng,
}
  // Each shaft has the cover that the player set, and the fluids find it as open as it's drawn.
  claim @mouths.size == ground.tiles_across and @room.mouths.size == ground.tiles_across
  claim every column: Column {
    @mouths[column].cover == @room.plan.covers[column]
      and identical(@room.mouths[column], @mouths[column].gate())
  }
  // The earth holds no pressure, so there's none waiting in a tile when it's dug.
  claim @flow.is_clear_of_earth(@room)

pub fn Drains.new(plan: Ground) -> Drains {
  mouths = List.filled(ground.tiles_across, Mouth(:paving))
  var drains = Drains { room: Space(Ground()), mouths, rng: random.new(1) }
  drains.rebuild(plan)
  drains
}

// Drains in which some tiles start full of water. No air was ever in those, so none is counted out.
pub fn Drains.partly_flooded(plan: Ground, tiles: [Tile]) -> Drains {
  claim result.air.left == 0

  var drains = Drains(plan)
  for tile in tiles { drains.flood(tile) }
  for speck in replace(edit drains.air, Specks()).all { drains.air.add(speck) }
  drains
}

// Air enters with each tile that's dug, and whatever was in a tile leaves when it's filled.
pub fn Drains.rebuild(edit self, plan: Ground) {
  claim @room.plan == plan and @water.entered == old @water.entered
  claim @air.entered
    == old @air.entered + 2 * @room.drain_cells.count(at => old @room.regions[at] == :earth)
  claim identical(@water.all, (old @water.all).filter(speck => not is_buried(plan, speck)))
  claim every speck in @air.all { not is_buried(plan, speck) }
  claim every speck in old @air.all {
    is_buried(plan, speck) or any kept in @air.all { identical(kept, speck) }
  }

  @surge_left = surge_seconds
  before = replace(edit @room, Space(plan))
  @flow.clear_earth(@room)
  for at in @room.drain_cells {
    if before.regions[at] == :earth { air.fill(edit @air, edit @rng, at) }
  }

  @water.remove_where(speck => space.region_at(plan, speck.at) == :earth)
  @air.remove_where(speck => space.region_at(plan, speck.at) == :earth)
  for column, cover in plan.covers {
    invariant every done in 0..column {
      @mouths[done].cover == plan.covers[done]
        and identical(@room.mouths[done], @mouths[done].gate())
    }

    if @mouths[column].cover != cover { @mouths[column] = Mouth(cover) }
    @room.mouths[column] = @mouths[column].gate()
  }
}

spec fn is_buried(plan: Ground, speck: Speck) -> Bool { space.region_at(plan, speck.at) == :earth }

// Takes all the water from below the street, and gives the drains fresh air in place of their own.
pub fn Drains.pump_out(edit self) {
  claim @room.plan == old @room.plan and @water.entered == old @water.entered
  claim identical(@water.all, (old @water.all).filter(speck => not is_below_street(speck)))

  // All the old air is counted out, and each cell gets two specks, under no pressure.
  claim @air.left == old @air.entered and @air.all.size == 2 * @room.drain_cells.size
  claim every at in @room.drain_cells { @flow.pressures[at] == 0.0 }

  // No lid moves, and none is being pushed.
  claim every column: Column {
    @mouths[column].lid == old @mouths[column].lid and @mouths[column].push == 0
  }

  @water.remove_where(speck => space.region_at(@room.plan, speck.at) != :outdoors)
  @air.remove_where(_ => true)
  for at in @room.drain_cells { air.fill(edit @air, edit @rng, at) }
  @flow.clear_drains(@room)
  for edit mouth in @mouths { mouth.calm() }
}

// What's beyond a quay is over the canal.
pub spec fn is_below_street(speck: Speck) -> Bool {
  (x, y) = (speck.at.x.floor().to_int_clamped(), speck.at.y.floor().to_int_clamped())
  0 <= x < 144 and y >= 0
}

// Fills a tile with still water in place of its air.
pub fn Drains.flood(edit self, tile: Tile) {
  require @room.plan.is_dug(tile)

  @air.remove_where(speck => ground.tile_at(speck.at) == tile)
  for across in 0..2 * ground.tile_size {
    for down in 0..2 * ground.tile_size {
      at = tile.corner() + point(F64(across) + 0.5, F64(down) + 0.5) / 2.0
      @water.add(Speck { at, shade: @rng.float() })
    }
  }
}

// A drop that would start underground doesn't fall.
pub fn Drains.add_raindrop(edit self, at: Point) {
  claim @water.entered == old @water.entered + (if at.y >= 0.0 { 0 } else { 1 })
  claim @water.left == old @water.left and identical(@air, old @air)

  if at.y >= 0.0 { return }
  @recent_drops += 1.0
  @surge_left = surge_seconds
  @water.add(Speck { at, velocity: point(0.0, water.rain_speed), shade: @rng.float() })
}

// Pushes something that isn't water as it would a drop.
pub fn Drains.push_drop(self, edit speck: Speck) {
  water.push(edit speck, @flow, @mouths, @runoff())
}

fn Drains.runoff(self) -> Runoff {
  is_surging = @surge_left > 0.0
  downpour = min(@recent_drops / drops_in_downpour, 1.0)
  Runoff { is_surging, downpour, downhill: water.slopes(@mouths, is_surging) }
}

pub fn Drains.step(edit self) {
  // Each lid moves once, by the flow that's under its own mouth.
  claim every column: Column {
    mouth.moved_by_the_rules(old @mouths[column], @mouths[column])
      and (@mouths[column].cover == :paving
        or identical(@mouths[column].draft, Draft.at(@flow, column)))
  }

  // No water enters, and what's counted out has reached the canal's level.
  claim @water.entered == old @water.entered and @water.left == old @water.left + @spilled.size
  claim every speck in @spilled { speck.at.y > canal_level }

  // The air that's counted out is outdoors, and none enters without a way in.
  claim @air.left == old @air.left + @escaped.size
  claim every speck in @escaped { space.region_at(@room.plan, speck.at) == :outdoors }
  claim @air.entered == old @air.entered
    or air.is_blown_in(@flow, old @room)
    or any column: Column { air.is_drawn_down(@mouths[column], old @surge_left > 0.0) }

  runoff = @runoff()
  @recent_drops *= 1.0 - physics.step_seconds
  @surge_left = max(@surge_left - physics.step_seconds, 0.0)
  @water.move_each((edit speck) => water.push(edit speck, @flow, @mouths, runoff))
  @flow.solve(@room, @water.all, @air.all)
  @water.move_each((edit speck) => water.move(edit speck, @flow, @room))
  @air.move_each((edit speck) => air.move(edit speck, @flow, @room))

  @spilled = @water.remove_where(speck => speck.at.y > canal_level)
  @escaped = @air.remove_where(speck => space.region_at(@room.plan, speck.at) == :outdoors)
  air.breathe_in(edit @air, edit @rng, @flow, @room)

  spec blown_in = @air.entered
  for column in 0..ground.tiles_across {
    invariant @air.entered == blown_in
      or any done in 0..column { air.is_drawn_down(@mouths[done], runoff.is_surging) }

    edit mouth = @mouths[column]
    if mouth.cover == :paving { continue }
    mouth.step(Draft.at(@flow, column))
    air.draw_down(edit @air, edit @rng, mouth, column, @room.plan, @water, runoff.is_surging)
    @room.mouths[column] = mouth.gate()
  }
}
