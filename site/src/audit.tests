// Follows each speck through one step, and finds a cause in README.md for each one that enters,
// leaves, or passes between the drains and the outdoors. A speck is known by its shade.
import ./cloud { Cloud }
import ./drains { Drains }
import ./field
import ./grid
import ./ground { Ground }
import ./plain_pockets { Soaking, Square, square_of, stuff_at }
import ./space { Fluid }
import ./specks { Point, Speck, Specks, point }

pub type Way = grate | vent | lid | outfall

pub type Cause =
  | rained
  | reached_canal
  | flowed_in(Way)
  | flowed_out(Way)
  | blew_in(Way)
  | blew_out(Way)
  | dragged_down
  | seeped

data Trip { from: Point, to: Point }
data Changes { trips: List<Trip> = [], arrivals: List<Speck> = [] }

// Each speck that was here has to be here still, or among those that are `gone`, and the counts
// have to change by just the specks that came and went.
fn changes_in(before: Specks, after: Specks, gone: [Speck]) -> Changes {
  var changes = Changes {}, kept = 0, lost = 0
  for speck in before.all {
    if after.all.get(kept) is some(same) and same.shade == speck.shade {
      changes.trips.push(Trip { from: speck.at, to: same.at })
      kept += 1
    } else {
      expect gone.get(lost)?.shade == speck.shade
      changes.trips.push(Trip { from: speck.at, to: gone[lost].at })
      lost += 1
    }
  }

  changes.arrivals.extend(after.all[kept..])
  expect lost == gone.size and after.left == before.left + lost
  expect after.entered == before.entered + changes.arrivals.size
  changes
}

// The way from a cell of the drains to the outdoor cell that's beside it or over it, if it's open.
fn way_between(drains: Drains, fluid: Fluid, inside: Square, is_upright: Bool) -> Way? {
  (x, y) = inside
  if not is_upright {
    return if y % 4 >= 2 { :outfall } else { none }
  }

  match drains.room.plan.covers[x / 4] {
    :grate => :grate
    :vent if fluid == :air => :vent
    :lid(_) if drains.mouths[x / 4].lift() > 0.1 => :lid
    else => none
  }
}

// A speck moves across and then down. Neither leg may end in the earth, or cross anything shut.
fn follow(edit causes: Set<Cause>, before: Drains, fluid: Fluid, trip: Trip) {
  expect (trip.to - trip.from).length() < 4.0
  (start, end) = (square_of(trip.from), square_of(trip.to))
  if start == end { return }

  corner = (end.0, start.1)
  for (from, to, is_upright) in [(start, corner, false), (corner, end, true)] {
    (left, reached) = (stuff_at(before.room.plan, from), stuff_at(before.room.plan, to))
    expect reached != :soil
    if reached == left { continue }
    way = way_between(before, fluid, if left == :tunnel { from } else { to }, is_upright)
      else panic("{fluid.name} got through something shut, from {from} to {to}")
    causes.add(match (fluid, reached) {
      (:water, :tunnel) => :flowed_in(way)
      (:water, _) => :flowed_out(way)
      (:air, _) => :blew_out(way)
    })
  }
}

// Why a new speck of air is where it is. `soaking` is the water as the step found it.
fn cause_of_air(before: Drains, after: Drains, soaking: Soaking, at: Point) -> Cause? {
  (x, y) = square_of(at)
  if stuff_at(before.room.plan, (x, y)) != :tunnel { return none }
  for outside in [(x, y - 1), (x - 1, y), (x + 1, y)] {
    if stuff_at(before.room.plan, outside) != :sky { continue }
    way = way_between(before, :air, (x, y), is_upright: outside.0 == x) else continue
    face = field.face_between(grid.cell(x, y), grid.cell(outside.0, outside.1))
    inward = after.flow.air.after[face] * (if outside.0 > x { -1.0 } else { 1.0 })
    if inward > 0.0 and (way == :vent or soaking.is_dry(outside)) { return :blew_in(way) }
  }

  if y >= 4 { return none }
  mouth = List.filled_by(4, k => x / 4 * 4 + k)
  is_falling = mouth.any(k => after.flow.water.after[field.top_of(grid.cell(k, 0))] > 0.0)
  is_sucking = mouth.sum(k => after.flow.pressures[grid.cell(k, 0)]) < 0.0
  match before.room.plan.covers[x / 4] {
    :grate if is_falling => :dragged_down
    :lid(_) if is_sucking and mouth.all(k => soaking.is_dry((k, -1))) => :seeped
    else => none
  }
}

// Returns the causes that it found.
pub fn audit_step(before: Drains, after: Drains, rain: Cloud) -> Set<Cause> {
  var causes = Set<Cause>()
  water = changes_in(before.water, after.water, after.spilled)
  for trip in water.trips { follow(edit causes, before, :water, trip) }
  for drop in water.arrivals {
    expect rain.strength > 0.0 and (drop.at.x - rain.x).abs() <= 14.0 and drop.at.y < -35.0
    causes.add(:rained)
  }

  for drop in after.spilled {
    expect drop.at.y > 37.5 and (drop.at.x < 0.0 or drop.at.x >= 144.0)
    causes.add(:reached_canal)
  }

  air = changes_in(before.air, after.air, after.escaped)
  for trip in air.trips { follow(edit causes, before, :air, trip) }
  expect after.escaped.all(speck => stuff_at(after.room.plan, square_of(speck.at)) == :sky)
  if air.arrivals.is_empty() { return causes }

  soaking = Soaking.of(before)
  for speck in air.arrivals {
    causes.add(
      cause_of_air(before, after, soaking, speck.at)
        else panic("air came from nowhere at {speck.at}")
    )
  }

  causes
}

fn unburied(fluid: Specks, plan: Ground) -> List<Speck> {
  fluid.all.filter(speck => stuff_at(plan, square_of(speck.at)) != :soil)
}

// Pumping takes just the water that's in the tunnels, and swaps their air for two still specks in
// each cell, under no pressure.
pub fn audit_pumping(before: Drains, after: Drains) {
  plan = before.room.plan
  outdoors = before.water.all.filter(speck => stuff_at(plan, square_of(speck.at)) == :sky)
  expect after.room.plan == plan and after.water.all == outdoors
  expect after.water.entered == before.water.entered

  var counts = Map<Square, Int>()
  for speck in after.air.all {
    counts.get_or_insert(square_of(speck.at), 0) += 1
    expect speck.velocity == point(0.0, 0.0)
  }

  expect counts.size == 16 * plan.dug.count(is_dug => is_dug)
  expect after.air.entered == before.air.entered + 2 * counts.size
  for (x, y), count in counts {
    expect count == 2 and stuff_at(plan, (x, y)) == :tunnel
    expect after.flow.pressures[grid.cell(x, y)] == 0.0
  }
}

// A change to the ground buries what was in the filled tiles, brings 32 specks of air to each tile
// that's dug, and does nothing else.
pub fn audit_rebuild(before: Drains, after: Drains) {
  plan = after.room.plan
  expect after.water.all == unburied(before.water, plan)
  expect after.water.entered == before.water.entered

  kept = unburied(before.air, plan)
  dug = ground.all_tiles().filter(tile => plan.is_dug(tile) and not before.room.plan.is_dug(tile))
  expect after.air.all[..kept.size] == kept
  expect after.air.entered == before.air.entered + 32 * dug.size
  for tile in dug {
    expect after.air.all[kept.size..].count(speck => ground.tile_at(speck.at) == tile) == 32
  }
}
