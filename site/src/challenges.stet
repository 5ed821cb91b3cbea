// The challenges. Each has a street, a kit of what may be added to it, and a goal.
import json { Json }
import ./ground { Ground }
import ./kit { Kit, Part }
import ./scenes { Scene }

pub type Goal = no_hops | heavy_lid_reaches(tiles: Int) | in_turn(lids: Int)

pub table Challenge | title: Str        | scene: Scene | goal: Goal {
  quiet_night       | "Quiet Night"     | :sleepless   | :no_hops
  old_faithful      | "Old Faithful"    | :bare        | :heavy_lid_reaches(6)
  hush_the_square   | "Hush the Square" | :geysers     | :no_hops
  hush_the_row      | "Hush the Row"    | :cloudburst  | :no_hops
  conga_line        | "Conga Line"      | :bare        | :in_turn(4)
}

Challenge is Json

table kit_for(challenge: Challenge) -> Kit {
  :quiet_night     => Kit { tiles: 6, vents: 2 }
  :old_faithful    => Kit { tiles: 15, grates: 1, lids: 1 }
  :hush_the_square => Kit { tiles: 24, vents: 2 }
  :hush_the_row    => Kit { tiles: 24, vents: 1 }
  :conga_line      => Kit { tiles: 50, grates: 2, lids: 5, vents: 1 }
}

pub fn Challenge.kit(self) -> Kit { kit_for(self) }

pub fn Challenge.spent_on(self, plan: Ground) -> Kit { Kit.spent_on(plan, @scene.plan()) }

pub fn Challenge.kit_left(self, plan: Ground) -> Kit {
  // The page never shows a debt.
  claim if @allows(plan) {
    every part: Part { result.count(part) >= 0 }
  }

  @kit().without(@spent_on(plan))
}

// The plan has all of the street's own works, and no more of anything than the street and the kit
// have between them.
spec fn is_fair(plan: Ground, own_works: Ground, given: Kit) -> Bool {
  (every at, is_own in own_works.dug { plan.dug[at] or not is_own })
    and (every column, own in own_works.covers { own == :paving or plan.covers[column] == own })
    and plan.dug.count(is_dug => is_dug) <= own_works.dug.count(is_dug => is_dug) + given.tiles
    and plan.covers.count(it => it is :grate)
      <= own_works.covers.count(it => it is :grate) + given.grates
    and plan.covers.count(it => it is :lid(_))
      <= own_works.covers.count(it => it is :lid(_)) + given.lids
    and plan.covers.count(it => it is :vent)
      <= own_works.covers.count(it => it is :vent) + given.vents
}

pub fn Challenge.allows(self, plan: Ground) -> Bool {
  claim result == is_fair(plan, @scene.plan(), @kit())

  kit.keeps(plan, @scene.plan()) and @kit().shortfall(@spent_on(plan)) is none
}

pub type Refusal = own_works | too_few(part: Part, needed: Int, left: Int)

// Why the plan can't go from `before` to `after`. It's none if it can.
pub fn Challenge.refusal(self, before: Ground, after: Ground) -> Refusal? {
  claim (result is none) == @allows(after)

  if not kit.keeps(after, @scene.plan()) { return :own_works }
  (cost, left) = (Kit.spent_on(after, before), @kit_left(before))
  part = try left.shortfall(cost)
  :too_few(part, cost.count(part), left.count(part))
}
