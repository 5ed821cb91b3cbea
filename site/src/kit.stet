// What a player may add to a street, and what a plan has added to one.
import ./ground { Ground }

// Each part's name is also the word for it on the page.
pub type Part = tile | grate | lid | vent

pub data Kit { tiles: Int = 0, grates: Int = 0, lids: Int = 0, vents: Int = 0 }

pub fn Kit.count(self, part: Part) -> Int {
  match part {
    :tile => @tiles
    :grate => @grates
    :lid => @lids
    :vent => @vents
  }
}

// What's in `plan` beyond what's in `earlier`, which is its cost if it leaves all of that alone.
pub fn Kit.spent_on(plan: Ground, earlier: Ground) -> Kit {
  Kit.in_all(plan).without(Kit.in_all(earlier))
}

fn Kit.in_all(plan: Ground) -> Kit {
  Kit {
    tiles: plan.dug.count(is_dug => is_dug),
    grates: plan.covers.count(cover => cover is :grate),
    lids: plan.covers.count(cover => cover is :lid(_)),
    vents: plan.covers.count(cover => cover is :vent),
  }
}

pub fn Kit.without(self, spent: Kit) -> Kit {
  Kit {
    tiles: @tiles - spent.tiles,
    grates: @grates - spent.grates,
    lids: @lids - spent.lids,
    vents: @vents - spent.vents,
  }
}

// A part that this kit has too few of. A cover comes first, since its shaft is no use without it.
pub fn Kit.shortfall(self, cost: Kit) -> Part? {
  [Part.grate, :lid, :vent, :tile].first_where(part => cost.count(part) > @count(part))
}

// Whether `plan` has each of the street's own tiles and covers, just as they were.
pub fn keeps(plan: Ground, own_works: Ground) -> Bool {
  claim result
    == ((every at, is_own in own_works.dug { plan.dug[at] or not is_own })
      and (every column, own in own_works.covers { own == :paving or plan.covers[column] == own }))

  for at, is_own in own_works.dug {
    if is_own and not plan.dug[at] { return false }
  }

  for column, own in own_works.covers {
    if own != :paving and plan.covers[column] != own { return false }
  }

  true
}
