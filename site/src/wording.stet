// How the page puts a challenge into words.
import ./challenges { Challenge, Goal, Refusal }
import ./ground { Ground }
import ./kit { Part }
import ./verdict { Verdict }

pub fn title(challenge: Challenge, record: Int?) -> Text {
  tiles = record else return challenge.title
  "{challenge.title} ★ {tiles.with_noun("tile")}"
}

pub fn goal(wanted: Goal) -> Text {
  match wanted {
    :no_hops => "No hops"
    :heavy_lid_reaches(tiles) => "Throw a 130 kg lid {tiles} tiles high"
    :in_turn(4) => "Four in turn"
    :in_turn(lids) => "{lids} in turn"
  }
}

// It leaves out the parts that the kit never had.
pub fn kit_left(challenge: Challenge, plan: Ground) -> Text {
  left = challenge.kit_left(plan)
  Part.all
    .filter(part => challenge.kit().count(part) > 0)
    .map(part => left.count(part).with_noun(part.name))
    .join(", ")
}

pub fn refusal(why: Refusal) -> Text {
  match why {
    :own_works => "The street's own tiles and covers can't be changed."
    :too_few(:lid, _, _) => "That opening needs a lid, and there's none in the kit."
    :too_few(part, _, 0) => "There are no {part.name}s in the kit."
    :too_few(part, needed, left) =>
      "That needs {needed.with_noun(part.name)}, and the kit has {left}."
  }
}

pub fn outcome(given: Verdict) -> Text {
  if given.is_won { "Won with {given.tiles_used.with_noun("tile")}" } else { "Not yet" }
}

pub fn figure(given: Verdict) -> Text {
  match given.goal {
    :no_hops => if given.figure == 0 { "No hops" } else { given.figure.with_noun("hop") }
    :heavy_lid_reaches(_) => "Highest 130 kg lid: {given.figure / 10}.{given.figure % 10} tiles"
    :in_turn(_) => "Best run: {given.figure} in turn"
  }
}

pub table hint(challenge: Challenge) -> Str {
  :quiet_night     => "Give the air a way out before it reaches the lids. A trial shows which ones still hop."
  :old_faithful    => "Dig a drain that takes the rain, and leave the air just one way out."
  :hush_the_square => "The vaults are giant springs, and the water has only one way to the canal."
  :hush_the_row    => "There are five lids and only one vent, so they'll have to share it."
  :conga_line      => "Make four lids hop one after another, each next to the last. Their weights matter."
}
