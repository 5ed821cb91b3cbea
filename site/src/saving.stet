// All that the browser keeps. No other file knows the keys or how a drawing is laid out under them,
// and neither may change, since browsers hold what each earlier version saved.
//
// At first there was just one drawing, under "sketch". Then each challenge had its own too, under
// "challenges", and now every street's is there. So "sketch" is only needed to say which street to
// open on, but it keeps its old form, and an earlier version may have left a drawing only there.
import json { Json }
import storage
import ./challenges { Challenge }
import ./drawing { Drawing }
import ./ground { Ground }
import ./scenes { Scene }
import ./street { Street }
import ./wins { Win }

// A drawing, as it's saved under "sketch". One from before the challenges has no `challenge`.
data Sketch { scene: Scene, plan: Ground, challenge: Challenge? = none }
  where street_of(scene, challenge).scene() == scene and street_of(scene, challenge).allows(plan)

Sketch is Json

fn street_of(scene: Scene, challenge: Challenge?) -> Street {
  if challenge is some(played) { :challenge(played) } else { :free(scene) }
}

fn Sketch.of(drawing: Drawing) -> Sketch {
  Sketch {
    scene: drawing.street.scene(),
    plan: drawing.plan,
    challenge: drawing.street.as_challenge(),
  }
}

fn Sketch.drawing(self) -> Drawing {
  Drawing { street: street_of(@scene, @challenge), plan: @plan }
}

// Each street's plan, as they're saved under "challenges". They're checked as they're taken down,
// so one that breaks its kit doesn't spoil the others.
data Shelf { plans: Map<Text, Ground> = Map() }
Shelf is Json

fn Shelf.keep(edit self, drawing: Drawing) {
  // That street gets it back, and no other street's drawing changes.
  claim if @drawing_on(drawing.street) returns kept { kept == drawing }
  claim every other: Street {
    other == drawing.street or @plans.get(other.name()) == (old @plans).get(other.name())
  }

  @plans[drawing.street.name()] = drawing.plan
}

fn Shelf.drawing_on(self, street: Street) -> Drawing {
  claim result.street == street
  claim if street is :challenge(rules) { rules.allows(result.plan) }

  if @plans.get(street.name()) is some(plan) and street.allows(plan) {
    return Drawing { street, plan }
  }

  Drawing.untouched(street)
}

live sketch_slot = storage.slot("sketch", Sketch.of(Drawing.untouched(:free(:cloudburst))))
live shelf_slot = storage.slot("challenges", Shelf {})
live won = storage.records<Win>("wins")

pub live all_wins = @won.all.values()

// The last drawing that any tab went to or changed, which stands in until `reopen` has run.
pub fn last_shown() -> Drawing { @sketch_slot.value.drawing() }

// Returns the drawing to open on. If it isn't on the shelf yet, it's put there first.
pub fn reopen() -> Drawing {
  last = last_shown()
  if not last.is_untouched() { @shelf_slot.change(it => it.keep(last)) }
  visit(last.street)
}

// Returns a street's latest drawing, from whichever tab, and changes none. The page will next open
// on that street.
pub fn visit(street: Street) -> Drawing {
  @shelf_slot.read_again()
  latest = @shelf_slot.value.drawing_on(street)
  @sketch_slot.set(Sketch.of(latest))
  latest
}

pub fn keep(changed: Drawing) {
  @shelf_slot.change(it => it.keep(changed))
  @sketch_slot.set(Sketch.of(changed))
}

pub fn keep_win(win: Win) { @won.set(win.key(), win) }
