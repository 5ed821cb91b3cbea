// Each street's own drawing, as the browser keeps it.
import json { Json }
import ./ground { Ground }
import ./sketch { Sketch, Street }

// The plans are checked as they're taken down, so one that breaks its kit doesn't spoil the others.
pub data Shelf { plans: Map<Text, Ground> = Map() }
Shelf is Json

pub fn Shelf.keep(edit self, drawing: Sketch) {
  // That street gets it back, and no other street's drawing changes.
  claim if @sketch_for(drawing.street()) returns kept { kept == drawing }
  claim every other: Street {
    other == drawing.street() or @plans.get(other.name()) == (old @plans).get(other.name())
  }

  @plans[drawing.street().name()] = drawing.plan
}

pub fn Shelf.sketch_for(self, street: Street) -> Sketch {
  claim result.street() == street
  claim if street is :challenge(rules) { rules.allows(result.plan) }

  untouched = Sketch.of(street)
  plan = @plans.get(street.name()) else return untouched
  if not plan.has_cover_on_each_shaft() { return untouched }
  if street is :challenge(rules) and not rules.allows(plan) { return untouched }
  Sketch { ..untouched, plan }
}
