// Each challenge's own drawing, as the browser keeps it.
import json { Json }
import ./challenges { Challenge }
import ./ground { Ground }
import ./sketch { Sketch }

// The plans are checked as they're taken down, so one that breaks its kit doesn't spoil the others.
pub data Shelf { plans: Map<Text, Ground> = Map() }
Shelf is Json

pub fn Shelf.keep(edit self, challenge: Challenge, take plan: Ground) {
  @plans[challenge.name] = plan
}

pub fn Shelf.sketch_for(self, challenge: Challenge) -> Sketch {
  claim result.challenge == challenge and challenge.allows(result.plan)

  untouched = Sketch.for_challenge(challenge)
  plan = @plans.get(challenge.name) else return untouched
  if not plan.has_cover_on_each_shaft() or not challenge.allows(plan) { return untouched }
  Sketch { ..untouched, plan }
}
