// A drawing's trial, in one cloudburst. It makes its own world, and is told nothing of the weather,
// the player's hand or the clock, so the same drawing always gets the same verdict.
import ./challenges { Challenge }
import ./dance { Clang }
import ./ground { Ground }
import ./verdict { Verdict }
import ./world { World }

pub const seconds = 25
const steps_per_second = 60

pub type Trial {
  challenge: Challenge,
  tiles_used: Int,
  steps_left: Int = seconds * steps_per_second,
}

pub fn Trial.begin(challenge: Challenge, plan: Ground) -> (Trial, World) {
  (
    Trial { challenge, tiles_used: challenge.spent_on(plan).tiles },
    World.before_rain(challenge.scene, plan),
  )
}

// It's rounded up, so it's 0 only when the trial is over.
pub fn Trial.seconds_left(self) -> Int { @steps_left.ceil_div(steps_per_second) }

// Returns the lids that have landed.
pub fn Trial.step(edit self, edit world: World) -> ignorable List<Clang> {
  require @steps_left > 0
  claim @steps_left == old @steps_left - 1

  // It's one ordinary step of the world, with no hand on the cloud.
  claim World.step.calls.size == 1
  claim before World.step(hand_x: hand) { hand is none }

  // Left to itself, the cloud would begin its next burst just as the trial ends.
  @steps_left -= 1
  world.step(if @seconds_left() > 1 { :bursts } else { :dry }, none)
}

// It's none until the last step.
pub fn Trial.verdict(self, world: World) -> Verdict? {
  claim (result is none) == (@steps_left > 0)
  claim if result is some(given) and given.goal == :no_hops {
    given.hops_by_column.sum() == given.figure
  }

  if @steps_left > 0 { return none }
  Verdict.of(@challenge.goal, world.score(), @tiles_used)
}
