// What the player has made: one of the streets, its ground as they've changed it, and the challenge
// that it's for, if any.
import json { Json }
import ./challenges { Challenge }
import ./ground { Ground }
import ./scenes { Scene }

// It's saved in the browser, and what's read back has to be something that the tools could make.
pub data Sketch { scene: Scene, plan: Ground, challenge: Challenge? = none }
  where plan.has_cover_on_each_shaft() and suits(challenge, scene, plan)

Sketch is Json

fn suits(challenge: Challenge?, scene: Scene, plan: Ground) -> Bool {
  rules = challenge else return true
  scene == rules.scene and rules.allows(plan)
}

pub fn Sketch.of(street: Street) -> Sketch {
  match street {
    :free(scene) => Sketch { scene, plan: scene.plan(), challenge: none }
    :challenge(challenge) => Sketch {
      scene: challenge.scene,
      plan: challenge.scene.plan(),
      challenge,
    }
  }
}

pub fn Sketch.is_untouched(self) -> Bool { @plan == @scene.plan() }

pub fn Sketch.street(self) -> Street {
  if @challenge is some(challenge) { :challenge(challenge) } else { :free(@scene) }
}

// A choice in the Street picker. A challenge is apart from the free street that it's set on.
pub type Street = free(Scene) | challenge(Challenge)

// What the picker calls it, and what its drawing is saved under.
pub fn Street.name(self) -> Str {
  match self {
    :free(scene) => scene.name
    :challenge(challenge) => challenge.name
  }
}

pub fn Street.named(name: Str) -> Street? {
  if Challenge.from_name(name) is some(challenge) { return :challenge(challenge) }
  :free(try Scene.from_name(name))
}
