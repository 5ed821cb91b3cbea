// What the player has made: one of the streets, its ground as they've changed it, and the challenge
// that it's for, if any.
import json { Json }
import ./challenges { Challenge }
import ./ground { Ground }
import ./scenes { Scene }

// It's saved in the browser, and what's read back has to be something that the tools could make.
pub data Sketch { scene: Scene, plan: Ground, challenge: Challenge? = none }
  where plan.has_cover_on_each_shaft() and suits(challenge, scene, plan)

Sketch is Json

fn suits(challenge: Challenge?, scene: Scene, plan: Ground) -> Bool {
  rules = challenge else return true
  scene == rules.scene and rules.allows(plan)
}

pub fn Sketch.of(scene: Scene) -> Sketch { Sketch { scene, plan: scene.plan(), challenge: none } }

pub fn Sketch.for_challenge(challenge: Challenge) -> Sketch {
  Sketch { scene: challenge.scene, plan: challenge.scene.plan(), challenge }
}

pub fn Sketch.untouched(self) -> Sketch { Sketch { ..self, plan: @scene.plan() } }

// What the Street picker calls it.
pub fn Sketch.name(self) -> Str {
  if @challenge is some(challenge) { challenge.name } else { @scene.name }
}
