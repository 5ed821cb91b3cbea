// What the player has made: one of the streets, and its ground as they've changed it.
import json { Json }
import ./ground { Ground }
import ./scenes { Scene }

// It's saved in the browser, and what's read back has to be something that the tools could make.
pub data Sketch { scene: Scene, plan: Ground } where plan.has_cover_on_each_shaft()
Sketch is Json

pub fn Sketch.of(scene: Scene) -> Sketch { Sketch { scene, plan: scene.plan() } }
