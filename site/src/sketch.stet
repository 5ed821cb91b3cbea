// What the player has made: one of the streets, and its ground as they've changed it.
import ./ground { Ground }
import ./scenes { Scene }

pub data Sketch { scene: Scene, plan: Ground }

pub fn Sketch.of(scene: Scene) -> Sketch { Sketch { scene, plan: scene.plan() } }
