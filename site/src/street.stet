// A choice in the Street picker, each of which has a drawing of its own.
import ./challenges { Challenge }
import ./ground { Ground }
import ./scenes { Scene }

// A challenge is apart from the free street that's set in the same scene.
pub type Street = free(Scene) | challenge(Challenge)

pub fn Street.scene(self) -> Scene {
  match self {
    :free(scene) => scene
    :challenge(challenge) => challenge.scene
  }
}

pub fn Street.as_challenge(self) -> Challenge? {
  if self is :challenge(challenge) { challenge } else { none }
}

// Whether the tools could have made this plan here.
pub fn Street.allows(self, plan: Ground) -> Bool {
  if not plan.has_cover_on_each_shaft() { return false }
  rules = @as_challenge() else return true
  rules.allows(plan)
}

// It's only for the picker's options and for saving, which both need text.
pub fn Street.name(self) -> Str {
  match self {
    :free(scene) => scene.name
    :challenge(challenge) => challenge.name
  }
}

pub fn Street.named(name: Str) -> Street? {
  if Challenge.from_name(name) is some(challenge) { return :challenge(challenge) }
  :free(try Scene.from_name(name))
}
