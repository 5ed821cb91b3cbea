import ./easel { Easel }
import ./ground { Tile }

// The text that the page saved before it had challenges.
fn as_saved_before(scene: Scene, plan: Ground) -> Text {
  "\{\"scene\":\"{scene.name}\",\"plan\":{json.encode(plan)}}"
}

fn read_as(challenge: Challenge, scene: Scene, plan: Ground) -> Sketch? {
  json.try_decode<Sketch>(
    "\{\"challenge\":\"{challenge.name}\"," + as_saved_before(scene, plan)[1..]
  )
}

test "a drawing from before the challenges opens as a free street" {
  plan = Scene.geysers.plan()
  expect json.try_decode<Sketch>(as_saved_before(:sleepless, plan))
    == Sketch { scene: :sleepless, plan, challenge: none }
}

test "a saved drawing opens only on its challenge's street, within its kit, with the works intact" {
  plan = Easel.solved(:quiet_night).plan
  expect read_as(:quiet_night, :sleepless, plan)?.plan == plan
  expect read_as(:quiet_night, :geysers, plan) is none

  var cheat = copy plan
  match each(0..4) {
    0 => for column in 0..3 { cheat.dig(Tile { column, row: 4 }) }
    1 => cheat.set_cover(3, :vent)
    2 => cheat.set_cover(2, :lid(:heavy))
    else => cheat.fill(Tile { column: 5, row: 2 })
  }

  expect read_as(:quiet_night, :sleepless, cheat) is none
}
