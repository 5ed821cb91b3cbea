// Puffs of mist, which show where air has burst out and water has hit the canal. They're only for
// show: the specks that made them have already been counted out.
import ./physics { step_seconds }
import ./specks { Point, Speck, point }

const lifetime = 1.1

// `age` runs from 0.0 to 1.0.
pub data Puff { at: Point, velocity: Point, shade: F64, age: F64 = 0.0 }

pub type Mist { pub readonly puffs: List<Puff> = [] }

pub fn Mist.new() -> Mist { Mist {} }

pub fn Mist.step(edit self, escaped_air: [Speck], spilled_water: [Speck]) {
  for speck in escaped_air {
    spread = point((speck.shade - 0.5) * speck.velocity.y * 0.7, 0.0)
    @puffs.push(Puff { at: speck.at, velocity: speck.velocity * 0.8 + spread, shade: speck.shade })
  }

  // A splash from every drop would hide the canal.
  for speck in spilled_water.filter(speck => speck.shade < 0.2) {
    rebound = point(speck.velocity.x * 0.3, -4.0 - speck.shade * 70.0)
    @puffs.push(Puff { at: speck.at, velocity: rebound, shade: speck.shade * 5.0, age: 0.15 })
  }

  for edit puff in @puffs {
    puff.velocity = puff.velocity.mix(point(1.5, -2.0), 0.08)
    puff.at += puff.velocity * step_seconds
    puff.age += step_seconds / lifetime
  }

  @puffs.retain(puff => puff.age < 1.0)
}
