import ../body { Body }
import ../deer { Activity, Neighbors }

// A cow that has been going about this alone for some steps, with its goal to the east.
fn cow_after(steps: Int, activity: Activity, distance: F32) -> List<Joint> {
  start = vec2(20, 50)
  var cow = Deer { ..Deer.new(:cow, 0, start), activity, goal: start + vec2(distance, 0) }
  for _ in 0..steps {
    alone = Neighbors { push: Vec2.zero(), flow: cow.velocity, crowd: 0 }
    cow.walk(Body.new(body.full), alone, 1.0 / 30.0)
  }

  var all = List<Limb>()
  add(edit all, cow, Vec3.zero(), 0)
  all.flat_map(limb => [limb.from, limb.to])
}

fn back_height(joints: [Joint]) -> F32 {
  joints.max_by(joint => joint.radius)?.at.z else panic("no joints")
}

fn muzzle_height(joints: [Joint]) -> F32 {
  joints.filter(joint => joint.radius > 0.12).max_by(joint => joint.at.x)?.at.z
    else panic("no joints")
}

test "a deer grazes with its head down, runs with it up, and lies down on the snow" {
  (grazing, running) = (cow_after(120, :foraging, 0), cow_after(120, :fleeing, 100))
  expect muzzle_height(grazing) < 0.3 and muzzle_height(running) > 1.5
  expect back_height(grazing) > 1.4 and back_height(cow_after(120, :cooling, 0)) < 0.7
}

test "a deer's hooves swing as it runs, and not as it stands" {
  distance: F32 = each(0, 100)
  reaches = List.filled_by(30, k => {
    cow_after(90 + k, :fleeing, distance).first_where(joint => joint.color == hoof)?.at.x
      else panic("no hoof")
  })

  expect reaches.any(reach => (reach - reaches[0]).abs() > 0.5) == (distance > 0)
}
