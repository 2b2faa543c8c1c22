import shading { vec2 }
import ../world { run_for, run_starving }

test "a deer is tapped where its trunk is drawn, whether it runs, wades or lies down" {
  set_time_limit(120s)
  var world = World.new(1), seen = Set<Text>()
  for _ in 0..40 {
    for _ in 0..20 { world.step() }

    // Only a trunk is this thick, for the size of its deer.
    drawn = solid_things(world, 0, 0.03)
    for id, body in bodies(world, 0.03) {
      deer = world.herd.members[id]
      expect drawn.any(limb => {
        middle = (limb.from.at + limb.to.at) / 2
        limb.to.radius > deer.kind.size * 0.5
          and (vec2(middle.x, middle.y - middle.z * 0.82) - body).length() < 0.001
      })

      if deer.speed() > 5 { seen.add("runs") }
      if world.ground.wading_depth(deer.at) > 0.2 { seen.add("wades") }
      if deer.lying == 1 { seen.add("lies down") }
    }
  }

  expect seen.size == 3
}

fn body_of(world: World, id: Int) -> Vec2 {
  deer = world.herd.members[id]
  limbs.seen(figure.middle(deer, feet_of(deer, world, 0)))
}

test "a tap on a dead deer doesn't pick it, and one on any other picks that one" {
  var world = World.new(1)
  run_starving(edit world, [1, 77], 31)
  for id in 0..84 {
    picked = pick(Tap { at: body_of(world, id), reach: 3 }, world, 0)
    expect (picked == id) == (id != 1 and id != 77)
  }
}

// A deer's trunk, if it's drawn.
fn trunk_of(world: World, id: Int) -> Limb? {
  deer = world.herd.members[id]
  solid_things(world, 0, 0).first_where(limb => {
    limb.to.radius > deer.kind.size * 0.5
      and (limb.from.at.xy().mix(limb.to.at.xy(), 0.57) - deer.at).length() < 0.02
  })
}

test "a dead deer lies down, and fades within 10 seconds" {
  var world = World.new(1)
  run_starving(edit world, [77], 30)
  expect not world.herd.members[77].is_alive()
  trunks = List.filled_by(11, _ => {
    trunk = trunk_of(world, 77)
    run_for(edit world, 1)
    trunk
  })

  expect (trunks[0]?.to.at.z else 0) > 1.5 and (trunks[2]?.to.at.z else 9) < 0.7
  expect trunks[2]?.opacity == 1 and 0.3 < (trunks[6]?.opacity else 0) < 0.7
  expect trunks[10] is none
}
