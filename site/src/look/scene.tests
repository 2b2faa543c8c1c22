import shading { vec2 }

test "a deer is tapped where its trunk is drawn, whether it runs, wades or lies down" {
  set_time_limit(120s)
  var world = World.new(1), seen = Set<Text>()
  for _ in 0..40 {
    for _ in 0..20 { world.step() }

    // Only a trunk is this thick, for the size of its deer.
    drawn = solid_things(world, 0, 0.03)
    for id, body in bodies(world, 0.03) {
      deer = world.herd.members[id]
      expect drawn.any(limb => {
        middle = (limb.from.at + limb.to.at) / 2
        limb.to.radius > deer.kind.size * 0.5
          and (vec2(middle.x, middle.y - middle.z * 0.82) - body).length() < 0.001
      })

      if deer.speed() > 5 { seen.add("runs") }
      if world.ground.wading_depth(deer.at) > 0.2 { seen.add("wades") }
      if deer.lying == 1 { seen.add("lies down") }
    }
  }

  expect seen.size == 3
}
