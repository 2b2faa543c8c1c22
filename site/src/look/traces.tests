import ../air { Air }
import ../season { Season }
import ../world { World }

test "relics come to light as the snow melts" {
  var ground = Ground.new(), early = List<Limb>(), late = List<Limb>()
  add_relics(edit early, ground)
  summer = Season.at(150.0)
  for _ in 0..6 { ground.step(Air.new(ground, summer), summer, 45) }
  add_relics(edit late, ground)

  // At first there are just three antlers, in the shallowest snow.
  expect early.size == shed_antler.size * 3 and late.size > shed_antler.size * 8
}

fn drawn(ground: Ground) -> List<Limb> {
  var all = List<Limb>()
  add_relics(edit all, ground)
  all
}

fn drawn_near(ground: Ground, at: Vec2) -> List<Limb> {
  drawn(ground).filter(limb => (limb.from.at.xy() - at).length() < 3)
}

// The time is in seconds from the opening.
fn run_until(edit world: World, time: F64) {
  while world.time < season.opening_time + time { world.step() }
}

test "each winter hides every relic, and an antler shows again when that snow has melted" {
  set_time_limit(5m)
  var world = World.new(1)
  place = vec2(28.9, 85.3)
  run_until(edit world, 210.0)
  antler = drawn_near(world.ground, place)
  expect antler.size == shed_antler.size and world.ground.squares.at(place).layers() < 0.1

  run_until(edit world, 257.0)
  expect drawn(world.ground).is_empty()
  expect 1.4 < world.ground.squares.at(place).layers() < 1.6

  while world.ground.squares.at(place).layers() >= 0.2 {
    expect drawn_near(world.ground, place).is_empty()
    world.step()
  }

  expect drawn_near(world.ground, place).size == shed_antler.size
  run_until(edit world, 400.0)
  expect drawn_near(world.ground, place) == antler

  for winter in 1..3 {
    run_until(edit world, 257.0 + F64(winter) * season.year_seconds)
    expect drawn(world.ground).is_empty()
  }
}
