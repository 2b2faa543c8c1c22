import shading { Vec2, vec2 }
import ./touch { Tool }

const pasture = vec2(90, 58)
const great_drift = vec2(45, 25)

fn run_for(edit world: World, seconds: u16) {
  for _ in 0..Int(seconds) * 30 { world.step() }
}

fn hold(edit world: World, tool: Tool, at: Vec2, seconds: u8) {
  for _ in 0..Int(seconds) * 30 {
    world.touch(Touch.new(tool, at))
    world.step()
  }
}

fn warmth(world: World, at: Vec2) -> Int { world.air.weather.at(at).warmth }

test "painted snow chills the air over it, and nowhere else" {
  var painted = World.new(1), plain = World.new(1)
  hold(edit painted, :snow, pasture, 1)
  run_for(edit plain, 1)
  expect warmth(painted, pasture) <= 20 and warmth(plain, pasture) > 80
  expect warmth(painted, pasture + vec2(15, 0)) == warmth(plain, pasture + vec2(15, 0))
}

test "a quick stroke leaves snow all along it" {
  var world = World.new(1), stroke = Touch.new(:snow, vec2(60, 55))
  stroke.drag_to(vec2(110, 55))
  world.touch(stroke)
  expect every x in 60..110 { world.ground.squares.at(vec2(F32(x), 55)).whiteness() == 1 }
}

test "a breeze blows the way that it was dragged, cools the air, and dies down" {
  var world = World.new(1), stroke = Touch.new(:breeze, pasture + vec2(0, 10))
  before = warmth(world, pasture)
  stroke.drag_to(pasture - vec2(0, 10))
  world.touch(stroke)
  for _ in 0..3 { world.step() }
  expect world.air.weather.at(pasture).wind.y < -10 and warmth(world, pasture) < before - 50

  run_for(edit world, 12)
  expect world.air.parcels.at(pasture).gust.length() < 0.5
}

test "parting the clouds warms the ground, and melts snow faster" {
  var sunny = World.new(1), plain = World.new(1)
  hold(edit sunny, :sun, pasture, 1)
  hold(edit sunny, :sun, great_drift, 3)
  run_for(edit plain, 4)
  expect warmth(sunny, pasture) > warmth(plain, pasture) + 20
  expect sunny.ground.squares.at(great_drift).layers()
    < plain.ground.squares.at(great_drift).layers() - 0.7
}

test "summer shrinks the snow, and winter brings it back" {
  set_time_limit(120s)
  var world = World.new(1)
  early = world.ground.snow_cover()
  run_for(edit world, 200)
  expect early * 0.2 < world.ground.snow_cover() < early * 0.6

  run_for(edit world, 55)
  expect world.ground.snow_cover() > 0.95

  run_for(edit world, 105)
  expect early * 0.8 < world.ground.snow_cover() < early * 1.4
}
