const pasture = vec2(90, 58)
const summer = Season.at(165.0)

fn run_for(edit air: Air, ground: Ground, seconds: u8) {
  for _ in 0..Int(seconds) * 10 { air.step(ground, summer, 0.1) }
}

test "a breeze carries breath and the snow's cold downwind" {
  var ground = Ground.new()
  ground.heap_snow(pasture, 5, 2)
  var windy = Air.new(ground, summer)
  windy.breathe(pasture, 10)
  var still = copy windy
  windy.blow(pasture, 30, vec2(0, -1), 1)
  run_for(edit windy, ground, 1)
  run_for(edit still, ground, 1)

  (downwind, upwind) = (pasture - vec2(0, 9), pasture + vec2(0, 9))
  expect windy.parcels.at(downwind).breath > still.parcels.at(downwind).breath * 5
  expect windy.parcels.at(downwind).breath > windy.parcels.at(upwind).breath * 5
  expect windy.parcels.at(downwind).chill > 0.3 and still.parcels.at(downwind).chill < 0.01
  expect windy.parcels.at(upwind).chill < 0.01
}

test "parted clouds close again" {
  ground = Ground.new()
  var air = Air.new(ground, summer)
  air.part_clouds(pasture, 17, 1)
  run_for(edit air, ground, 5)
  expect air.weather.at(pasture).sunbeam > 0.5
  run_for(edit air, ground, 10)
  expect air.weather.at(pasture).sunbeam == 0
}

test "the warmth at a place is that of the air over it" {
  var ground = Ground.new()
  ground.heap_snow(vec2(91, 59), 1.2, 8)
  air = Air.new(ground, summer)
  expect air.warmth_at(vec2(90.1, 58.1)) == 20 and air.warmth_at(vec2(91.9, 59.9)) == 20
  for beside in [vec2(89.9, 59), vec2(92.1, 59), vec2(91, 57.9), vec2(91, 60.1)] {
    expect air.warmth_at(beside) > 80
  }
}
