const great_drift = vec2(45, 25)
const pasture = vec2(90, 58)

// Lets the weather work on the ground from one time to another, with no animals about.
fn weather_for(edit ground: Ground, from: Int, to: Int) {
  var air = Air.new(ground, Season.at(F64(from)))
  for second in from..to {
    now = Season.at(F64(second))
    air.move_clouds(now, 1)
    air.step(ground, now, 0.1)
    ground.step(air, now, 1)
  }
}

fn showing_dirt(ground: Ground, at: Vec2) -> Int {
  column = ground.squares.at(at).snow
  column.dirt[column.top() else panic("no snow")]
}

test "winter hides a summer's marks, and the next summer shows them again" {
  set_time_limit(120s)
  var ground = Ground.new()
  weather_for(edit ground, 100, 300)
  for _ in 0..200 { ground.soil(great_drift) }
  expect showing_dirt(ground, great_drift) == snow.black

  weather_for(edit ground, 300, 360)
  expect showing_dirt(ground, great_drift) == 0

  var darkest = 0
  for time in 360..680 by 20 {
    weather_for(edit ground, time, time + 20)
    darkest = max(darkest, showing_dirt(ground, great_drift))
  }

  expect darkest == snow.black
}

test "winter hides the marks on a painted island" {
  var ground = Ground.new()
  ground.heap_snow(pasture, 8, 2.3)
  for _ in 0..200 { ground.soil(pasture) }
  weather_for(edit ground, 320, 360)
  expect showing_dirt(ground, pasture) == 0
}

test "any winter hides every mark that has room for a layer over it" (year: u8, x: u8, y: u8) {
  set_time_limit(120s)
  var ground = Ground.new()

  // This mound has every depth of snow, from none to the deepest.
  ground.heap_snow(vec2(F32(x), F32(y)) / 255 * field.size, 40, 12)
  for edit square in ground.squares.cells { square.snow.soil(snow.black) }
  before = ground.squares.cells
  start = Int(year) * 360
  weather_for(edit ground, start + 313, start + 360)
  for index, square in ground.squares.cells {
    if before[index].snow.top() == snow.layer_count - 1 { continue }
    if square.snow.top() is some(top) { expect square.snow.dirt[top] == 0 }
  }

  expect ground.snow_cover() > 0.9
}

test "winter adds to snow that's already deeper than its drifts" {
  var ground = Ground.new()
  ground.heap_snow(pasture, 8, 4)
  before = ground.squares.at(pasture).layers()
  weather_for(edit ground, 325, 350)
  expect before > 3 and ground.squares.at(pasture).layers() > before + 0.4
}

test "snow covers the pasture's food, and stains the ground as it goes if deer have stood on it" {
  var trodden = Ground.new()
  expect trodden.squares.at(pasture).food() > 0.5
  trodden.heap_snow(pasture, 20, 0.9)
  expect trodden.squares.at(pasture).food() == 0 and trodden.crop(pasture, 1) == 0

  var clean = copy trodden
  for _ in 0..200 { trodden.soil(pasture) }
  weather_for(edit trodden, 100, 170)
  weather_for(edit clean, 100, 170)
  expect trodden.squares.at(pasture).stain > 0.3 and clean.squares.at(pasture).stain == 0
  expect trodden.squares.at(pasture).food() > 0.5
}
