import test_tabs { BrowserTab, TestColor, css, open_blank_tab, open_tab, wait }

with test_tabs

// The window has the map's shape, at this many pixels to a meter.
const scale = 4.0

fn open_valley() -> BrowserTab {
  tab = open_blank_tab()
  tab.add_gpu()
  tab.resize(640, 400)
  tab.set_frame_rate(10)
  tab.set_gpu_drawing(false)
  tab.visit("/")
  skip_ahead(tab, 200ms)
  tab
}

fn color(tab: BrowserTab, x: F64, y: F64) -> TestColor {
  tab.color_at(css("canvas"), x * scale, y * scale)
}

// The brightest of a few pixels near a place, so that the flies over it don't count.
fn ground(tab: BrowserTab, x: F64, y: F64) -> TestColor {
  List.filled_by(5, k => color(tab, x + F64(k - 2) * 0.6, y)).sorted_by(brightness)[4]
}

fn is_snow(seen: TestColor) -> Bool { seen.r > 140 and seen.b > 185 and seen.b > seen.r - 15 }
fn is_grass(seen: TestColor) -> Bool { seen.g > seen.r + 5 and seen.g > seen.b + 15 }
fn is_water(seen: TestColor) -> Bool { seen.b > seen.r + 40 and seen.r < 110 }

test "the first picture has snow in the hollows, pasture in the valley, and tarns" {
  set_time_limit(120s)
  tab = open_valley()
  expect is_snow(ground(tab, 46, 25)) and is_snow(ground(tab, 104, 18))
  expect is_grass(ground(tab, 148, 56)) and is_grass(ground(tab, 20, 68))
  expect is_water(ground(tab, 43, 63)) and is_water(ground(tab, 119, 42))
}

fn brightness(seen: TestColor) -> Int { seen.r + seen.g + seen.b }

// Lets time pass, and then draws a frame. Drawing is slow in software, so it's otherwise off.
fn skip_ahead(tab: BrowserTab, time: Duration) {
  wait(time)
  tab.set_gpu_drawing(true)
  wait(100ms)
  tab.set_gpu_drawing(false)
}

fn hold(tab: BrowserTab, x: F64, y: F64, time: Duration) {
  tab.point_at(css("canvas"), x * scale, y * scale)
  tab.pointer_down()
  skip_ahead(tab, time)
  tab.pointer_up()
}

test "snow is painted under the pointer, and not across the valley" {
  set_time_limit(120s)
  tab = open_valley()
  hold(tab, 148, 56, 500ms)
  expect is_snow(ground(tab, 148, 56)) and is_grass(ground(tab, 20, 68))
}

test "the sun tool lights the ground under the pointer" {
  set_time_limit(120s)
  tab = open_valley()
  before = ground(tab, 148, 56)
  tab.click("Sun")
  expect tab.texts(css(".hint"))
    == ["Hold to part the clouds. Sunlight wakes flies and melts snow."]
  hold(tab, 148, 56, 1s)
  expect brightness(ground(tab, 148, 56)) > brightness(before) + 60
}

fn is_coat(seen: TestColor) -> Bool { seen.r > seen.g + 3 and seen.b < seen.r and seen.g < 125 }

test "each deer is drawn where it stands" {
  set_time_limit(120s)
  tab = open_valley()

  // The herd has hardly moved yet. A deer's flank is seen a little above its feet.
  adults = World.new(1).herd.members.filter(deer => deer.kind != :calf)
  drawn = adults.count(
    deer => is_coat(color(tab, F64(deer.at.x), F64(deer.at.y - deer.kind.size * 1.15)))
  )
  expect drawn > adults.size * 3 / 4
  expect adults.count(deer => is_coat(color(tab, F64(deer.at.x) - 55, F64(deer.at.y))))
    < adults.size / 8
}

// How many pixels of a strip that's 30 meters long are much darker than those on both sides.
fn specks_along(tab: BrowserTab, x: F64, y: F64) -> Int {
  row = List.filled_by(120, k => brightness(color(tab, x + F64(k) / scale, y)))
  List.filled_by(116, k => min(row[k], row[k + 4]) - row[k + 2]).count(dip => dip > 70)
}

test "flies speckle the air along the stream, and not the far fell" {
  set_time_limit(120s)
  tab = open_valley()
  expect specks_along(tab, 2, 52) + specks_along(tab, 128, 51) > 4
  expect specks_along(tab, 60, 4) == 0
}

test "a boulder stands in the tarn, and cotton grass flowers by the stream" {
  set_time_limit(120s)
  tab = open_valley()
  boulder = ground(tab, 113.5, 45.5)
  expect (boulder.r - boulder.b).abs() < 35 and (boulder.r - boulder.g).abs() < 20

  // The flowers are smaller than a pixel here, so they only make it paler.
  bog = List.filled_by(160, k => color(tab, 112.0 + F64(k % 40) / scale, 49.0 + F64(k / 40)))
  expect bog.count(seen => seen.b > 140 and seen.r > 160) > 2
}

test "a browser without WebGPU is told so" {
  tab = open_tab("/")
  wait(100ms)
  expect tab.is_visible("This page needs WebGPU.")
}

test "the world waits while the GPU is away, and keeps what was painted" {
  set_time_limit(120s)
  tab = open_valley()
  hold(tab, 148, 56, 300ms)
  tab.lose_gpu(missing_for: 3s)
  skip_ahead(tab, 5s)
  expect is_snow(ground(tab, 148, 56))
}

// Zooming doubles distances from the middle of the window, which is at (80, 50).
test "zooming in enlarges the valley, and the brush still lands under the pointer" {
  set_time_limit(120s)
  tab = open_valley()
  tab.press("p")
  tab.click("Zoom in")
  hold(tab, 20, 60, 300ms)
  expect is_snow(ground(tab, 20, 60)) and is_water(ground(tab, 156, 35))

  tab.click("Show all")
  skip_ahead(tab, 100ms)
  expect is_snow(ground(tab, 50, 55)) and not is_snow(ground(tab, 20, 60))
}

test "keys choose the tools and the pace" {
  set_time_limit(120s)
  tab = open_valley()
  pressed = css(`button[aria-pressed="true"]`)
  tab.press("2")
  expect tab.attribute(pressed, "aria-label") == "Breeze"
  tab.press("4")
  expect tab.texts(css(".hint")) == ["Tap a deer to see what it's weighing. Drag to look around."]
  tab.press("p")
  expect tab.attribute("Pause", "aria-pressed") == "true"
  tab.press("f")
  expect tab.attribute("Pause", "aria-pressed") == "false"
}
