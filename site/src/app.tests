import test_tabs { BrowserTab, TestColor, css, open_blank_tab, open_tab, wait }

with test_tabs

// The window has the map's shape, at this many pixels to a meter.
const scale = 4.0

fn open_valley() -> BrowserTab {
  tab = open_blank_tab()
  tab.add_gpu()
  tab.resize(640, 400)
  tab.set_frame_rate(10)
  tab.visit("/")
  wait(300ms)
  tab
}

fn color(tab: BrowserTab, x: F64, y: F64) -> TestColor {
  tab.color_at(css("canvas"), x * scale, y * scale)
}

fn is_snow(seen: TestColor) -> Bool { seen.r > 140 and seen.b > 185 and seen.b > seen.r - 15 }
fn is_grass(seen: TestColor) -> Bool { seen.g > seen.r + 5 and seen.g > seen.b + 15 }
fn is_water(seen: TestColor) -> Bool { seen.b > seen.r + 40 and seen.r < 110 }

test "the first picture has snow in the hollows, pasture in the valley, and tarns" {
  set_time_limit(120s)
  tab = open_valley()
  expect is_snow(color(tab, 46, 25)) and is_snow(color(tab, 104, 18))
  expect is_grass(color(tab, 100, 58)) and is_grass(color(tab, 20, 68))
  expect is_water(color(tab, 43, 63)) and is_water(color(tab, 119, 42))
}

fn brightness(seen: TestColor) -> Int { seen.r + seen.g + seen.b }

// Lets time pass without drawing, which is slow in software.
fn skip_ahead(tab: BrowserTab, time: Duration) {
  tab.set_gpu_drawing(false)
  wait(time)
  tab.set_gpu_drawing(true)
  wait(200ms)
}

fn hold(tab: BrowserTab, x: F64, y: F64, time: Duration) {
  tab.point_at(css("canvas"), x * scale, y * scale)
  tab.pointer_down()
  skip_ahead(tab, time)
  tab.pointer_up()
}

test "snow is painted under the pointer, and not across the valley" {
  set_time_limit(120s)
  tab = open_valley()
  hold(tab, 100, 58, 500ms)
  expect is_snow(color(tab, 100, 58)) and is_grass(color(tab, 20, 68))
}

test "the sun tool lights the ground under the pointer" {
  set_time_limit(120s)
  tab = open_valley()
  before = color(tab, 100, 58)
  tab.click("Sun")
  expect tab.texts(css(".hint"))
    == ["Hold to part the clouds. Sunlight wakes flies and melts snow."]
  hold(tab, 100, 58, 1s)
  expect brightness(color(tab, 100, 58)) > brightness(before) + 60
}

test "a browser without WebGPU is told so" {
  tab = open_tab("/")
  wait(100ms)
  expect tab.is_visible("This page needs WebGPU.")
}
