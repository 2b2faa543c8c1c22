import test_tabs { BrowserTab, TestColor, css, open_blank_tab, open_tab, wait }

with test_tabs

// The window has the map's shape, at this many pixels to a meter.
const scale = 4.0

fn open_valley() -> BrowserTab {
  tab = open_blank_tab()
  tab.add_gpu()
  tab.resize(640, 400)
  tab.set_frame_rate(10)
  tab.visit("/")
  wait(300ms)
  tab
}

fn color(tab: BrowserTab, x: F64, y: F64) -> TestColor {
  tab.color_at(css("canvas"), x * scale, y * scale)
}

fn is_snow(seen: TestColor) -> Bool { seen.r > 140 and seen.b > 185 and seen.b > seen.r - 15 }
fn is_grass(seen: TestColor) -> Bool { seen.g > seen.r + 5 and seen.g > seen.b + 15 }
fn is_water(seen: TestColor) -> Bool { seen.b > seen.r + 40 and seen.r < 110 }

test "the first picture has snow in the hollows, pasture in the valley, and tarns" {
  set_time_limit(120s)
  tab = open_valley()
  expect is_snow(color(tab, 46, 25)) and is_snow(color(tab, 104, 18))
  expect is_grass(color(tab, 100, 58)) and is_grass(color(tab, 20, 68))
  expect is_water(color(tab, 43, 63)) and is_water(color(tab, 119, 42))
}

test "a browser without WebGPU is told so" {
  tab = open_tab("/")
  wait(100ms)
  expect tab.is_visible("This page needs WebGPU.")
}
