// What each tool does to the picture, and the keys that choose them.
import shading { vec2 }
import test_tabs { css, wait }
import ./helpers {
  brightness, east_pasture, ground_color, hold, in_pixels, is_grass, is_snow, mouse_down,
  open_valley, row, skip_ahead, west_pasture,
}

with test_tabs

test "snow is painted under the pointer, and not across the valley" {
  set_time_limit(5m)
  tab = open_valley()
  expect tab.texts(css(".hint")) == ["Drag to paint snow. Flies can't cross a broad band of it."]
  hold(tab, east_pasture, 500ms)
  expect is_snow(ground_color(tab, east_pasture)) and is_grass(ground_color(tab, west_pasture))
}

test "the sun tool lights the ground under the pointer" {
  set_time_limit(5m)
  tab = open_valley()
  before = ground_color(tab, east_pasture)
  tab.click("Sun")
  expect tab.texts(css(".hint"))
    == ["Hold to part the clouds. Sunlight wakes flies and melts snow."]
  hold(tab, east_pasture, 1s)
  expect brightness(ground_color(tab, east_pasture)) > brightness(before) + 60
}

test "a breeze draws streaks where it's dragged" {
  set_time_limit(5m)
  tab = open_valley()
  tab.click("Breeze")
  before = row(tab, in_pixels(vec2(44, 74)), 80).count(seen => seen.b > 150)

  // It blows from north to south, so its streaks cross the row.
  mouse_down(tab, [in_pixels(vec2(52, 66)), in_pixels(vec2(52, 74))])
  skip_ahead(tab, 600ms)
  expect row(tab, in_pixels(vec2(44, 74)), 80).count(seen => seen.b > 150) > before + 3
}

// How bright the ground is after the sun tool has been held on it for a moment.
fn brightness_of_brief_sun(frame_rate: Int, is_paused: Bool) -> Int {
  tab = open_valley()
  tab.press("3")
  if is_paused { tab.press("p") }
  tab.set_frame_rate(frame_rate)
  wait(100ms)
  mouse_down(tab, [east_pasture])
  wait(200ms)
  tab.pointer_up()
  tab.set_frame_rate(10)
  skip_ahead(tab, 100ms)
  seen = brightness(ground_color(tab, east_pasture))
  tab.close()
  seen
}

test "a tool is as strong in a pause as in play, on a slow screen or a fast one" {
  set_time_limit(40m)
  usual = brightness_of_brief_sun(10, false)
  for (frame_rate, is_paused) in [(10, true), (144, true), (144, false)] {
    expect (brightness_of_brief_sun(frame_rate, is_paused) - usual).abs() < 15
  }
}

// ## Shortcuts

test "keys choose the tools and the pace" {
  set_time_limit(5m)
  tab = open_valley()
  pressed = css(`button[aria-pressed="true"]`)
  tab.press("2")
  expect tab.attribute(pressed, "aria-label") == "Breeze"
  tab.press("4")
  expect tab.texts(css(".hint")) == ["Tap a deer to see what it's weighing. Drag to look around."]
  tab.press("p")
  expect tab.attribute("Pause", "aria-pressed") == "true"
  tab.press("f")
  expect tab.attribute("Pause", "aria-pressed") == "false"
}

test "Fast forward is still on after a pause" {
  set_time_limit(5m)
  tab = open_valley()
  for key in ["f", "p", "p"] { tab.press(key) }
  expect tab.attribute("Pause", "aria-pressed") == "false"
  expect tab.attribute("Fast forward", "aria-pressed") == "true"
}

test "holding P a little too long still pauses" {
  set_time_limit(5m)
  tab = open_valley()
  tab.key_down("p")
  tab.key_repeat("p")
  tab.key_up("p")
  expect tab.attribute("Pause", "aria-pressed") == "true"
}

test "any shortcut acts once, however long it's held" {
  set_time_limit(5m)
  tab = open_valley()
  for label in ["Snow", "Breeze", "Sun", "Follow", "Years", "Pause", "Fast forward"] {
    key = tab.attribute(label, "data-tip-keys")?.lower_ascii() else panic("it has no key")
    tab.key_down(key)
    for _ in 0..3 {
      tab.key_repeat(key)
      expect tab.attribute(label, "aria-pressed") == "true"
    }

    tab.key_up(key)
  }
}
