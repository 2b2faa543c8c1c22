// Zooming and moving the map, and that a pinch leaves no mark.
import shading { Vec2, vec2 }
import test_tabs { BrowserTab, css, wait }
import ./helpers {
  Pixel, click_at, date_line, drag, east_pasture, finger_down, finger_move, followed, ground_color,
  hold, in_pixels, is_framed, is_grass, is_snow, is_water, on_bull_78, open_paused_to_follow,
  open_valley, opening_date, pixel, skip_ahead,
}

with test_tabs

// Zooming doubles distances from the middle of the window, which is at (80, 50).
test "zooming in enlarges the valley, and the brush still lands under the pointer" {
  set_time_limit(5m)
  tab = open_valley()
  tab.press("p")
  tab.click("Zoom in")
  hold(tab, pixel(100, 300), 300ms)
  expect is_snow(ground_color(tab, pixel(100, 300)))
    and is_water(ground_color(tab, pixel(780, 175)))

  tab.click("Show all")
  skip_ahead(tab, 100ms)
  expect is_snow(ground_color(tab, in_pixels(vec2(50, 55))))
    and not is_snow(ground_color(tab, pixel(100, 300)))
}

test "the wheel zooms in and out, and a drag with the Follow tool moves the map" {
  set_time_limit(5m)
  tab = open_valley()
  tab.press("p")
  tab.click("Follow")

  // The wheel is turned over the middle, and stops at five times the size. That leaves (64, 40) in
  // the corner, and 25 pixels to a meter.
  for _ in 0..20 { tab.scroll_by(css("canvas"), 0.0, -100.0) }
  for _ in 0..2 { drag(tab, [pixel(700, 200), pixel(300, 300)]) }

  // The view stays where it's put, and doesn't drift back to the herd. No drag was taken for a tap.
  skip_ahead(tab, 2s)
  expect is_framed(tab, vec2(96, 32), 5) and not is_framed(tab, vec2(98, 31), 5)
  expect tab.is_disabled("Zoom in") and tab.count(css(".deer")) == 0

  for _ in 0..20 { tab.scroll_by(css("canvas"), 0.0, 100.0) }
  skip_ahead(tab, 100ms)
  expect is_framed(tab, Vec2.zero(), 1)
}

// ## Pinches

test "two fingers zoom and move the map even with a brush in hand, and one finger paints" {
  set_time_limit(5m)
  tab = open_valley(has_touch_screen: true)
  tab.press("p")

  // They spread from 100 pixels apart to 300, about (120, 24).
  finger_down(tab, pixel(550, 120), finger: 1)
  finger_down(tab, pixel(650, 120), finger: 2)
  finger_move(tab, pixel(450, 120), finger: 1)
  finger_move(tab, pixel(750, 120), finger: 2)
  skip_ahead(tab, 100ms)
  expect is_framed(tab, vec2(80, 16), 3)

  // Both slide up by 105 pixels, which is seven meters.
  finger_move(tab, pixel(450, 15), finger: 1)
  finger_move(tab, pixel(750, 15), finger: 2)
  tab.finger_up(finger: 1)
  tab.finger_up(finger: 2)
  skip_ahead(tab, 2s)
  expect is_framed(tab, vec2(80, 23), 3)

  // This stroke is by the stream, from (100, 47) to (104, 47).
  expect not is_snow(ground_color(tab, pixel(330, 360)))
  finger_down(tab, pixel(300, 360))
  finger_move(tab, pixel(360, 360))
  wait(300ms)
  tab.finger_up()
  skip_ahead(tab, 100ms)
  expect is_snow(ground_color(tab, pixel(330, 360))) and is_framed(tab, vec2(80, 23), 3)
}

test "a pinch leaves no snow where its first finger landed" {
  set_time_limit(5m)
  tab = open_valley(has_touch_screen: true)
  tab.press("p")
  finger_down(tab, east_pasture, finger: 1)
  wait(100ms)
  finger_down(tab, east_pasture - pixel(100, 0), finger: 2)
  tab.finger_up(finger: 1)
  tab.finger_up(finger: 2)
  skip_ahead(tab, 300ms)
  expect is_grass(ground_color(tab, east_pasture))

  // A finger that stays there alone does, without waiting to be lifted.
  finger_down(tab, east_pasture)
  skip_ahead(tab, 300ms)
  expect is_snow(ground_color(tab, east_pasture))
}

// One finger lands on the valley, and is dragged up and to the right. The other lands on the left
// edge of a part of the page, `lag` later, or that much earlier if it's negative.
fn pinch_across(tab: BrowserTab, at: Pixel, part: Str, lag: Duration) {
  halfway_down = tab.bounding_box(part).height / 2.0
  if lag < 0ms {
    tab.finger_down(part, 2.0, halfway_down, finger: 2)
    wait(0ms - lag)
  }

  finger_down(tab, at, finger: 1)
  if lag >= 0ms {
    wait(lag)
    tab.finger_down(part, 2.0, halfway_down, finger: 2)
  }

  finger_move(tab, at + pixel(60, -200), finger: 1)
  wait(300ms)
  for finger in [1, 2] { tab.finger_up(finger: finger) }
}

test "a pinch with a finger on the book or the toolbar leaves no snow, and one finger still works" {
  set_time_limit(10m)
  tab = open_valley(has_touch_screen: true)
  tab.press("p")
  tab.resize(390, 844)
  tab.tap("Years")
  expect date_line(tab) == opening_date
  for part in [css(".book"), css(".toolbar .panel")] {
    for lag in [30ms, 0ms - 30ms] {
      pinch_across(tab, pixel(200, 560), part, lag)
      expect date_line(tab) == opening_date
    }
  }

  // A finger that has pressed a button and been lifted is no part of a pinch.
  tab.tap("Years")
  expect tab.count(css(".years")) == 0
  finger_down(tab, pixel(200, 560))
  finger_move(tab, pixel(260, 360))
  tab.finger_up()
  expect date_line(tab) != opening_date
}

test "two fingers within a fifth of a second leave no mark, wherever the other one lands" {
  set_time_limit(20m)
  tab = open_paused_to_follow(has_touch_screen: true)
  click_at(tab, on_bull_78)
  for key in ["1", "y"] { tab.press(key) }
  expect followed(tab) == "Bull 78" and tab.is_disabled("Zoom out")

  var buttons: List<Text> = ["Snow", "Breeze", "Sun", "Follow", "Years", "Pause", "Fast forward"]
  buttons += ["Stop following", "Zoom in", "Zoom out", "Show all"]
  expect buttons.size == tab.count(css("button"))
  panels = [".deer", ".years", ".years tbody", ".toolbar .panel"].map(part => css(part))
  for part in panels + buttons {
    for lag in [0ms - 200ms, 0ms, 200ms] { pinch_across(tab, pixel(300, 400), part, lag) }
    expect (part, date_line(tab)) == (part, opening_date)
  }

  // Fingers that land farther apart than that are a stroke, beside a finger that's resting.
  pinch_across(tab, pixel(300, 400), css(".years"), 0ms - 210ms)
  expect date_line(tab) != opening_date
}

test "a finger that has been in a pinch paints nothing once it's alone again" {
  set_time_limit(5m)
  tab = open_valley(has_touch_screen: true)
  tab.press("p")
  tab.resize(390, 844)
  expect date_line(tab) == opening_date
  finger_down(tab, pixel(200, 560))
  finger_move(tab, pixel(260, 360))
  wait(100ms)
  finger_down(tab, pixel(100, 500), finger: 2)
  finger_down(tab, pixel(300, 600), finger: 3)
  for finger in [2, 3] { tab.finger_up(finger: finger) }
  finger_move(tab, pixel(100, 360))
  wait(500ms)
  tab.finger_up()
  expect date_line(tab) == opening_date
}
