// The keyboard alone, with its crosshair.
import shading { vec2 }
import test_tabs { BrowserTab, css }
import ./helpers {
  click_at, drag, east_pasture, followed, in_pixels, is_framed, is_snow, open_paused_to_follow,
  open_valley, pixel, row, skip_ahead,
}

with test_tabs

test "the keyboard alone can paint snow" {
  set_time_limit(5m)
  tab = open_valley()
  tab.press("p")
  tab.press("tab")
  tab.key_down("space")
  skip_ahead(tab, 500ms)
  expect row(tab, in_pixels(vec2(77, 50)), 30).count(is_snow) > 8
}

// The crosshair starts in the middle, and an arrow moves it by 20 pixels, which is four meters.
fn press_often(tab: BrowserTab, key: Str, times: Int) {
  for _ in 0..times { tab.press(key) }
}

test "the keyboard does with each tool what the mouse does" {
  set_time_limit(10m)
  tool = each("1", "2", "3", "4")
  seen = [false, true].map(by_keys => {
    tab = open_valley()
    tab.press(tool)
    if by_keys {
      tab.press("tab")
      press_often(tab, "left", 7)
      press_often(tab, "down", 5)
      tab.key_down("space")
      tab.press("down")
      tab.key_repeat("space")
      tab.key_up("space")
      tab.press("enter")
    } else {
      drag(tab, [pixel(260, 350), pixel(260, 370)])
      click_at(tab, pixel(260, 370))
    }

    skip_ahead(tab, 400ms)
    shown = (
      row(tab, in_pixels(vec2(48, 72)), 40),
      tab.texts(css(".deer h2")) + tab.texts(css(".flies li")),
    )
    tab.close()
    shown
  })

  expect seen[0] == seen[1]
}

test "the crosshair picks a deer by Space or Enter, and only one that's near" {
  set_time_limit(5m)
  key = each("space", "enter")
  tab = open_paused_to_follow()
  tab.press("tab")
  press_often(tab, "down", 2)
  press_often(tab, "left", 6)
  tab.press(key)
  expect followed(tab) is none
  press_often(tab, "right", 2)
  tab.press(key)
  expect followed(tab) == "Bull 78"
}

test "the keyboard zooms and moves the map, and lets go when the focus leaves" {
  set_time_limit(5m)
  tab = open_valley()
  for key in ["p", "4", "tab"] { tab.press(key) }
  expect tab.count(css(".crosshair")) == 1
  press_often(tab, "+", 10)
  for _ in 0..2 {
    tab.key_down("space")
    press_often(tab, "left", 21)
    press_often(tab, "down", 5)
    tab.press("tab")
    expect tab.count(css(".crosshair")) == 0
    tab.press("shift+tab")
    press_often(tab, "right", 20)
    press_often(tab, "up", 5)
    tab.key_up("space")
  }

  skip_ahead(tab, 100ms)
  expect is_framed(tab, vec2(96, 32), 5)
}

test "the crosshair stops at the window's edge, and a click puts it away" {
  set_time_limit(5m)
  tab = open_valley()
  tab.press("tab")
  press_often(tab, "left", 30)
  tab.press("right")
  box = tab.bounding_box(css(".crosshair"))
  expect pixel(box.x, box.y) + pixel(box.width, box.height) / 2.0 == pixel(20, 250)
  click_at(tab, east_pasture)
  expect tab.count(css(".crosshair")) == 0
}
