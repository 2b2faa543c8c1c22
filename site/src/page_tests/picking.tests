// Which deer a tap picks.
import shading { vec2 }
import test_tabs { css, wait }
import ../world { World }
import ./helpers {
  click_at, copy_that_shows, drag, finger_down, followed, in_pixels, is_framed, middle_of_trunk,
  on_bull_78, open_paused_to_follow, open_valley, pixel, point_at, skip_ahead, window_middle,
}

with test_tabs

const empty_fell = in_pixels(vec2(152, 8))

test "a click on the empty fell picks no deer, and lets go of none" {
  set_time_limit(5m)
  tab = open_paused_to_follow()
  click_at(tab, empty_fell)
  expect followed(tab) is none
  click_at(tab, on_bull_78)
  expect followed(tab) == "Bull 78"

  // His card is over the first place now.
  click_at(tab, in_pixels(vec2(70, 5)))
  expect followed(tab) == "Bull 78"
}

test "the right button picks no deer, and a finger does" {
  set_time_limit(5m)
  tab = open_paused_to_follow(has_touch_screen: true)
  point_at(tab, on_bull_78)
  tab.right_click(css("canvas"))
  expect followed(tab) is none
  finger_down(tab, on_bull_78)
  tab.finger_up()
  expect followed(tab) == "Bull 78"
}

test "a click on the empty fell doesn't move a map that's zoomed in" {
  set_time_limit(5m)
  tab = open_paused_to_follow()
  for _ in 0..20 { tab.scroll_by(css("canvas"), 0.0, -100.0) }
  for _ in 0..2 { drag(tab, [pixel(700, 200), pixel(300, 300)]) }
  click_at(tab, pixel(700, 100))
  skip_ahead(tab, 2s)
  expect is_framed(tab, vec2(96, 32), 5)
}

test "wherever a tap falls, it picks the nearest deer within 24 pixels, or changes nothing" {
  set_time_limit(10m)
  tab = open_valley()

  // After the longer time the herd is scattered, and many are lying on the snow.
  tab.press("f")
  wait(each(0s, 5s))
  for key in ["p", "4"] { tab.press(key) }
  var expected = followed(tab), hits = 0, misses = 0
  world = copy_that_shows(tab)
  middles = List.filled_by(world.herd.members.size, id => middle_of_trunk(world, id))
  for k in 0..84 {
    at = middles[k] + shading.direction(F32(k) * 2.4) * F32(2 + k % 12)
    near = List.filled_by(84, id => ((middles[id] - at).length(), id)).sorted_by(pair => pair.0)
    (distance, id) = near[0]

    // The copy may be a step out, so this leaves out close calls, as well as the card and buttons.
    if (distance - 4.8).abs() < 0.3 or (distance < 4.8 and near[1].0 - distance < 0.5) { continue }
    if at.y < 1 or at.y > 88 or at.x < 1 or at.x > 159 or (at.x > 109 and at.y < 38) { continue }

    if distance < 4.8 {
      expected = "{world.herd.members[id].kind.title} {id + 1}"
      hits += 1
    } else {
      misses += 1
    }

    click_at(tab, in_pixels(at))
    expect followed(tab) == expected
  }

  expect hits >= 10 and misses >= 5
}

test "a tap reaches 24 pixels with the whole map in view, and 3 m when that's farther" {
  set_time_limit(5m)
  tab = open_paused_to_follow()

  // No other deer is to the west of Bull 78.
  world = World.new(1)
  middle = middle_of_trunk(world, 77)
  click_at(tab, in_pixels(middle) - pixel(30, 0))
  expect followed(tab) is none
  click_at(tab, in_pixels(middle) - pixel(20, 0))
  expect followed(tab) == "Bull 78"

  // At 20 pixels to a meter, the camera centers on his feet, even after a stray click in the
  // corner. A drag there and back then holds it.
  for _ in 0..2 { tab.click("Zoom in") }
  wait(3s)
  click_at(tab, pixel(20, 480))
  wait(3s)
  drag(tab, [window_middle, window_middle + pixel(50, 0), window_middle])
  tab.click("Stop following")
  enlarged = window_middle + in_pixels(middle - world.herd.members[77].at, zoom: 4)
  click_at(tab, enlarged - pixel(80, 0))
  expect followed(tab) is none
  click_at(tab, enlarged - pixel(50, 0))
  expect followed(tab) == "Bull 78"
}

test "a stray tap doesn't undo a good one in the same frame" {
  set_time_limit(5m)
  tab = open_paused_to_follow()
  for at in [on_bull_78, empty_fell] { click_at(tab, at) }
  expect followed(tab) == "Bull 78"
}
