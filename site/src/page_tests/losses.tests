// A whole herd starves, as a viewer would see it.
import test_tabs { BrowserTab, TestColor, becomes_true, css, wait }
import ./helpers {
  bites_so_far, click_at, color, followed, hold, is_ring, mouse_down, on_bull_78,
  open_paused_to_follow, pixel, point_at, row, rows, skip_ahead, window_middle, yellowness,
}

with test_tabs

// Paints over the whole valley, deeply enough to last the summer.
fn bury_valley(tab: BrowserTab) {
  tab.press("1")
  mouse_down(tab, [window_middle])
  for k in 0..84 {
    y = 1.0 + F64(k % 21) * 498.0 / 20.0
    for x in [1.0, 799.0] {
      point_at(tab, pixel(x, y))
      wait(100ms)
    }
  }

  tab.pointer_up()
}

fn seconds_left(tab: BrowserTab) -> Int? {
  note = try tab.texts(css(".note")).first()
  (try (try note.strip_prefix("Starving: ")).strip_suffix(" s left")).to_int()
}

// The colors around the middle of the window, where the camera has had the followed deer. It takes
// every pixel, since an antler is thin enough to lie between any that are skipped.
fn around_middle(tab: BrowserTab) -> List<TestColor> {
  List.filled_by(
    57 * 41,
    k => color(tab, window_middle + pixel(F64(k % 57 - 28), F64(k / 57 - 20))),
  )
}

// The camera would go back to the herd even in a pause, if it had let go of the place.
fn expect_camera_to_stay(tab: BrowserTab) {
  tab.press("p")
  skip_ahead(tab, 100ms)
  remains = around_middle(tab)
  expect not row(tab, window_middle, 70).any(is_ring)
  skip_ahead(tab, 5s)
  expect around_middle(tab) == remains
}

// In a sunbeam, snow is white, and dirt is darker than bone or else less yellow.
fn is_sunlit_bone(seen: TestColor) -> Bool { seen.r > 215 and yellowness(seen) > 60 }

// The light would depend on where and when he died, so this parts the clouds. Nothing melts in a
// pause.
fn expect_antler_until_painted(tab: BrowserTab) {
  for key in ["p", "3"] { tab.press(key) }
  hold(tab, window_middle, 1s)
  expect around_middle(tab).count(is_sunlit_bone) > 40
  tab.press("1")
  hold(tab, window_middle, 200ms)
  expect not around_middle(tab).any(is_sunlit_bone)
}

test "bury the pasture, and the followed deer's card counts down, and the herd is gone" {
  set_time_limit(80m)
  tab = open_paused_to_follow()
  click_at(tab, on_bull_78)
  expect followed(tab) == "Bull 78" and tab.texts(css(".count")) == ["84 deer, 0 starving"]
  bury_valley(tab)
  for _ in 0..2 { tab.click("Zoom in") }
  tab.press("f")
  while (seconds_left(tab) else 30) > 12 { wait(300ms) }
  tab.press("p")
  wait(400ms)
  left = seconds_left(tab) else panic("he isn't starving")
  expect 8 <= left <= 12 and tab.count(css(".mark")) == 0
  skip_ahead(tab, 1m)
  expect seconds_left(tab) == left and row(tab, window_middle, 70).any(is_ring)
  expect tab.texts(css(".headline")) == ["Hunger is thinning the herd."]

  tab.press("f")
  wait(1s * (left - 1))
  expect seconds_left(tab) is some(0..=2)
  wait(1500ms)
  expect tab.texts(css(".deer")) == ["Bull 78 Starved in year 1."]
  expect_camera_to_stay(tab)

  tab.press("f")
  expect becomes_true(20s, () => tab.texts(css(".count")) == ["0 deer, 0 starving"])
  expect tab.texts(css(".headline")) == ["The herd is gone. Reload to begin again."]
  expect tab.texts(css(".figures h2")) == ["Reindeer", "Flies"]
  wait(3s)
  expect_antler_until_painted(tab)
  expect tab.texts(css(".deer")) == ["Bull 78 Starved in year 1."]
  tab.click("Stop following")
  expect followed(tab) is none

  for key in ["p", "y"] { tab.press(key) }
  expect becomes_true(40s, () => rows(tab).size == 2)
  expect rows(tab) == ["2 0 0 0 0", "1 {bites_so_far(tab).with_commas()} 0 84 0"]
  expect tab.has_text(css(".date"), "Year 2 · Thaw")
  expect tab.texts(css(".headline")) == ["The herd is gone. Reload to begin again."]
}
