// What the page says and does with no GPU, and while one is away.
import shading { vec2 }
import test_tabs { BrowserTab, TestColor, css, open_tab, wait }
import ./helpers {
  click_at, color, copy_that_shows, date_line, drag, east_pasture, finger_down, finger_move,
  followed, ground_color, hold, in_pixels, is_snow, mouse_down, on_bull_78, open_paused_to_follow,
  open_valley, opening_date, pixel, point_at, skip_ahead,
}

with test_tabs

test "a browser without WebGPU is told so" {
  tab = open_tab("/")
  wait(100ms)
  expect tab.is_visible("This page needs WebGPU.")
}

test "the world waits while the GPU is away, and keeps what was painted" {
  set_time_limit(5m)
  tab = open_valley()
  hold(tab, east_pasture, 300ms)
  tab.lose_gpu(missing_for: 3s)
  skip_ahead(tab, 5s)
  expect is_snow(ground_color(tab, east_pasture))
}

const waiting_notice = "Waiting for the graphics to come back. The valley is as you left it."

test "a page whose GPU is away says that it's waiting, and doesn't blame the browser" {
  set_time_limit(5m)
  tab = open_valley()
  hold(tab, east_pasture, 300ms)
  tab.lose_gpu(missing_for: 10s)
  wait(5s)
  expect tab.is_visible(waiting_notice) and not tab.is_visible("This page needs WebGPU.")
  skip_ahead(tab, 10s)
  expect not tab.is_visible(waiting_notice) and not tab.is_visible("This page needs WebGPU.")
  expect is_snow(ground_color(tab, east_pasture))
}

test "once it has had a GPU, the page only ever waits for it, however often and long it's away" {
  set_time_limit(10m)
  tab = open_valley()
  tab.press("p")
  tab.set_frame_rate(1)
  for seconds in [0, 1, 3, 60, 2, 7] {
    tab.lose_gpu(missing_for: 1s * seconds)

    // The page looks for a GPU every two seconds.
    for half in 1..=(seconds + 3) * 2 {
      wait(500ms)
      shown = tab.texts(css(".notice"))
      expect shown == [] or shown == [waiting_notice]
      if 4 < half < seconds * 2 { expect shown == [waiting_notice] }
    }

    expect tab.count(css(".notice")) == 0 and tab.is_visible("Follow")
  }
}

// ## What works meanwhile

// The color of every fourth meter of the valley, each way.
fn picture(tab: BrowserTab) -> List<TestColor> {
  skip_ahead(tab, 100ms)
  List.filled_by(40 * 25, k => color(tab, in_pixels(vec2(F32(k % 40), F32(k / 40)) * 4 + 2)))
}

test "a drag and Space leave no snow while the GPU is away, and the drag does once it's back" {
  set_time_limit(10m)
  tab = open_valley()
  tab.press("p")
  before = picture(tab)
  tab.lose_gpu(missing_for: 10s)
  wait(5s)
  drag(tab, [pixel(300, 300), pixel(700, 320)])
  tab.press("space")
  wait(8s)
  expect date_line(tab) == opening_date and picture(tab) == before

  drag(tab, [pixel(300, 300), pixel(700, 320)])
  expect date_line(tab) == "Year 1 · Early summer · 22% snow"
}

type Pointer = mouse | finger | crosshair

// Each of these is over the herd, and clear of the notice.
fn put_down(tab: BrowserTab, pointer: Pointer) {
  match pointer {
    :mouse => mouse_down(tab, [pixel(400, 300)])
    :finger => finger_down(tab, pixel(400, 300))
    :crosshair => {
      tab.focus(css("canvas"))
      tab.key_down("enter")
    }
  }
}

fn slide(tab: BrowserTab, pointer: Pointer) {
  match pointer {
    :mouse => point_at(tab, pixel(480, 300))
    :finger => finger_move(tab, pixel(480, 300))
    :crosshair => for key in ["right", "right", "left", "left"] { tab.press(key) }
  }
}

fn let_up(tab: BrowserTab, pointer: Pointer) {
  match pointer {
    :mouse => tab.pointer_up()
    :finger => tab.finger_up()
    :crosshair => tab.key_up("enter")
  }
}

test "nothing that a pointer or a key does while the GPU is away changes the valley" {
  set_time_limit(20m)
  tab = open_valley(has_touch_screen: true)
  tab.press("p")
  (before, shown) = (picture(tab), tab.texts(css(".figures")))
  for tool in ["1", "2", "3"] {
    for pointer in Pointer.all {
      // The first stroke has only just begun as the GPU goes, and the last outlasts its absence.
      tab.press(tool)
      put_down(tab, pointer)
      tab.lose_gpu(missing_for: 3s)
      for _ in 0..2 {
        slide(tab, pointer)
        let_up(tab, pointer)
        wait(1200ms)
        put_down(tab, pointer)
      }

      slide(tab, pointer)
      expect tab.is_visible(waiting_notice)
      wait(2s)
      expect tab.count(css(".notice")) == 0
      let_up(tab, pointer)
      expect (tool, pointer, date_line(tab)) == (tool, pointer, opening_date)
    }
  }

  // The buttons are still there for the first two seconds.
  tab.lose_gpu(missing_for: 3s)
  tab.click("Fast forward")
  wait(3s)
  tab.press("f")
  wait(2s)
  expect picture(tab) == before and tab.texts(css(".figures")) == shown

  // A breeze shows only in play. No step of an untouched valley would have the figures after one.
  tab.press("p")
  wait(3s)
  tab.press("p")
  wait(400ms)
  expect copy_that_shows(tab).time > 103.0
}

test "while the GPU is away, the book's and the tools' keys work, and Fast forward's doesn't" {
  set_time_limit(5m)
  tab = open_paused_to_follow()
  click_at(tab, on_bull_78)
  tab.click("Years")
  expect followed(tab) == "Bull 78" and tab.count(css(".years")) == 1
  tab.lose_gpu(missing_for: 5s)
  wait(3s)
  for key in ["y", "2", "f"] { tab.press(key) }
  wait(5s)
  expect followed(tab) == "Bull 78" and tab.count(css(".years")) == 0
  pressed = ["Breeze", "Pause", "Fast forward"].map(label => tab.attribute(label, "aria-pressed"))
  expect pressed == ["true", "true", "false"]
}
