// The book of years, as it lies over the valley.
import test_tabs { BrowserTab, css, wait }
import ../world { World, run_for }
import ./helpers {
  bites_so_far, click_at, followed, in_pixels, middle_of_trunk, open_paused_to_follow, open_valley,
  rows,
}

with test_tabs

test "Y and the Years button open and close the book, and the valley runs on beside it" {
  set_time_limit(5m)
  tab = open_valley()
  expect tab.count(css(".years")) == 0
  tab.press("y")
  expect tab.texts(css(".years th")) == ["Year", "Bites", "Born", "Died", "Deer"]
  first = bites_so_far(tab)
  expect rows(tab) == ["1 {first} 0 0 84"]

  // The keys still work when the table has the focus.
  tab.focus(css(".book"))
  wait(3s)
  expect bites_so_far(tab) > first and rows(tab) == ["1 {bites_so_far(tab)} 0 0 84"]
  tab.press("y")
  expect tab.count(css(".years")) == 0
  tab.click("Years")
  expect rows(tab).size == 1 and tab.attribute("Years", "aria-pressed") == "true"
  tab.click("Years")
  expect tab.count(css(".years")) == 0
}

fn bottom(tab: BrowserTab, target: Str) -> F64 {
  box = tab.bounding_box(target)
  box.y + box.height
}

test "on a phone, the book shows a second year on top, and a card stays on a calf that grows up" {
  set_time_limit(20m)
  tab = open_paused_to_follow(has_touch_screen: true)
  click_at(tab, in_pixels(middle_of_trunk(World.new(1), 2)))
  expect followed(tab) == "Calf 3"
  tab.resize(390, 844)
  for label in ["Years", "Fast forward"] { tab.tap(label) }
  wait(64s)
  expect rows(tab).size == 1
  wait(1500ms)
  expect rows(tab).size == 2
  at_turn = rows(tab)[0]
  wait(9s)
  expect followed(tab) == "Cow 3" and tab.count(css(".note")) == 0

  // The world is the same on every run, so a second copy has the figures.
  var world = World.new(1)
  run_for(edit world, 297)
  (first, second) = (world.years()[0], world.years()[1])
  expect at_turn == "2 0 0 0 {first.deer}"
  expect second.born > 0 and rows(tab)[0].ends_with(" {second.born} {second.died} {second.deer}")
  expect rows(tab)[1] == "1 {first.bites.with_commas()} 0 {first.died} {first.deer}"
  expect tab.has_text(css(".count"), "{second.deer} deer, ")

  // In a window with room for just one row, a finger scrolls to the other.
  tab.resize(568, 300)
  wait(400ms)
  book = tab.bounding_box(css(".book"))
  oldest = css(".years tbody tr", text: rows(tab)[1])
  expect bottom(tab, oldest) > book.y + book.height + 5.0
  tab.finger_down(css(".book"), 100.0, book.height - 5.0)
  tab.finger_move(css(".book"), 100.0, -60.0)
  tab.finger_up()
  wait(400ms)
  expect bottom(tab, oldest) < book.y + book.height + 1.0
}
