// The first minute that README.md walks a new viewer through. page_tests/ has the other page tests.
import test_tabs { css, wait }
import ./page_tests/helpers {
  click_at, copy_that_shows, date_line, drag, followed, in_pixels, middle_of_trunk, open_valley,
  opening_date, pixel,
}

with test_tabs

fn snow_percent(date: Str) -> Int {
  words = date.words().list()
  words[words.size - 2].replace("%", "").to_int() else panic("no share of snow")
}

test "the README's first minute goes as it says" {
  set_time_limit(20m)
  tab = open_valley()
  expect date_line(tab) == opening_date
  wait(13s)
  expect tab.texts(css(".headline")) == ["The bites are too much. The herd breaks for the snow."]

  wait(8500ms)
  expect tab.texts(css(".headline"))
    == ["The deer go hungry on the snow, while flies wait along its edge."]
  for key in ["p", "4"] { tab.press(key) }
  wait(400ms)
  world = copy_that_shows(tab)
  id = world.herd.members.find_where(deer => deer.lying == 1) else panic("none has lain down")
  click_at(tab, in_pixels(middle_of_trunk(world, id)))
  expect followed(tab) == "{world.herd.members[id].kind.title} {id + 1}"
  expect tab.texts(css(".verdict")) == ["Waiting on the snow for the sting to fade."]

  tab.press("p")
  wait(28s)
  expect tab.texts(css(".headline")) == ["Few flies can take off, so the herd eats while it can."]

  before = snow_percent(date_line(tab))
  tab.press("1")
  drag(tab, [pixel(300, 300), pixel(700, 320)])
  expect snow_percent(date_line(tab)) > before
}
