// The panels and the buttons are whole, and clear of each other.
import test_tabs { BoundingBox, BrowserTab, css, wait }
import ../report { Report }
import ../season
import ../world { World, run_for }
import ./helpers {
  click_at, followed, in_pixels, middle_of_trunk, open_paused_to_follow, open_valley, rows,
  skip_ahead,
}

with test_tabs

test "the page fits a phone" {
  set_time_limit(5m)
  tab = open_valley()
  tab.resize(360, 700)
  skip_ahead(tab, 200ms)
  for part in [".almanac", ".count", ".toolbar .panel", ".hint"] {
    box = tab.bounding_box(css(part))
    expect box.x >= 0 and box.x + box.width <= 360 and box.height < 130
  }
}

fn is_within(inner: BoundingBox, outer: BoundingBox) -> Bool {
  outer.x <= inner.x
    and inner.x + inner.width <= outer.x + outer.width
    and outer.y <= inner.y
    and inner.y + inner.height <= outer.y + outer.height
}

fn expect_all_in_view(tab: BrowserTab, width: Int, height: Int) {
  tab.resize(width, height)
  wait(400ms)
  window = BoundingBox { x: 0, y: 0, width: F64(width), height: F64(height) }
  var parts = [".almanac", ".deer", ".years", ".toolbar .panel"].map(part => css(part))
  parts += [".hint", ".zoom button"].map(part => css(part)).filter(part => tab.is_visible(part))
  boxes = parts.flat_map(part => tab.bounding_boxes(part))
  for k, box in boxes {
    expect is_within(box, window) and boxes[..k].all(other => not box.overlaps(other))
  }

  expect tab.is_visible(css(".count")) and not tab.overflows_horizontally(css(".book"))
  for line in tab.bounding_boxes(css(".years tr"))[..2] {
    expect [".book", ".years"].all(part => is_within(line, tab.bounding_box(css(part))))
  }
}

test "the book, a card, the count and every button are in view together, in any window" {
  set_time_limit(5m)
  tab = open_paused_to_follow(has_touch_screen: each(false, true))
  click_at(tab, in_pixels(middle_of_trunk(World.new(1), 2)))
  expect followed(tab) == "Calf 3" and tab.texts(css(".note")) == ["Calf of Cow 2"]
  tab.press("y")
  for (width, height) in [(390, 844), (320, 640), (844, 390), (667, 375), (780, 600), (800, 500)] {
    expect_all_in_view(tab, width, height)
    expect tab.is_visible(css(".hint"))
  }

  for (width, height) in [(740, 360), (736, 414), (780, 360), (800, 360), (568, 320), (320, 480)] {
    expect_all_in_view(tab, width, height)
  }
}

const longest_headline = "The islands come out of the snow again, and new flies hatch by the water."

fn has_longest_headline(world: World) -> Bool {
  Report.of(world, none).headline() == longest_headline
}

// A tap can't miss a deer that's slow, apart from the others and above the toolbar.
fn is_easy_to_tap(world: World, id: Int) -> Bool {
  deer = world.herd.members[id]
  near = world.herd.living().count(other => (other.at - deer.at).length() < 3)
  deer.speed() < 1 and near == 1 and deer.at.y < 80
}

// A starving calf has the longest card. This finds one that goes on starving for the next two
// seconds, under the longest headline.
fn find_starving_calf(world: World) -> Int? {
  if not has_longest_headline(world) { return none }
  var later = copy world
  run_for(edit later, 2)
  if not has_longest_headline(later) { return none }
  later.herd.living_ids().first_where(id => {
    later.herd.members[id].kind == :calf
      and later.ledger.deer[id].steps_starved > 60
      and is_easy_to_tap(world, id)
  })
}

// Plays on until there's such a calf, follows it in a pause, and returns the year. The world is the
// same on every run, so a second copy finds when that is.
fn follow_starving_calf(tab: BrowserTab) -> Int {
  var world = World.new(1)
  while world.season.year < 5 {
    run_for(edit world, 1)
    id = find_starving_calf(world) else continue

    // The page's clock is only about the copy's, so it's stopped halfway through the two seconds.
    run_for(edit world, 1)
    tab.press("f")
    wait(250ms * (world.time - season.opening_time).round().to_int_clamped())
    tab.press("p")
    click_at(tab, in_pixels(middle_of_trunk(world, id)))
    expect followed(tab) == "Calf {id + 1}"
    return world.season.year
  }

  panic("no calf starves in a thaw, in four years")
}

// The sizes are on each side of every one at which the layout changes. A touch screen has the
// larger buttons.
test "they're all in view in any window that's big enough, with the longest card and sentence" {
  set_time_limit(30m)
  tab = open_paused_to_follow(has_touch_screen: true)
  year = follow_starving_calf(tab)

  // No thaw comes before the second year, so the book has a row to scroll to.
  tab.press("y")
  wait(2s)
  expect rows(tab).size == year >= 2 and tab.count(css(".note")) == 2
  expect tab.texts(css(".verdict")) == ["Too hungry to care about bites."]
  expect tab.texts(css(".headline")) == [longest_headline]

  // The longest hint is the breeze's, and the crosshair brings another.
  tab.press("2")
  tab.set_frame_rate(1)
  for has_crosshair in [false, true] {
    if has_crosshair { tab.press_in(css("canvas"), "left") }
    for width in [320, 356, 567, 568, 720, 721, 768, 769, 819, 820, 1280] {
      for height in [320, 480, 481, 580, 581] {
        if width >= 568 or height >= 480 { expect_all_in_view(tab, width, height) }
      }
    }
  }
}
