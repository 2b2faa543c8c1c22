// What the almanac and a deer's card say, and that the picture agrees with them.
import shading { vec2 }
import test_tabs { BrowserTab, css, wait }
import ../world { World }
import ./helpers {
  brightness, click_at, color, copy_that_shows, followed, hold, in_pixels, is_coat, is_ring,
  middle_of_trunk, open_valley, pixel, row, skip_ahead, window_middle, yellowness,
}

with test_tabs

// ## The almanac

fn expect_animals_drawn(tab: BrowserTab, world: World) {
  standing = world.herd.members.filter(deer => deer.activity == :cooling and deer.lying == 0)
  flanks = standing.map(deer => color(tab, in_pixels(deer.at - vec2(0, deer.kind.size * 1.15))))
  expect flanks.count(is_coat) > standing.size / 2 > 15

  // A fly in the air loops about a point that's above its place, so only a dense knot is sure to
  // show.
  hunters = world.swarm.flies.filter(fly => fly.wings.is_aloft and fly.errand == :hunting)
  knot = hunters.max_by(fly => hunters.count(other => (other.at - fly.at).length() < 2))
    else panic("no flies")
  around = [F32(0.5), 1.3, 2.1].flat_map(up => row(tab, in_pixels(knot.at - vec2(2, up)), 20))
  expect around.count(seen => brightness(seen) < 200) > 8

  waiting = world.swarm.flies.filter(fly => fly.errand == :waiting)[..60]
  expect waiting
      .map(fly => color(tab, in_pixels(fly.at)))
      .count(seen => seen.r > 150 and seen.r > seen.b + 60)
    > 30
}

// Prints are bluer than snow and dirt are. These ones are clear of the deer and their shadows.
fn expect_prints_drawn(tab: BrowserTab, world: World) {
  prints = world.tracks.prints.filter(print => {
    print.layers > 0.3 and world.herd.members.all(deer => (deer.at - print.at).length() > 3)
  })

  drawn = prints.map(print => color(tab, in_pixels(print.at))).count(seen => seen.b > seen.r + 25)
  expect drawn > prints.size / 2 > 3
}

// The fell is gray where the flies feel shade, and yellow where they feel sun.
fn expect_clouds_drawn(tab: BrowserTab, world: World) {
  fell = world.ground.landmarks().filter(at => {
    square = world.ground.squares.at(at)
    square.fertility < 0.2 and square.layers() == 0 and square.shore > 3
  })

  shaded = fell.filter(at => world.air.weather.at(at).sunshine < 0.2)[..8]
  sunny = fell.filter(at => world.air.weather.at(at).sunshine == 1 and at.y > 60)[..8]
  expect shaded.sum(at => yellowness(color(tab, in_pixels(at)))) < 8 * 12
  expect sunny.sum(at => yellowness(color(tab, in_pixels(at)))) > 8 * 20
}

test "the almanac tells the season, and the flies' gain is the deer's loss" {
  set_time_limit(5m)
  tab = open_valley()
  expect tab.texts(css(".date")) == ["Year 1 · Early summer · 18% snow"]
  expect tab.texts(css(".headline"))
    == ["The air is warm, and flies are following the herd's breath."]

  tab.press("f")
  wait(5s)
  tab.press("p")
  skip_ahead(tab, 3s)
  expect tab.texts(css(".headline"))
    == ["The deer go hungry on the snow, while flies wait along its edge."]

  // The world is the same on every run, so a second copy shows where everything should be.
  world = copy_that_shows(tab)
  expect_animals_drawn(tab, world)
  expect_prints_drawn(tab, world)
  expect_clouds_drawn(tab, world)
}

test "the almanac counts deer that run for food with those that run for snow, and a card says why" {
  set_time_limit(5m)
  tab = open_valley()
  wait(4s)
  for key in ["p", "4"] { tab.press(key) }
  wait(400ms)
  world = copy_that_shows(tab)
  id = world.herd.members.find_where(deer => deer.activity == :foraging and deer.speed() > 3)
    else panic("none runs for food")
  expect world.herd.members.any(deer => deer.activity == :fleeing)
  click_at(tab, in_pixels(middle_of_trunk(world, id)))
  expect followed(tab) == "{world.herd.members[id].kind.title} {id + 1}"
  expect tab.texts(css(".verdict")) == ["On the move, looking for food."]
}

// ## A deer's card

// How far along the sting bar its mark is drawn, in hundredths.
fn mark_percent(tab: BrowserTab) -> Int {
  bar = tab.bounding_box(css("[aria-label=Sting] .bar"))
  mark = tab.bounding_box(css(".mark"))
  ((mark.x + mark.width / 2.0 - bar.x) / bar.width * 100.0).round().to_int_clamped()
}

test "tapping a deer rings it and shows what it's weighing" {
  set_time_limit(5m)
  tab = open_valley()
  tab.press("p")
  tab.click("Follow")

  // This one is at the edge of the herd, and far from any fly.
  world = World.new(1)
  (deer, body) = (world.herd.members[77], world.ledger.deer[77])
  hold(tab, in_pixels(deer.at - vec2(0, 1)), 100ms)
  skip_ahead(tab, 400ms)
  expect tab.texts(css(".deer h2")) == ["Bull 78"]
  expect tab.texts(css(".verdict")) + tab.texts(css(".bites"))
    == ["Grazing in peace.", "0 bites so far"]
  expect tab.attribute(css("[aria-label=Sting]"), "aria-valuenow") == "0"
  hunger = tab.attribute(css("[aria-label=Hunger]"), "aria-valuenow")?.to_int() else -9
  expect (hunger - body.hunger() / 100).abs() <= 2
  expect mark_percent(tab) == hunger + 6

  across = List.filled_by(20, k => color(tab, in_pixels(deer.at + vec2(0, F32(k) * 0.15))))
  expect across.any(seen => seen.b > 230 and seen.r < 120)
  tab.click("Stop following")
  wait(400ms)
  expect tab.count(css(".deer")) == 0
}

test "the whole ring of a deer in the middle of a huddle can be seen" {
  set_time_limit(5m)
  tab = open_valley()
  wait(8s)
  for key in ["p", "4"] { tab.press(key) }
  wait(400ms)
  world = copy_that_shows(tab)
  ids = List.filled_by(world.herd.members.size, id => id)
  id = ids.max_by(k => world.herd.members[k].crowd) else panic("no deer")
  deer = world.herd.members[id]
  expect deer.activity == :huddling and deer.crowd > 5
  click_at(tab, in_pixels(middle_of_trunk(world, id)))
  expect followed(tab) == "{deer.kind.title} {id + 1}"
  expect mark_percent(tab) == world.ledger.deer[id].hunger() / 200

  // The camera centers on its feet. It's drawn a little ahead of there.
  for _ in 0..2 { tab.click("Zoom in") }
  skip_ahead(tab, 3s)
  for k in 0..48 {
    way = shading.direction(F32(k) * 0.131)
    on_ring = window_middle + in_pixels(way * vec2(2.1, 1.5) * deer.kind.size, zoom: 4)
    outward = pixel(F64(way.x), F64(way.y))
    expect [0.0, -1.0, 1.0, -2.0, 2.0].any(out => is_ring(color(tab, on_ring + outward * out)))
  }
}
