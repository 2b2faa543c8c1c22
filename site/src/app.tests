import shading { Vec2, Vec3, vec2 }
import test_tabs {
  BoundingBox, BrowserTab, TestColor, becomes_true, css, open_blank_tab, open_tab, wait,
}
import ./deer { Activity }
import ./ground { Ground }
import ./land
import ./look/figure
import ./look/limbs { Limb }
import ./look/traces

with test_tabs

// The window has the map's shape, at this many pixels to a meter.
const scale = 5.0

fn open_valley(has_touch_screen: Bool = false) -> BrowserTab {
  tab = open_blank_tab()
  if has_touch_screen { tab.add_touch_screen() }
  tab.add_gpu()
  tab.resize(800, 500)
  tab.set_frame_rate(10)
  tab.set_gpu_drawing(false)
  tab.visit("/")
  skip_ahead(tab, 200ms)
  tab
}

fn color(tab: BrowserTab, x: F64, y: F64) -> TestColor {
  tab.color_at(css("canvas"), x * scale, y * scale)
}

// The brightest of a few pixels near a place, so that the flies over it don't count.
fn ground(tab: BrowserTab, x: F64, y: F64) -> TestColor {
  List.filled_by(5, k => color(tab, x + F64(k - 2) * 0.6, y)).sorted_by(brightness)[4]
}

fn is_snow(seen: TestColor) -> Bool { seen.r > 140 and seen.b > 185 and seen.b > seen.r - 15 }
fn is_grass(seen: TestColor) -> Bool { seen.g > seen.r + 5 and seen.g > seen.b + 15 }
fn is_bone(seen: TestColor) -> Bool { seen.r > 190 and seen.r > seen.b + 45 and seen.g > 165 }
fn is_water(seen: TestColor) -> Bool { seen.b > seen.r + 40 and seen.r < 110 }

test "the first picture has snow in the hollows, pasture in the valley, and tarns" {
  set_time_limit(5m)
  tab = open_valley()
  expect is_snow(ground(tab, 46, 25)) and is_snow(ground(tab, 104, 18))
  expect is_grass(ground(tab, 148, 56)) and is_grass(ground(tab, 20, 68))
  expect is_water(ground(tab, 43, 63)) and is_water(ground(tab, 119, 42))
}

fn yellowness(seen: TestColor) -> Int { seen.r - seen.b }
fn brightness(seen: TestColor) -> Int { seen.r + seen.g + seen.b }

// Lets time pass, and then draws a frame. Drawing is slow in software, so it's otherwise off.
fn skip_ahead(tab: BrowserTab, time: Duration) {
  wait(time)
  tab.set_gpu_drawing(true)
  wait(100ms)
  tab.set_gpu_drawing(false)
}

fn hold(tab: BrowserTab, x: F64, y: F64, time: Duration) {
  tab.point_at(css("canvas"), x * scale, y * scale)
  tab.pointer_down()
  skip_ahead(tab, time)
  tab.pointer_up()
}

test "snow is painted under the pointer, and not across the valley" {
  set_time_limit(5m)
  tab = open_valley()
  expect tab.texts(css(".hint")) == ["Drag to paint snow. Flies can't cross a broad band of it."]
  hold(tab, 148, 56, 500ms)
  expect is_snow(ground(tab, 148, 56)) and is_grass(ground(tab, 20, 68))
}

test "the sun tool lights the ground under the pointer" {
  set_time_limit(5m)
  tab = open_valley()
  before = ground(tab, 148, 56)
  tab.click("Sun")
  expect tab.texts(css(".hint"))
    == ["Hold to part the clouds. Sunlight wakes flies and melts snow."]
  hold(tab, 148, 56, 1s)
  expect brightness(ground(tab, 148, 56)) > brightness(before) + 60
}

// How bright the ground is after the sun tool has been held on it for a moment.
fn brightness_of_brief_sun(frame_rate: Int, is_paused: Bool) -> Int {
  tab = open_valley()
  tab.press("3")
  if is_paused { tab.press("p") }
  tab.set_frame_rate(frame_rate)
  tab.point_at(css("canvas"), 148.0 * scale, 56.0 * scale)
  wait(100ms)
  tab.pointer_down()
  wait(200ms)
  tab.pointer_up()
  tab.set_frame_rate(10)
  skip_ahead(tab, 100ms)
  seen = brightness(ground(tab, 148, 56))
  tab.close()
  seen
}

test "a tool is as strong in a pause as in play, on a slow screen or a fast one" {
  set_time_limit(40m)
  usual = brightness_of_brief_sun(10, false)
  for (frame_rate, is_paused) in [(10, true), (144, true), (144, false)] {
    expect (brightness_of_brief_sun(frame_rate, is_paused) - usual).abs() < 15
  }
}

fn is_coat(seen: TestColor) -> Bool { seen.r > seen.g + 3 and seen.b < seen.r and seen.g < 125 }

test "each deer is drawn where it stands" {
  set_time_limit(5m)
  tab = open_valley()

  // The herd has hardly moved yet. A deer's flank is seen a little above its feet.
  adults = World.new(1).herd.members.filter(deer => deer.kind != :calf)
  drawn = adults.count(
    deer => is_coat(color(tab, F64(deer.at.x), F64(deer.at.y - deer.kind.size * 1.15)))
  )
  expect drawn > adults.size * 3 / 4
  expect adults.count(deer => is_coat(color(tab, F64(deer.at.x) - 55, F64(deer.at.y))))
    < adults.size / 8
}

// The middling brightness of a small patch, so that flies and flowers don't count.
fn patch_brightness(tab: BrowserTab, pixel: Vec2) -> Int {
  around = List.filled_by(9, k => pixel + vec2(F32(k % 3 - 1), F32(k / 3 - 1)) * 3)
  around.map(at => brightness(color_of(tab, at / 5))).sorted()[4]
}

test "a deer casts its shadow away from the sun" {
  set_time_limit(5m)
  tab = open_paused_to_follow()

  // This bull is at the herd's eastern edge, and side on to the sun, so his body hides no shadow.
  world = World.new(1)
  (bull, sunward) = (world.herd.members[63], world.season.toward_sun)
  expect world.air.weather.at(bull.at).sunshine == 1 and bull.facing.dot(sunward).abs() < 0.5

  // The camera centers on his feet, at 20 pixels to a meter.
  click_at(tab, middle_of_trunk(world, 63) * 5)
  expect followed(tab) == "Bull 64"
  for _ in 0..2 { tab.click("Zoom in") }
  skip_ahead(tab, 3s)
  (shaded, beyond, sunny) = (
    patch_brightness(tab, vec2(400, 250) - sunward * 25),
    patch_brightness(tab, vec2(400, 250) - sunward * 75),
    patch_brightness(tab, vec2(400, 250) + sunward * 25),
  )
  expect shaded < beyond - 70 and shaded < sunny - 70
}

// How many pixels of a strip that's 24 meters long are much darker than those on both sides.
fn specks_along(tab: BrowserTab, x: F64, y: F64) -> Int {
  levels = row(tab, x, y, 24).map(brightness)
  List.filled_by(116, k => min(levels[k], levels[k + 4]) - levels[k + 2]).count(dip => dip > 70)
}

test "flies speckle the air along the stream, and not the far fell" {
  set_time_limit(5m)
  tab = open_valley()
  expect specks_along(tab, 2, 52) + specks_along(tab, 128, 51) > 4
  expect specks_along(tab, 60, 4) == 0
}

test "a boulder stands in the tarn, and cotton grass flowers by the stream" {
  set_time_limit(5m)
  tab = open_valley()
  boulder = ground(tab, 113.5, 45.5)
  expect (boulder.r - boulder.b).abs() < 35 and (boulder.r - boulder.g).abs() < 20

  // The flowers are smaller than a pixel here, so they only make it paler.
  bog = List.filled_by(160, k => color(tab, 112.0 + F64(k % 40) / scale, 49.0 + F64(k / 40)))
  expect bog.count(seen => seen.b > 140 and seen.r > 160) > 2
}

test "the almanac tells the season, and the flies' gain is the deer's loss" {
  set_time_limit(5m)
  tab = open_valley()
  expect tab.texts(css(".date")) == ["Year 1 · Early summer · 18% snow"]
  expect tab.texts(css(".headline"))
    == ["The air is warm, and flies are following the herd's breath."]

  tab.press("f")
  wait(5s)
  tab.press("p")
  skip_ahead(tab, 3s)
  expect tab.texts(css(".headline"))
    == ["The deer go hungry on the snow, while flies wait along its edge."]

  // The world is the same on every run, so a second copy shows where everything should be.
  world = copy_that_shows(tab)
  expect_animals_drawn(tab, world)
  expect_prints_drawn(tab, world)
  expect_clouds_drawn(tab, world)
}

test "the almanac counts deer that run for food with those that run for snow, and a card says why" {
  set_time_limit(5m)
  tab = open_valley()
  wait(4s)
  for key in ["p", "4"] { tab.press(key) }
  wait(400ms)
  world = copy_that_shows(tab)
  id = world.herd.members.find_where(deer => deer.activity == :grazing and deer.speed() > 3)
    else panic("none runs for food")
  expect world.herd.members.any(deer => deer.activity == :fleeing)
  click_at(tab, middle_of_trunk(world, id) * 5)
  expect followed(tab) == "{world.herd.members[id].kind.title} {id + 1}"
  expect tab.texts(css(".verdict")) == ["On the move, looking for food."]
}

// Steps a new world until it has the figures that the page shows.
fn copy_that_shows(tab: BrowserTab) -> World {
  shown = tab.texts(css(".herd li")) + tab.texts(css(".flies li")) + tab.texts(css(".blood"))
  var world = World.new(1)
  for _ in 0..700 {
    world.step()
    if figures(world) == shown { return world }
  }

  panic("no step has the figures {shown.join(", ")}")
}

fn figures(world: World) -> List<Text> {
  herd = Activity.all.map(activity => world.herd.members.count(deer => deer.activity == activity))
  hurrying = world.herd.members.count(deer => deer.activity == :grazing and deer.speed() > 2)
  (up, down) = (
    world.swarm.flies.filter(fly => fly.wings.is_aloft),
    world.swarm.flies.filter(fly => not fly.wings.is_aloft),
  )
  hunting = up.count(fly => fly.errand == :hunting)
  fed = up.count(fly => fly.errand is :sated | :laying)
  waiting = world.swarm.flies.count(fly => fly.errand == :waiting)
  chilled = down.count(fly => fly.errand is not :unhatched | :waiting)
  blood = (world.ledger.deer.sum(deer => deer.bites) * 20).with_commas()
  [
    "{herd[0] - hurrying} grazing",
    "{herd[1]} huddling",
    "{herd[2] + hurrying} running",
    "{herd[3]} cooling",
    "{hunting.with_commas()} hunting",
    "{fed} fed",
    "{waiting} waiting",
    "{chilled} chilled",
    "Bites have taken {blood} energy from deer, and given {blood} to flies.",
  ]
}

fn color_of(tab: BrowserTab, at: Vec2) -> TestColor { color(tab, F64(at.x), F64(at.y)) }

fn expect_animals_drawn(tab: BrowserTab, world: World) {
  standing = world.herd.members.filter(deer => deer.activity == :cooling and deer.lying == 0)
  flanks = standing.map(deer => color_of(tab, deer.at - vec2(0, deer.kind.size * 1.15)))
  expect flanks.count(is_coat) > standing.size / 2 > 15

  // A fly in the air loops about a point that's above its place, so only a dense knot is sure to
  // show.
  hunters = world.swarm.flies.filter(fly => fly.wings.is_aloft and fly.errand == :hunting)
  knot = hunters.max_by(fly => hunters.count(other => (other.at - fly.at).length() < 2))
    else panic("no flies")
  around = [0.5, 1.3, 2.1].flat_map(up => row(tab, F64(knot.at.x) - 2.0, F64(knot.at.y) - up, 4))
  expect around.count(seen => brightness(seen) < 200) > 8

  waiting = world.swarm.flies.filter(fly => fly.errand == :waiting)[..60]
  expect waiting
      .map(fly => color_of(tab, fly.at))
      .count(seen => seen.r > 150 and seen.r > seen.b + 60)
    > 30
}

// Prints are bluer than snow and dirt are. These ones are clear of the deer and their shadows.
fn expect_prints_drawn(tab: BrowserTab, world: World) {
  prints = world.tracks.prints.filter(print => {
    print.layers > 0.3 and world.herd.members.all(deer => (deer.at - print.at).length() > 3)
  })

  drawn = prints.map(print => color_of(tab, print.at)).count(seen => seen.b > seen.r + 25)
  expect drawn > prints.size / 2 > 3
}

// The fell is gray where the flies feel shade, and yellow where they feel sun.
fn expect_clouds_drawn(tab: BrowserTab, world: World) {
  fell = world.ground.landmarks().filter(at => {
    square = world.ground.squares.at(at)
    square.fertility < 0.2 and square.layers() == 0 and square.shore > 3
  })

  shaded = fell.filter(at => world.air.weather.at(at).sunshine < 0.2)[..8]
  sunny = fell.filter(at => world.air.weather.at(at).sunshine == 1 and at.y > 60)[..8]
  expect shaded.sum(at => yellowness(color_of(tab, at))) < 8 * 12
  expect sunny.sum(at => yellowness(color_of(tab, at))) > 8 * 20
}

// How far along the sting bar its mark is drawn, in hundredths.
fn mark_percent(tab: BrowserTab) -> Int {
  bar = tab.bounding_box(css("[aria-label=Sting] .bar"))
  mark = tab.bounding_box(css(".mark"))
  ((mark.x + mark.width / 2.0 - bar.x) / bar.width * 100.0).round().to_int_clamped()
}

test "tapping a deer rings it and shows what it's weighing" {
  set_time_limit(5m)
  tab = open_valley()
  tab.press("p")
  tab.click("Follow")

  // This one is at the edge of the herd, and far from any fly.
  world = World.new(1)
  (deer, body) = (world.herd.members[77], world.ledger.deer[77])
  hold(tab, F64(deer.at.x), F64(deer.at.y) - 1.0, 100ms)
  skip_ahead(tab, 400ms)
  expect tab.texts(css(".deer h2")) == ["Bull 78"]
  expect tab.texts(css(".verdict")) + tab.texts(css(".bites"))
    == ["Grazing in peace.", "0 bites so far"]
  expect tab.attribute(css("[aria-label=Sting]"), "aria-valuenow") == "0"
  hunger = tab.attribute(css("[aria-label=Hunger]"), "aria-valuenow")?.to_int() else -9
  expect (hunger - body.hunger() / 100).abs() <= 2
  expect mark_percent(tab) == hunger + 6

  across = List.filled_by(20, k => color_of(tab, deer.at + vec2(0, F32(k) * 0.15)))
  expect across.any(seen => seen.b > 230 and seen.r < 120)
  tab.click("Stop following")
  wait(400ms)
  expect tab.count(css(".deer")) == 0
}

fn is_ring(seen: TestColor) -> Bool { seen.b > 200 and seen.r < 120 }

test "the whole ring of a deer in the middle of a huddle can be seen" {
  set_time_limit(5m)
  tab = open_valley()
  wait(8s)
  for key in ["p", "4"] { tab.press(key) }
  wait(400ms)
  world = copy_that_shows(tab)
  ids = List.filled_by(world.herd.members.size, id => id)
  id = ids.max_by(k => world.herd.members[k].crowd) else panic("no deer")
  deer = world.herd.members[id]
  expect deer.activity == :huddling and deer.crowd > 5
  click_at(tab, middle_of_trunk(world, id) * 5)
  expect followed(tab) == "{deer.kind.title} {id + 1}"
  expect mark_percent(tab) == world.ledger.deer[id].hunger() / 200

  // The camera centers on its feet, at 20 pixels to a meter. It's drawn a little ahead of there.
  for _ in 0..2 { tab.click("Zoom in") }
  skip_ahead(tab, 3s)
  for k in 0..48 {
    way = shading.direction(F32(k) * 0.131)
    on_ring = vec2(400, 250) + way * vec2(2.1, 1.5) * (deer.kind.size * 20)
    expect [F32(0), -1, 1, -2, 2].any(out => is_ring(color_of(tab, (on_ring + way * out) / 5)))
  }
}

test "the page fits a phone" {
  set_time_limit(5m)
  tab = open_valley()
  tab.resize(360, 700)
  skip_ahead(tab, 200ms)
  for part in [".almanac", ".count", ".toolbar .panel", ".hint"] {
    box = tab.bounding_box(css(part))
    expect box.x >= 0 and box.x + box.width <= 360 and box.height < 130
  }
}

// The colors along a line that runs east from a place.
fn row(tab: BrowserTab, x: F64, y: F64, meters: Size) -> List<TestColor> {
  List.filled_by(meters * 5, k => color(tab, x + F64(k) / scale, y))
}

test "a breeze draws streaks where it's dragged" {
  set_time_limit(5m)
  tab = open_valley()
  tab.click("Breeze")
  before = row(tab, 44, 74, 16).count(seen => seen.b > 150)

  // It blows from north to south, so its streaks cross the row.
  tab.point_at(css("canvas"), 52.0 * scale, 66.0 * scale)
  tab.pointer_down()
  tab.point_at(css("canvas"), 52.0 * scale, 74.0 * scale)
  skip_ahead(tab, 600ms)
  expect row(tab, 44, 74, 16).count(seen => seen.b > 150) > before + 3
}

test "a year passes: snow melts back to dark layers, the pasture turns gold, and winter covers both" {
  set_time_limit(20m)
  tab = open_valley()
  expect is_snow(ground(tab, 11, 84)) and row(tab, 16, 86, 6).all(seen => brightness(seen) > 450)

  tab.press("f")
  skip_ahead(tab, 49s)
  expect tab.has_text(css(".date"), "Year 1 · Late summer")
  expect not is_snow(ground(tab, 11, 84)) and is_snow(ground(tab, 22, 86))
  expect row(tab, 16, 86, 6).count(seen => brightness(seen) < 330) > 3
  expect [37.5, 38.0, 38.5].flat_map(y => row(tab, 7.5, y, 3)).any(is_bone)
  autumn = ground(tab, 20, 68)
  expect autumn.r > autumn.g > autumn.b + 40

  skip_ahead(tab, 11s)
  expect tab.texts(css(".date")) == ["Year 1 · Winter · 100% snow"]
  expect tab.texts(css(".headline"))
    == ["Winter kills the flies, and seals this summer's marks in the snow."]
  winter = [64.0, 68.0, 72.0].flat_map(y => row(tab, 4, y, 40))
  expect winter.count(seen => seen.b > 170) > 570

  // Falling flakes are whiter than the shaded snow behind them.
  expect winter.any(seen => seen.r > 235) and winter.count(seen => seen.r > 235) < 120
}

// Places on the antler that lies near (9, 38), as it's drawn at the opening.
fn along_antler() -> List<Vec2> {
  var relics = List<Limb>()
  traces.add_relics(edit relics, Ground.new())
  relics.filter(limb => limb.from.at.x < 12).map(middle_as_seen)
}

// What's a meter up is drawn 0.82 m farther north.
fn middle_as_seen(limb: Limb) -> Vec2 {
  middle = (limb.from.at + limb.to.at) / 2
  vec2(middle.x, middle.y - middle.z * 0.82)
}

test "snow that's painted in a pause hides an antler, and the sun brings it back as it was" {
  set_time_limit(5m)
  tab = open_valley()
  tab.press("p")
  antler = along_antler()
  expect antler.any(at => is_bone(color_of(tab, at)))

  // One dab is just over a fifth of a layer.
  drag_mouse(tab, (46.0, 192.0), (46.0, 192.0))
  skip_ahead(tab, 100ms)
  expect antler.all(at => yellowness(color_of(tab, at)) < 0)

  for key in ["p", "3"] { tab.press(key) }
  hold(tab, 9, 38, 2s)
  expect antler.count(at => is_bone(color_of(tab, at))) >= 5
}

test "a browser without WebGPU is told so" {
  tab = open_tab("/")
  wait(100ms)
  expect tab.is_visible("This page needs WebGPU.")
}

test "the world waits while the GPU is away, and keeps what was painted" {
  set_time_limit(5m)
  tab = open_valley()
  hold(tab, 148, 56, 300ms)
  tab.lose_gpu(missing_for: 3s)
  skip_ahead(tab, 5s)
  expect is_snow(ground(tab, 148, 56))
}

const waiting_notice = "Waiting for the graphics to come back. The valley is as you left it."

test "a page whose GPU is away says that it's waiting, and doesn't blame the browser" {
  set_time_limit(5m)
  tab = open_valley()
  hold(tab, 148, 56, 300ms)
  tab.lose_gpu(missing_for: 10s)
  wait(5s)
  expect tab.is_visible(waiting_notice) and not tab.is_visible("This page needs WebGPU.")
  skip_ahead(tab, 10s)
  expect not tab.is_visible(waiting_notice) and not tab.is_visible("This page needs WebGPU.")
  expect is_snow(ground(tab, 148, 56))
}

test "once it has had a GPU, the page only ever waits for it, however often and long it's away" {
  set_time_limit(10m)
  tab = open_valley()
  tab.press("p")
  tab.set_frame_rate(1)
  for seconds in [0, 1, 3, 60, 2, 7] {
    tab.lose_gpu(missing_for: 1s * seconds)

    // The page looks for a GPU every two seconds.
    for half in 1..=(seconds + 3) * 2 {
      wait(500ms)
      shown = tab.texts(css(".notice"))
      expect shown == [] or shown == [waiting_notice]
      if 4 < half < seconds * 2 { expect shown == [waiting_notice] }
    }

    expect tab.count(css(".notice")) == 0 and tab.is_visible("Follow")
  }
}

// The color of every fourth meter of the valley, each way.
fn picture(tab: BrowserTab) -> List<TestColor> {
  skip_ahead(tab, 100ms)
  List.filled_by(40 * 25, k => color(tab, F64(k % 40 * 4 + 2), F64(k / 40 * 4 + 2)))
}

test "a drag and Space leave no snow while the GPU is away, and the drag does once it's back" {
  set_time_limit(10m)
  tab = open_valley()
  tab.press("p")
  before = picture(tab)
  tab.lose_gpu(missing_for: 10s)
  wait(5s)
  drag_mouse(tab, (300.0, 300.0), (700.0, 320.0))
  tab.press("space")
  wait(8s)
  expect date_line(tab) == opening_date and picture(tab) == before

  drag_mouse(tab, (300.0, 300.0), (700.0, 320.0))
  expect date_line(tab) == "Year 1 · Early summer · 22% snow"
}

type Pointer = mouse | finger | crosshair

// Each of these is over the herd, and clear of the notice.
fn put_down(tab: BrowserTab, pointer: Pointer) {
  match pointer {
    :mouse => {
      tab.point_at(css("canvas"), 400.0, 300.0)
      tab.pointer_down()
    }
    :finger => tab.finger_down(css("canvas"), 400.0, 300.0)
    :crosshair => {
      tab.focus(css("canvas"))
      tab.key_down("enter")
    }
  }
}

fn slide(tab: BrowserTab, pointer: Pointer) {
  match pointer {
    :mouse => tab.point_at(css("canvas"), 480.0, 300.0)
    :finger => tab.finger_move(css("canvas"), 480.0, 300.0)
    :crosshair => for key in ["right", "right", "left", "left"] { tab.press(key) }
  }
}

fn let_up(tab: BrowserTab, pointer: Pointer) {
  match pointer {
    :mouse => tab.pointer_up()
    :finger => tab.finger_up()
    :crosshair => tab.key_up("enter")
  }
}

test "nothing that a pointer or a key does while the GPU is away changes the valley" {
  set_time_limit(20m)
  tab = open_valley(has_touch_screen: true)
  tab.press("p")
  (before, shown) = (picture(tab), tab.texts(css(".figures")))
  for tool in ["1", "2", "3"] {
    for pointer in Pointer.all {
      // The first stroke has only just begun as the GPU goes, and the last outlasts its absence.
      tab.press(tool)
      put_down(tab, pointer)
      tab.lose_gpu(missing_for: 3s)
      for _ in 0..2 {
        slide(tab, pointer)
        let_up(tab, pointer)
        wait(1200ms)
        put_down(tab, pointer)
      }

      slide(tab, pointer)
      expect tab.is_visible(waiting_notice)
      wait(2s)
      expect tab.count(css(".notice")) == 0
      let_up(tab, pointer)
      expect (tool, pointer, date_line(tab)) == (tool, pointer, opening_date)
    }
  }

  // The buttons are still there for the first two seconds.
  tab.lose_gpu(missing_for: 3s)
  tab.click("Fast forward")
  wait(3s)
  tab.press("f")
  wait(2s)
  expect picture(tab) == before and tab.texts(css(".figures")) == shown

  // A breeze shows only in play. No step of an untouched valley would have the figures after one.
  tab.press("p")
  wait(3s)
  tab.press("p")
  wait(400ms)
  expect copy_that_shows(tab).time > 103.0
}

// Zooming doubles distances from the middle of the window, which is at (80, 50).
test "zooming in enlarges the valley, and the brush still lands under the pointer" {
  set_time_limit(5m)
  tab = open_valley()
  tab.press("p")
  tab.click("Zoom in")
  hold(tab, 20, 60, 300ms)
  expect is_snow(ground(tab, 20, 60)) and is_water(ground(tab, 156, 35))

  tab.click("Show all")
  skip_ahead(tab, 100ms)
  expect is_snow(ground(tab, 50, 55)) and not is_snow(ground(tab, 20, 60))
}

test "keys choose the tools and the pace" {
  set_time_limit(5m)
  tab = open_valley()
  pressed = css(`button[aria-pressed="true"]`)
  tab.press("2")
  expect tab.attribute(pressed, "aria-label") == "Breeze"
  tab.press("4")
  expect tab.texts(css(".hint")) == ["Tap a deer to see what it's weighing. Drag to look around."]
  tab.press("p")
  expect tab.attribute("Pause", "aria-pressed") == "true"
  tab.press("f")
  expect tab.attribute("Pause", "aria-pressed") == "false"
}

test "holding P a little too long still pauses" {
  set_time_limit(5m)
  tab = open_valley()
  tab.key_down("p")
  tab.key_repeat("p")
  tab.key_up("p")
  expect tab.attribute("Pause", "aria-pressed") == "true"
}

test "any shortcut acts once, however long it's held" {
  set_time_limit(5m)
  tab = open_valley()
  for label in ["Snow", "Breeze", "Sun", "Follow", "Years", "Pause", "Fast forward"] {
    key = tab.attribute(label, "data-tip-keys")?.lower_ascii() else panic("it has no key")
    tab.key_down(key)
    for _ in 0..3 {
      tab.key_repeat(key)
      expect tab.attribute(label, "aria-pressed") == "true"
    }

    tab.key_up(key)
  }
}

// ## Moving the map

// Whether the window shows the map from this top left corner, enlarged this many times. It goes by
// the eastern tarn, looking a meter to each side of its shore wherever no panel is in the way.
fn is_framed(tab: BrowserTab, corner: Vec2, zoom: F32) -> Bool {
  places = List.filled_by(28 * 16, k => vec2(105 + F32(k % 28), 34 + F32(k / 28))).filter(at => {
    seen_at = (at - corner) * zoom
    52 < seen_at.x < 159 and 1 < seen_at.y < 80
  })

  wet = places.filter(at => -1.5 < land.shore(at) < -0.7)
  dry = places.filter(at => 0.7 < land.shore(at) < 1.5)
  expect wet.size > 20 and dry.size > 20

  // Flies and glints hide some of the water.
  wet.count(at => is_water(color_of(tab, (at - corner) * zoom))) > wet.size * 2 / 3
    and dry.count(at => is_water(color_of(tab, (at - corner) * zoom))) < dry.size / 10
}

fn drag_mouse(tab: BrowserTab, from: (F64, F64), to: (F64, F64)) {
  tab.point_at(css("canvas"), from.0, from.1)
  tab.pointer_down()
  tab.point_at(css("canvas"), to.0, to.1)
  tab.pointer_up()
}

test "the wheel zooms in and out, and a drag with the Follow tool moves the map" {
  set_time_limit(5m)
  tab = open_valley()
  tab.press("p")
  tab.click("Follow")

  // The wheel is turned over the middle, and stops at five times the size. That leaves (64, 40) in
  // the corner, and 25 pixels to a meter.
  for _ in 0..20 { tab.scroll_by(css("canvas"), 0.0, -100.0) }
  for _ in 0..2 { drag_mouse(tab, (700.0, 200.0), (300.0, 300.0)) }

  // The view stays where it's put, and doesn't drift back to the herd. No drag was taken for a tap.
  skip_ahead(tab, 2s)
  expect is_framed(tab, vec2(96, 32), 5) and not is_framed(tab, vec2(98, 31), 5)
  expect tab.is_disabled("Zoom in") and tab.count(css(".deer")) == 0

  for _ in 0..20 { tab.scroll_by(css("canvas"), 0.0, 100.0) }
  skip_ahead(tab, 100ms)
  expect is_framed(tab, Vec2.zero(), 1)
}

test "two fingers zoom and move the map even with a brush in hand, and one finger paints" {
  set_time_limit(5m)
  tab = open_valley(has_touch_screen: true)
  tab.press("p")

  // They spread from 100 pixels apart to 300, about (120, 24).
  tab.finger_down(css("canvas"), 550.0, 120.0, finger: 1)
  tab.finger_down(css("canvas"), 650.0, 120.0, finger: 2)
  tab.finger_move(css("canvas"), 450.0, 120.0, finger: 1)
  tab.finger_move(css("canvas"), 750.0, 120.0, finger: 2)
  skip_ahead(tab, 100ms)
  expect is_framed(tab, vec2(80, 16), 3)

  // Both slide up by 105 pixels, which is seven meters.
  tab.finger_move(css("canvas"), 450.0, 15.0, finger: 1)
  tab.finger_move(css("canvas"), 750.0, 15.0, finger: 2)
  tab.finger_up(finger: 1)
  tab.finger_up(finger: 2)
  skip_ahead(tab, 2s)
  expect is_framed(tab, vec2(80, 23), 3)

  // This stroke is by the stream, from (100, 47) to (104, 47).
  expect not is_snow(ground(tab, 66, 72))
  tab.finger_down(css("canvas"), 300.0, 360.0)
  tab.finger_move(css("canvas"), 360.0, 360.0)
  wait(300ms)
  tab.finger_up()
  skip_ahead(tab, 100ms)
  expect is_snow(ground(tab, 66, 72)) and is_framed(tab, vec2(80, 23), 3)
}

test "a pinch leaves no snow where its first finger landed" {
  set_time_limit(5m)
  tab = open_valley(has_touch_screen: true)
  tab.press("p")
  tab.finger_down(css("canvas"), 148.0 * scale, 56.0 * scale, finger: 1)
  wait(100ms)
  tab.finger_down(css("canvas"), 128.0 * scale, 56.0 * scale, finger: 2)
  tab.finger_up(finger: 1)
  tab.finger_up(finger: 2)
  skip_ahead(tab, 300ms)
  expect is_grass(ground(tab, 148, 56))

  // A finger that stays there alone does, without waiting to be lifted.
  tab.finger_down(css("canvas"), 148.0 * scale, 56.0 * scale)
  skip_ahead(tab, 300ms)
  expect is_snow(ground(tab, 148, 56))
}

// The almanac's first line, once that has had time to change.
fn date_line(tab: BrowserTab) -> Text {
  wait(600ms)
  tab.texts(css(".date"))[0]
}

const opening_date = "Year 1 · Early summer · 18% snow"

// One finger lands on the valley, and is dragged up and to the right. The other lands on the left
// edge of a part of the page, `lag` later, or that much earlier if it's negative.
fn pinch_across(tab: BrowserTab, at: (F64, F64), part: Str, lag: Duration) {
  halfway_down = tab.bounding_box(part).height / 2.0
  if lag < 0ms {
    tab.finger_down(part, 2.0, halfway_down, finger: 2)
    wait(0ms - lag)
  }

  tab.finger_down(css("canvas"), at.0, at.1, finger: 1)
  if lag >= 0ms {
    wait(lag)
    tab.finger_down(part, 2.0, halfway_down, finger: 2)
  }

  tab.finger_move(css("canvas"), at.0 + 60.0, at.1 - 200.0, finger: 1)
  wait(300ms)
  for finger in [1, 2] { tab.finger_up(finger: finger) }
}

test "a pinch with a finger on the book or the toolbar leaves no snow, and one finger still works" {
  set_time_limit(10m)
  tab = open_valley(has_touch_screen: true)
  tab.press("p")
  tab.resize(390, 844)
  tab.tap("Years")
  expect date_line(tab) == opening_date
  for part in [css(".book"), css(".toolbar .panel")] {
    for lag in [30ms, 0ms - 30ms] {
      pinch_across(tab, (200.0, 560.0), part, lag)
      expect date_line(tab) == opening_date
    }
  }

  // A finger that has pressed a button and been lifted is no part of a pinch.
  tab.tap("Years")
  expect tab.count(css(".years")) == 0
  tab.finger_down(css("canvas"), 200.0, 560.0)
  tab.finger_move(css("canvas"), 260.0, 360.0)
  tab.finger_up()
  expect date_line(tab) != opening_date
}

test "two fingers within a fifth of a second leave no mark, wherever the other one lands" {
  set_time_limit(20m)
  tab = open_paused_to_follow(has_touch_screen: true)
  click_at(tab, on_bull_78)
  for key in ["1", "y"] { tab.press(key) }
  expect followed(tab) == "Bull 78" and tab.is_disabled("Zoom out")

  var buttons: List<Text> = ["Snow", "Breeze", "Sun", "Follow", "Years", "Pause", "Fast forward"]
  buttons += ["Stop following", "Zoom in", "Zoom out", "Show all"]
  expect buttons.size == tab.count(css("button"))
  panels = [".deer", ".years", ".years tbody", ".toolbar .panel"].map(part => css(part))
  for part in panels + buttons {
    for lag in [0ms - 200ms, 0ms, 200ms] { pinch_across(tab, (300.0, 400.0), part, lag) }
    expect (part, date_line(tab)) == (part, opening_date)
  }

  // Fingers that land farther apart than that are a stroke, beside a finger that's resting.
  pinch_across(tab, (300.0, 400.0), css(".years"), 0ms - 210ms)
  expect date_line(tab) != opening_date
}

// ## Picking a deer

fn open_paused_to_follow(has_touch_screen: Bool = false) -> BrowserTab {
  tab = open_valley(has_touch_screen: has_touch_screen)
  for key in ["p", "4"] { tab.press(key) }
  tab
}

// The name on the card, once that has had time to change.
fn followed(tab: BrowserTab) -> Text? {
  wait(400ms)
  tab.texts(css(".deer h2")).first()
}

fn point_at(tab: BrowserTab, pixel: Vec2) {
  tab.point_at(css("canvas"), F64(pixel.x), F64(pixel.y))
}

fn click_at(tab: BrowserTab, pixel: Vec2) {
  point_at(tab, pixel)
  tab.pointer_down()
  tab.pointer_up()
}

// These are in pixels, with the whole map in view.
const empty_fell = vec2(152, 8) * 5
const on_bull_78 = vec2(65, 57) * 5

test "a click on the empty fell picks no deer, and lets go of none" {
  set_time_limit(5m)
  tab = open_paused_to_follow()
  click_at(tab, empty_fell)
  expect followed(tab) is none
  click_at(tab, on_bull_78)
  expect followed(tab) == "Bull 78"

  // His card is over the first place now.
  click_at(tab, vec2(70, 5) * 5)
  expect followed(tab) == "Bull 78"
}

test "the right button picks no deer, and a finger does" {
  set_time_limit(5m)
  tab = open_paused_to_follow(has_touch_screen: true)
  point_at(tab, on_bull_78)
  tab.right_click(css("canvas"))
  expect followed(tab) is none
  tab.finger_down(css("canvas"), F64(on_bull_78.x), F64(on_bull_78.y))
  tab.finger_up()
  expect followed(tab) == "Bull 78"
}

test "a click on the empty fell doesn't move a map that's zoomed in" {
  set_time_limit(5m)
  tab = open_paused_to_follow()
  for _ in 0..20 { tab.scroll_by(css("canvas"), 0.0, -100.0) }
  for _ in 0..2 { drag_mouse(tab, (700.0, 200.0), (300.0, 300.0)) }
  click_at(tab, vec2(700, 100))
  skip_ahead(tab, 2s)
  expect is_framed(tab, vec2(96, 32), 5)
}

// A deer's trunk is the thickest limb that's drawn for it.
fn middle_of_trunk(world: World, id: Int) -> Vec2 {
  deer = world.herd.members[id]
  var all = List<Limb>()
  figure.add(edit all, deer, Vec3.of(deer.at, -world.ground.wading_depth(deer.at)), 0)
  middle_as_seen(all.max_by(limb => limb.to.radius) else panic("no limbs"))
}

test "wherever a tap falls, it picks the nearest deer within 24 pixels, or changes nothing" {
  set_time_limit(10m)
  tab = open_valley()

  // After the longer time the herd is scattered, and many are lying on the snow.
  tab.press("f")
  wait(each(0s, 5s))
  for key in ["p", "4"] { tab.press(key) }
  var expected = followed(tab), hits = 0, misses = 0
  world = copy_that_shows(tab)
  middles = List.filled_by(world.herd.members.size, id => middle_of_trunk(world, id))
  for k in 0..84 {
    at = middles[k] + shading.direction(F32(k) * 2.4) * F32(2 + k % 12)
    near = List.filled_by(84, id => ((middles[id] - at).length(), id)).sorted_by(pair => pair.0)
    (distance, id) = near[0]

    // The copy may be a step out, so this leaves out close calls, as well as the card and buttons.
    if (distance - 4.8).abs() < 0.3 or (distance < 4.8 and near[1].0 - distance < 0.5) { continue }
    if at.y < 1 or at.y > 88 or at.x < 1 or at.x > 159 or (at.x > 109 and at.y < 38) { continue }

    if distance < 4.8 {
      expected = "{world.herd.members[id].kind.title} {id + 1}"
      hits += 1
    } else {
      misses += 1
    }

    click_at(tab, at * 5)
    expect followed(tab) == expected
  }

  expect hits >= 10 and misses >= 5
}

test "a tap reaches 24 pixels with the whole map in view, and 3 m when that's farther" {
  set_time_limit(5m)
  tab = open_paused_to_follow()

  // No other deer is to the west of Bull 78.
  world = World.new(1)
  middle = middle_of_trunk(world, 77)
  click_at(tab, middle * 5 - vec2(30, 0))
  expect followed(tab) is none
  click_at(tab, middle * 5 - vec2(20, 0))
  expect followed(tab) == "Bull 78"

  // At 20 pixels to a meter, the camera centers on his feet, even after a stray click in the
  // corner. A drag there and back then holds it.
  for _ in 0..2 { tab.click("Zoom in") }
  wait(3s)
  click_at(tab, vec2(20, 480))
  wait(3s)
  tab.point_at(css("canvas"), 400.0, 250.0)
  tab.pointer_down()
  for x in [450.0, 400.0] { tab.point_at(css("canvas"), x, 250.0) }
  tab.pointer_up()
  tab.click("Stop following")
  enlarged = vec2(400, 250) + (middle - world.herd.members[77].at) * 20
  click_at(tab, enlarged - vec2(80, 0))
  expect followed(tab) is none
  click_at(tab, enlarged - vec2(50, 0))
  expect followed(tab) == "Bull 78"
}

test "a stray tap doesn't undo a good one in the same frame" {
  set_time_limit(5m)
  tab = open_paused_to_follow()
  for pixel in [on_bull_78, empty_fell] { click_at(tab, pixel) }
  expect followed(tab) == "Bull 78"
}

// ## Losses

// Paints over the whole valley, deeply enough to last the summer.
fn bury_valley(tab: BrowserTab) {
  tab.press("1")
  (width, height) = (tab.bounding_box(css("canvas")).width, tab.bounding_box(css("canvas")).height)
  tab.point_at(css("canvas"), width / 2.0, height / 2.0)
  tab.pointer_down()
  for k in 0..84 {
    y = 1.0 + F64(k % 21) * (height - 2.0) / 20.0
    for x in [1.0, width - 1.0] {
      tab.point_at(css("canvas"), x, y)
      wait(100ms)
    }
  }

  tab.pointer_up()
}

fn seconds_left(tab: BrowserTab) -> Int? {
  note = try tab.texts(css(".note")).first()
  (try (try note.strip_prefix("Starving: ")).strip_suffix(" s left")).to_int()
}

// The colors around the middle of the window, where the camera has had the followed deer. It takes
// every pixel, since an antler is thin enough to lie between any that are skipped.
fn around_middle(tab: BrowserTab) -> List<TestColor> {
  List.filled_by(
    57 * 41,
    k => color(tab, 80.0 + F64(k % 57 - 28) / scale, 50.0 + F64(k / 57 - 20) / scale),
  )
}

// The camera would go back to the herd even in a pause, if it had let go of the place.
fn expect_camera_to_stay(tab: BrowserTab) {
  tab.press("p")
  skip_ahead(tab, 100ms)
  remains = around_middle(tab)
  expect not row(tab, 80, 50, 14).any(is_ring)
  skip_ahead(tab, 5s)
  expect around_middle(tab) == remains
}

// It's under a cloud, where snow is blue and bone is still yellow. The herd's dirt is yellowish
// too, so the paint has to be deep enough to bury that.
fn expect_antler_until_painted(tab: BrowserTab) {
  tab.press("p")
  skip_ahead(tab, 100ms)
  expect around_middle(tab).count(seen => yellowness(seen) > 25) > 40
  hold(tab, 80, 50, 400ms)
  expect around_middle(tab).all(seen => yellowness(seen) < 0)
}

test "bury the pasture, and the followed deer's card counts down, and the herd is gone" {
  set_time_limit(80m)
  tab = open_paused_to_follow()
  click_at(tab, on_bull_78)
  expect followed(tab) == "Bull 78" and tab.texts(css(".count")) == ["84 deer, 0 starving"]
  bury_valley(tab)
  for _ in 0..2 { tab.click("Zoom in") }
  tab.press("f")
  while (seconds_left(tab) else 30) > 12 { wait(300ms) }
  tab.press("p")
  wait(400ms)
  left = seconds_left(tab) else panic("he isn't starving")
  expect 8 <= left <= 12 and tab.count(css(".mark")) == 0
  skip_ahead(tab, 1m)
  expect seconds_left(tab) == left and row(tab, 80, 50, 14).any(is_ring)
  expect tab.texts(css(".headline")) == ["Hunger is thinning the herd."]

  tab.press("f")
  wait(1s * (left - 1))
  expect seconds_left(tab) is some(0..=2)
  wait(1500ms)
  expect tab.texts(css(".deer")) == ["Bull 78 Starved in year 1."]
  expect_camera_to_stay(tab)

  tab.press("f")
  expect becomes_true(20s, () => tab.texts(css(".count")) == ["0 deer, 0 starving"])
  expect tab.texts(css(".headline")) == ["The herd is gone. Reload to begin again."]
  expect tab.texts(css(".figures h2")) == ["Reindeer", "Flies"]
  wait(3s)
  expect_antler_until_painted(tab)
  expect tab.texts(css(".deer")) == ["Bull 78 Starved in year 1."]
  tab.click("Stop following")
  expect followed(tab) is none

  for key in ["p", "y"] { tab.press(key) }
  expect becomes_true(40s, () => rows(tab).size == 2)
  expect rows(tab) == ["2 0 0 0 0", "1 {bites_so_far(tab).with_commas()} 0 84 0"]
  expect tab.has_text(css(".date"), "Year 2 · Thaw")
  expect tab.texts(css(".headline")) == ["The herd is gone. Reload to begin again."]
}

// ## The book of years

fn rows(tab: BrowserTab) -> List<Text> { tab.texts(css(".years tbody tr")) }

// Each bite takes 20, unless the deer has less than that.
fn bites_so_far(tab: BrowserTab) -> Int {
  blood = tab.texts(css(".blood"))[0].words().list()[3].replace(",", "").to_int()
  (blood else panic("no total")) / 20
}

test "Y and the Years button open and close the book, and the valley runs on beside it" {
  set_time_limit(5m)
  tab = open_valley()
  expect tab.count(css(".years")) == 0
  tab.press("y")
  expect tab.texts(css(".years th")) == ["Year", "Bites", "Born", "Died", "Deer"]
  first = bites_so_far(tab)
  expect rows(tab) == ["1 {first} 0 0 84"]

  // The keys still work when the table has the focus.
  tab.focus(css(".book"))
  wait(3s)
  expect bites_so_far(tab) > first and rows(tab) == ["1 {bites_so_far(tab)} 0 0 84"]
  tab.press("y")
  expect tab.count(css(".years")) == 0
  tab.click("Years")
  expect rows(tab).size == 1 and tab.attribute("Years", "aria-pressed") == "true"
  tab.click("Years")
  expect tab.count(css(".years")) == 0
}

fn expect_all_in_view(tab: BrowserTab, width: Int, height: Int) {
  tab.resize(width, height)
  wait(400ms)
  window = BoundingBox { x: 0, y: 0, width: F64(width), height: F64(height) }
  var parts = [".almanac", ".deer", ".years", ".toolbar .panel"].map(part => css(part))
  parts += [".hint", ".zoom button"].map(part => css(part)).filter(part => tab.is_visible(part))
  boxes = parts.flat_map(part => tab.bounding_boxes(part))
  for k, box in boxes {
    expect is_within(box, window) and boxes[..k].all(other => not box.overlaps(other))
  }

  expect tab.is_visible(css(".count")) and not tab.overflows_horizontally(css(".book"))
  for line in tab.bounding_boxes(css(".years tr"))[..2] {
    expect [".book", ".years"].all(part => is_within(line, tab.bounding_box(css(part))))
  }
}

fn is_within(inner: BoundingBox, outer: BoundingBox) -> Bool {
  outer.x <= inner.x
    and inner.x + inner.width <= outer.x + outer.width
    and outer.y <= inner.y
    and inner.y + inner.height <= outer.y + outer.height
}

test "the book, a card, the count and every button are in view together, in any window" {
  set_time_limit(5m)
  tab = open_paused_to_follow(has_touch_screen: each(false, true))
  click_at(tab, middle_of_trunk(World.new(1), 2) * 5)
  expect followed(tab) == "Calf 3" and tab.texts(css(".note")) == ["Calf of Cow 2"]
  tab.press("y")
  for (width, height) in [(390, 844), (320, 640), (844, 390), (667, 375), (780, 600), (800, 500)] {
    expect_all_in_view(tab, width, height)
    expect tab.is_visible(css(".hint"))
  }

  for (width, height) in [(740, 360), (736, 414), (780, 360), (800, 360), (568, 320), (320, 480)] {
    expect_all_in_view(tab, width, height)
  }
}

// The sizes are on each side of every one at which the layout changes. A touch screen has the
// larger buttons.
test "they're all in view in any window that's big enough, with the longest card and sentence" {
  set_time_limit(30m)
  tab = open_paused_to_follow(has_touch_screen: true)

  // Calf 48 is starving as the second year begins, and the book then has a row to scroll to.
  click_at(tab, middle_of_trunk(World.new(1), 47) * 5)
  for key in ["y", "f"] { tab.press(key) }
  wait(65500ms)
  tab.press("p")
  wait(2s)
  expect rows(tab).size == 2 and tab.count(css(".note")) == 2
  expect tab.texts(css(".verdict")) == ["Too hungry to care about bites."]
  expect tab.texts(css(".headline"))
    == ["The islands come out of the snow again, and new flies hatch by the water."]

  // The longest hint is the breeze's, and the crosshair brings another.
  tab.press("2")
  tab.set_frame_rate(1)
  for has_crosshair in [false, true] {
    if has_crosshair { tab.press_in(css("canvas"), "left") }
    for width in [320, 356, 567, 568, 720, 721, 768, 769, 819, 820, 1280] {
      for height in [320, 480, 481, 580, 581] {
        if width >= 568 or height >= 480 { expect_all_in_view(tab, width, height) }
      }
    }
  }
}

fn bottom(tab: BrowserTab, target: Str) -> F64 {
  box = tab.bounding_box(target)
  box.y + box.height
}

test "on a phone, the book shows a second year on top, and a card stays on a calf that grows up" {
  set_time_limit(20m)
  tab = open_paused_to_follow(has_touch_screen: true)
  click_at(tab, middle_of_trunk(World.new(1), 2) * 5)
  expect followed(tab) == "Calf 3"
  tab.resize(390, 844)
  for label in ["Years", "Fast forward"] { tab.tap(label) }
  wait(64s)
  expect rows(tab).size == 1
  wait(1500ms)
  expect rows(tab).size == 2
  at_turn = rows(tab)[0]
  wait(9s)
  expect followed(tab) == "Cow 3" and tab.count(css(".note")) == 0

  // The world is the same on every run, so a second copy has the figures.
  var valley = World.new(1)
  world.run_for(edit valley, 297)
  (first, second) = (valley.years()[0], valley.years()[1])
  expect at_turn == "2 0 0 0 {first.deer}"
  expect second.born > 0 and rows(tab)[0].ends_with(" {second.born} {second.died} {second.deer}")
  expect rows(tab)[1] == "1 {first.bites.with_commas()} 0 {first.died} {first.deer}"
  expect tab.has_text(css(".count"), "{second.deer} deer, ")

  // In a window with room for just one row, a finger scrolls to the other.
  tab.resize(568, 300)
  wait(400ms)
  book = tab.bounding_box(css(".book"))
  oldest = css(".years tbody tr", text: rows(tab)[1])
  expect bottom(tab, oldest) > book.y + book.height + 5.0
  tab.finger_down(css(".book"), 100.0, book.height - 5.0)
  tab.finger_move(css(".book"), 100.0, -60.0)
  tab.finger_up()
  wait(400ms)
  expect bottom(tab, oldest) < book.y + book.height + 1.0
}

// ## The keyboard alone

test "the keyboard alone can paint snow" {
  set_time_limit(5m)
  tab = open_valley()
  tab.press("p")
  tab.press("tab")
  tab.key_down("space")
  skip_ahead(tab, 500ms)
  expect row(tab, 77, 50, 6).count(is_snow) > 8
}

// The crosshair starts in the middle, and an arrow moves it by 20 pixels, which is four meters.
fn press_often(tab: BrowserTab, key: Str, times: Int) {
  for _ in 0..times { tab.press(key) }
}

test "the keyboard does with each tool what the mouse does" {
  set_time_limit(10m)
  tool = each("1", "2", "3", "4")
  seen = [false, true].map(by_keys => {
    tab = open_valley()
    tab.press(tool)
    if by_keys {
      tab.press("tab")
      press_often(tab, "left", 7)
      press_often(tab, "down", 5)
      tab.key_down("space")
      tab.press("down")
      tab.key_repeat("space")
      tab.key_up("space")
      tab.press("enter")
    } else {
      drag_mouse(tab, (260.0, 350.0), (260.0, 370.0))
      drag_mouse(tab, (260.0, 370.0), (260.0, 370.0))
    }

    skip_ahead(tab, 400ms)
    shown = (row(tab, 48, 72, 8), tab.texts(css(".deer h2")) + tab.texts(css(".flies li")))
    tab.close()
    shown
  })

  expect seen[0] == seen[1]
}

test "the crosshair picks a deer by Space or Enter, and only one that's near" {
  set_time_limit(5m)
  key = each("space", "enter")
  tab = open_paused_to_follow()
  tab.press("tab")
  press_often(tab, "down", 2)
  press_often(tab, "left", 6)
  tab.press(key)
  expect followed(tab) is none
  press_often(tab, "right", 2)
  tab.press(key)
  expect followed(tab) == "Bull 78"
}

test "the keyboard zooms and moves the map, and lets go when the focus leaves" {
  set_time_limit(5m)
  tab = open_valley()
  for key in ["p", "4", "tab"] { tab.press(key) }
  expect tab.count(css(".crosshair")) == 1
  press_often(tab, "+", 10)
  for _ in 0..2 {
    tab.key_down("space")
    press_often(tab, "left", 21)
    press_often(tab, "down", 5)
    tab.press("tab")
    expect tab.count(css(".crosshair")) == 0
    tab.press("shift+tab")
    press_often(tab, "right", 20)
    press_often(tab, "up", 5)
    tab.key_up("space")
  }

  skip_ahead(tab, 100ms)
  expect is_framed(tab, vec2(96, 32), 5)
}
