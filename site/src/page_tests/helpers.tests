// What the tests of the page share. A helper that just one file uses is in that file.
import shading { Vec2, Vec3, vec2 }
import test_tabs { BrowserTab, TestColor, css, open_blank_tab, wait }
import ../deer { Activity }
import ../land
import ../look/figure
import ../look/limbs { Limb }
import ../world { World }

// ## Opening the page

pub fn open_valley(has_touch_screen: Bool = false) -> BrowserTab {
  tab = open_blank_tab()
  if has_touch_screen { tab.add_touch_screen() }
  tab.add_gpu()
  tab.resize(800, 500)
  tab.set_frame_rate(10)
  tab.set_gpu_drawing(false)
  tab.visit("/")
  skip_ahead(tab, 200ms)
  tab
}

pub fn open_paused_to_follow(has_touch_screen: Bool = false) -> BrowserTab {
  tab = open_valley(has_touch_screen: has_touch_screen)
  for key in ["p", "4"] { tab.press(key) }
  tab
}

// Lets time pass, and then draws a frame. Drawing is slow in software, so it's otherwise off.
pub fn skip_ahead(tab: BrowserTab, time: Duration) {
  wait(time)
  tab.set_gpu_drawing(true)
  wait(100ms)
  tab.set_gpu_drawing(false)
}

// ## Places

// The window has the map's shape, at this many pixels to a meter.
pub const scale = 5.0

// These are in pixels, with the whole map in view.
pub const empty_fell = vec2(152, 8) * 5
pub const on_bull_78 = vec2(65, 57) * 5

// What's a meter up is drawn 0.82 m farther north.
pub fn middle_as_seen(limb: Limb) -> Vec2 {
  middle = (limb.from.at + limb.to.at) / 2
  vec2(middle.x, middle.y - middle.z * 0.82)
}

// A deer's trunk is the thickest limb that's drawn for it.
pub fn middle_of_trunk(world: World, id: Int) -> Vec2 {
  deer = world.herd.members[id]
  var all = List<Limb>()
  figure.add(edit all, deer, Vec3.of(deer.at, -world.ground.wading_depth(deer.at)), 0)
  middle_as_seen(all.max_by(limb => limb.to.radius) else panic("no limbs"))
}

// ## The mouse

pub fn point_at(tab: BrowserTab, pixel: Vec2) {
  tab.point_at(css("canvas"), F64(pixel.x), F64(pixel.y))
}

pub fn click_at(tab: BrowserTab, pixel: Vec2) {
  point_at(tab, pixel)
  tab.pointer_down()
  tab.pointer_up()
}

pub fn drag_mouse(tab: BrowserTab, from: (F64, F64), to: (F64, F64)) {
  tab.point_at(css("canvas"), from.0, from.1)
  tab.pointer_down()
  tab.point_at(css("canvas"), to.0, to.1)
  tab.pointer_up()
}

pub fn hold(tab: BrowserTab, x: F64, y: F64, time: Duration) {
  tab.point_at(css("canvas"), x * scale, y * scale)
  tab.pointer_down()
  skip_ahead(tab, time)
  tab.pointer_up()
}

// ## Reading the picture

pub fn color(tab: BrowserTab, x: F64, y: F64) -> TestColor {
  tab.color_at(css("canvas"), x * scale, y * scale)
}

pub fn color_of(tab: BrowserTab, at: Vec2) -> TestColor { color(tab, F64(at.x), F64(at.y)) }

// The brightest of a few pixels near a place, so that the flies over it don't count.
pub fn ground_color(tab: BrowserTab, x: F64, y: F64) -> TestColor {
  List.filled_by(5, k => color(tab, x + F64(k - 2) * 0.6, y)).sorted_by(brightness)[4]
}

// The colors along a line that runs east from a place.
pub fn row(tab: BrowserTab, x: F64, y: F64, meters: Size) -> List<TestColor> {
  List.filled_by(meters * 5, k => color(tab, x + F64(k) / scale, y))
}

pub fn yellowness(seen: TestColor) -> Int { seen.r - seen.b }
pub fn brightness(seen: TestColor) -> Int { seen.r + seen.g + seen.b }
pub fn is_snow(seen: TestColor) -> Bool { seen.r > 140 and seen.b > 185 and seen.b > seen.r - 15 }
pub fn is_grass(seen: TestColor) -> Bool { seen.g > seen.r + 5 and seen.g > seen.b + 15 }
pub fn is_water(seen: TestColor) -> Bool { seen.b > seen.r + 40 and seen.r < 110 }
pub fn is_coat(seen: TestColor) -> Bool { seen.r > seen.g + 3 and seen.b < seen.r and seen.g < 125 }
pub fn is_ring(seen: TestColor) -> Bool { seen.b > 200 and seen.r < 120 }

// Whether the window shows the map from this top left corner, enlarged this many times. It goes by
// the eastern tarn, looking a meter to each side of its shore wherever no panel is in the way.
pub fn is_framed(tab: BrowserTab, corner: Vec2, zoom: F32) -> Bool {
  places = List.filled_by(28 * 16, k => vec2(105 + F32(k % 28), 34 + F32(k / 28))).filter(at => {
    seen_at = (at - corner) * zoom
    52 < seen_at.x < 159 and 1 < seen_at.y < 80
  })

  wet = places.filter(at => -1.5 < land.shore(at) < -0.7)
  dry = places.filter(at => 0.7 < land.shore(at) < 1.5)
  expect wet.size > 20 and dry.size > 20

  // Flies and glints hide some of the water.
  wet.count(at => is_water(color_of(tab, (at - corner) * zoom))) > wet.size * 2 / 3
    and dry.count(at => is_water(color_of(tab, (at - corner) * zoom))) < dry.size / 10
}

// ## Reading the words

// The almanac's first line, once that has had time to change.
pub fn date_line(tab: BrowserTab) -> Text {
  wait(600ms)
  tab.texts(css(".date"))[0]
}

pub const opening_date = "Year 1 · Early summer · 18% snow"

// The name on the card, once that has had time to change.
pub fn followed(tab: BrowserTab) -> Text? {
  wait(400ms)
  tab.texts(css(".deer h2")).first()
}

pub fn rows(tab: BrowserTab) -> List<Text> { tab.texts(css(".years tbody tr")) }

// Each bite takes 20, unless the deer has less than that.
pub fn bites_so_far(tab: BrowserTab) -> Int {
  blood = tab.texts(css(".blood"))[0].words().list()[3].replace(",", "").to_int()
  (blood else panic("no total")) / 20
}

// Steps a new world until it has the figures that the page shows.
pub fn copy_that_shows(tab: BrowserTab) -> World {
  shown = tab.texts(css(".herd li")) + tab.texts(css(".flies li")) + tab.texts(css(".blood"))
  var world = World.new(1)
  for _ in 0..700 {
    world.step()
    if figures(world) == shown { return world }
  }

  panic("no step has the figures {shown.join(", ")}")
}

fn figures(world: World) -> List<Text> {
  herd = Activity.all.map(activity => world.herd.members.count(deer => deer.activity == activity))
  hurrying = world.herd.members.count(deer => deer.activity == :grazing and deer.speed() > 2)
  (up, down) = (
    world.swarm.flies.filter(fly => fly.wings.is_aloft),
    world.swarm.flies.filter(fly => not fly.wings.is_aloft),
  )
  hunting = up.count(fly => fly.errand == :hunting)
  fed = up.count(fly => fly.errand is :sated | :laying)
  waiting = world.swarm.flies.count(fly => fly.errand == :waiting)
  chilled = down.count(fly => fly.errand is not :unhatched | :waiting)
  blood = (world.ledger.deer.sum(deer => deer.bites) * 20).with_commas()
  [
    "{herd[0] - hurrying} grazing",
    "{herd[1]} huddling",
    "{herd[2] + hurrying} running",
    "{herd[3]} cooling",
    "{hunting.with_commas()} hunting",
    "{fed} fed",
    "{waiting} waiting",
    "{chilled} chilled",
    "Bites have taken {blood} energy from deer, and given {blood} to flies.",
  ]
}
