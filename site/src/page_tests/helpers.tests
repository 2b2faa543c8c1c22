// What the tests of the page share. A helper that just one file uses is in that file.
import shading { Vec2, Vec3, vec2 }
import test_tabs { BrowserTab, TestColor, css, open_blank_tab, wait }
import ../deer { Activity }
import ../land
import ../look/figure
import ../look/limbs { Limb }
import ../world { World }

// ## Opening the page

pub fn open_valley(has_touch_screen: Bool = false) -> BrowserTab {
  tab = open_blank_tab()
  if has_touch_screen { tab.add_touch_screen() }
  tab.add_gpu()
  tab.resize(800, 500)
  tab.set_frame_rate(10)
  tab.set_gpu_drawing(false)
  tab.visit("/")
  skip_ahead(tab, 200ms)
  tab
}

pub fn open_paused_to_follow(has_touch_screen: Bool = false) -> BrowserTab {
  tab = open_valley(has_touch_screen: has_touch_screen)
  for key in ["p", "4"] { tab.press(key) }
  tab
}

// Lets time pass, and then draws a frame. Drawing is slow in software, so it's otherwise off.
pub fn skip_ahead(tab: BrowserTab, time: Duration) {
  wait(time)
  tab.set_gpu_drawing(true)
  wait(100ms)
  tab.set_gpu_drawing(false)
}

// ## Places

// Every helper that touches or reads the page takes a Pixel, from the window's top left corner. A
// Vec2 is always in meters.
pub data Pixel { x: F64, y: F64 }
pub Pixel is vector

pub fn pixel(x: F64, y: F64) -> Pixel { Pixel { x, y } }

// The window has the map's shape, so until it's zoomed, this gives where a place is drawn.
pub fn in_pixels(meters: Vec2, zoom: F32 = 1) -> Pixel {
  pixel(F64(meters.x), F64(meters.y)) * (5.0 * F64(zoom))
}

pub const window_middle = pixel(400, 250)
pub const east_pasture = in_pixels(vec2(148, 56))
pub const west_pasture = in_pixels(vec2(20, 68))
pub const on_bull_78 = in_pixels(vec2(65, 57))

// What's a meter up is drawn 0.82 m farther north.
pub fn middle_as_seen(limb: Limb) -> Vec2 {
  middle = (limb.from.at + limb.to.at) / 2
  vec2(middle.x, middle.y - middle.z * 0.82)
}

// A deer's trunk is the thickest limb that's drawn for it.
pub fn middle_of_trunk(world: World, id: Int) -> Vec2 {
  deer = world.herd.members[id]
  var all = List<Limb>()
  figure.add(edit all, deer, Vec3.of(deer.at, -world.ground.wading_depth(deer.at)), 0)
  middle_as_seen(all.max_by(limb => limb.to.radius) else panic("no limbs"))
}

// ## The mouse and fingers

pub fn point_at(tab: BrowserTab, at: Pixel) { tab.point_at(css("canvas"), at.x, at.y) }

// Presses the button at the first pixel, and moves through the rest without letting go.
pub fn mouse_down(tab: BrowserTab, path: [Pixel]) {
  point_at(tab, path[0])
  tab.pointer_down()
  for at in path[1..] { point_at(tab, at) }
}

pub fn drag(tab: BrowserTab, path: [Pixel]) {
  mouse_down(tab, path)
  tab.pointer_up()
}

pub fn click_at(tab: BrowserTab, at: Pixel) { drag(tab, [at]) }

pub fn hold(tab: BrowserTab, at: Pixel, time: Duration) {
  mouse_down(tab, [at])
  skip_ahead(tab, time)
  tab.pointer_up()
}

pub fn finger_down(tab: BrowserTab, at: Pixel, finger: Int = 1) {
  tab.finger_down(css("canvas"), at.x, at.y, finger: finger)
}

pub fn finger_move(tab: BrowserTab, to: Pixel, finger: Int = 1) {
  tab.finger_move(css("canvas"), to.x, to.y, finger: finger)
}

// ## Reading the picture

pub fn color(tab: BrowserTab, at: Pixel) -> TestColor { tab.color_at(css("canvas"), at.x, at.y) }

// The brightest of a few pixels near one, so that the flies over it don't count.
pub fn ground_color(tab: BrowserTab, at: Pixel) -> TestColor {
  List.filled_by(5, k => color(tab, at + pixel(F64(k - 2) * 3.0, 0))).sorted_by(brightness)[4]
}

// The colors of a line of pixels that runs to the right.
pub fn row(tab: BrowserTab, from: Pixel, length: Size) -> List<TestColor> {
  List.filled_by(length, k => color(tab, from + pixel(F64(k), 0)))
}

pub fn yellowness(seen: TestColor) -> Int { seen.r - seen.b }
pub fn brightness(seen: TestColor) -> Int { seen.r + seen.g + seen.b }
pub fn is_snow(seen: TestColor) -> Bool { seen.r > 140 and seen.b > 185 and seen.b > seen.r - 15 }
pub fn is_grass(seen: TestColor) -> Bool { seen.g > seen.r + 5 and seen.g > seen.b + 15 }
pub fn is_water(seen: TestColor) -> Bool { seen.b > seen.r + 40 and seen.r < 110 }
pub fn is_coat(seen: TestColor) -> Bool { seen.r > seen.g + 3 and seen.b < seen.r and seen.g < 125 }
pub fn is_ring(seen: TestColor) -> Bool { seen.b > 200 and seen.r < 120 }

// Whether the window shows the map from this top left corner, enlarged this many times. It goes by
// the eastern tarn, looking a meter to each side of its shore wherever no panel is in the way.
pub fn is_framed(tab: BrowserTab, corner: Vec2, zoom: F32) -> Bool {
  places = List.filled_by(28 * 16, k => vec2(105 + F32(k % 28), 34 + F32(k / 28))).filter(at => {
    seen_at = (at - corner) * zoom
    52 < seen_at.x < 159 and 1 < seen_at.y < 80
  })

  wet = places.filter(at => -1.5 < land.shore(at) < -0.7)
  dry = places.filter(at => 0.7 < land.shore(at) < 1.5)
  expect wet.size > 20 and dry.size > 20

  // Flies and glints hide some of the water.
  wet.count(at => is_water(color(tab, in_pixels(at - corner, zoom: zoom)))) > wet.size * 2 / 3
    and dry.count(at => is_water(color(tab, in_pixels(at - corner, zoom: zoom)))) < dry.size / 10
}

// ## Reading the words

// The almanac's first line, once that has had time to change.
pub fn date_line(tab: BrowserTab) -> Text {
  wait(600ms)
  tab.texts(css(".date"))[0]
}

pub const opening_date = "Year 1 · Early summer · 18% snow"

// The name on the card, once that has had time to change.
pub fn followed(tab: BrowserTab) -> Text? {
  wait(400ms)
  tab.texts(css(".deer h2")).first()
}

pub fn rows(tab: BrowserTab) -> List<Text> { tab.texts(css(".years tbody tr")) }

// Each bite takes 20, unless the deer has less than that.
pub fn bites_so_far(tab: BrowserTab) -> Int {
  blood = tab.texts(css(".blood"))[0].words().list()[3].replace(",", "").to_int()
  (blood else panic("no total")) / 20
}

// Steps a new world until it has the figures that the page shows.
pub fn copy_that_shows(tab: BrowserTab) -> World {
  shown = tab.texts(css(".herd li")) + tab.texts(css(".flies li")) + tab.texts(css(".blood"))
  var world = World.new(1)
  for _ in 0..700 {
    world.step()
    if figures(world) == shown { return world }
  }

  panic("no step has the figures {shown.join(", ")}")
}

fn figures(world: World) -> List<Text> {
  herd = Activity.all.map(activity => world.herd.members.count(deer => deer.activity == activity))
  hurrying = world.herd.members.count(deer => deer.activity == :foraging and deer.speed() > 2)
  (up, down) = (
    world.swarm.flies.filter(fly => fly.wings.is_aloft),
    world.swarm.flies.filter(fly => not fly.wings.is_aloft),
  )
  hunting = up.count(fly => fly.errand == :hunting)
  fed = up.count(fly => fly.errand is :sated | :laying)
  waiting = world.swarm.flies.count(fly => fly.errand == :waiting)
  chilled = down.count(fly => fly.errand is not :unhatched | :waiting)
  blood = (world.ledger.deer.sum(deer => deer.bites) * 20).with_commas()
  [
    "{herd[0] - hurrying} grazing",
    "{herd[1]} huddling",
    "{herd[2] + hurrying} running",
    "{herd[3]} cooling",
    "{hunting.with_commas()} hunting",
    "{fed} fed",
    "{waiting} waiting",
    "{chilled} chilled",
    "Bites have taken {blood} energy from deer, and given {blood} to flies.",
  ]
}
