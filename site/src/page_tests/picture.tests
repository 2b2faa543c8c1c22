// What's drawn, by the colors of the canvas.
import shading { Vec2, vec2 }
import test_tabs { BrowserTab, TestColor, css }
import ../ground { Ground }
import ../look/limbs { Limb }
import ../look/traces
import ../world { World }
import ./helpers {
  Pixel, brightness, click_at, color, east_pasture, followed, ground_color, hold, in_pixels,
  is_coat, is_grass, is_snow, is_water, middle_as_seen, middle_of_trunk, open_paused_to_follow,
  open_valley, pixel, row, skip_ahead, west_pasture, window_middle, yellowness,
}

with test_tabs

test "the first picture has snow in the hollows, pasture in the valley, and tarns" {
  set_time_limit(5m)
  tab = open_valley()
  expect is_snow(ground_color(tab, in_pixels(vec2(46, 25))))
    and is_snow(ground_color(tab, in_pixels(vec2(104, 18))))
  expect is_grass(ground_color(tab, east_pasture)) and is_grass(ground_color(tab, west_pasture))
  expect is_water(ground_color(tab, in_pixels(vec2(43, 63))))
    and is_water(ground_color(tab, in_pixels(vec2(119, 42))))
}

test "each deer is drawn where it stands" {
  set_time_limit(5m)
  tab = open_valley()

  // The herd has hardly moved yet. A deer's flank is seen a little above its feet.
  adults = World.new(1).herd.members.filter(deer => deer.kind != :calf)
  drawn =
    adults.count(deer => is_coat(color(tab, in_pixels(deer.at - vec2(0, deer.kind.size * 1.15)))))
  expect drawn > adults.size * 3 / 4
  expect adults.count(deer => is_coat(color(tab, in_pixels(deer.at - vec2(55, 0)))))
    < adults.size / 8
}

// The middling brightness of a small patch, so that flies and flowers don't count.
fn patch_brightness(tab: BrowserTab, middle: Pixel) -> Int {
  around = List.filled_by(9, k => middle + pixel(F64(k % 3 - 1), F64(k / 3 - 1)) * 3.0)
  around.map(at => brightness(color(tab, at))).sorted()[4]
}

test "a deer casts its shadow away from the sun" {
  set_time_limit(5m)
  tab = open_paused_to_follow()

  // This bull is at the herd's eastern edge, and side on to the sun, so his body hides no shadow.
  world = World.new(1)
  (bull, sunward) = (world.herd.members[63], world.season.toward_sun)
  expect world.air.weather.at(bull.at).sunshine == 1 and bull.facing.dot(sunward).abs() < 0.5

  // The camera centers on his feet.
  click_at(tab, in_pixels(middle_of_trunk(world, 63)))
  expect followed(tab) == "Bull 64"
  for _ in 0..2 { tab.click("Zoom in") }
  skip_ahead(tab, 3s)
  (shaded, beyond, sunny) = (
    patch_brightness(tab, window_middle - in_pixels(sunward * 1.25, zoom: 4)),
    patch_brightness(tab, window_middle - in_pixels(sunward * 3.75, zoom: 4)),
    patch_brightness(tab, window_middle + in_pixels(sunward * 1.25, zoom: 4)),
  )
  expect shaded < beyond - 70 and shaded < sunny - 70
}

// How many pixels of a strip that's 120 long are much darker than those on both sides.
fn specks_along(tab: BrowserTab, from: Pixel) -> Int {
  levels = row(tab, from, 120).map(brightness)
  List.filled_by(116, k => min(levels[k], levels[k + 4]) - levels[k + 2]).count(dip => dip > 70)
}

test "flies speckle the air along the stream, and not the far fell" {
  set_time_limit(5m)
  tab = open_valley()
  expect specks_along(tab, in_pixels(vec2(2, 52))) + specks_along(tab, in_pixels(vec2(128, 51))) > 4
  expect specks_along(tab, in_pixels(vec2(60, 4))) == 0
}

test "a boulder stands in the tarn, and cotton grass flowers by the stream" {
  set_time_limit(5m)
  tab = open_valley()
  boulder = ground_color(tab, in_pixels(vec2(113.5, 45.5)))
  expect (boulder.r - boulder.b).abs() < 35 and (boulder.r - boulder.g).abs() < 20

  // The flowers are smaller than a pixel here, so they only make it paler.
  bog = [F32(49), 50, 51, 52].flat_map(y => row(tab, in_pixels(vec2(112, y)), 40))
  expect bog.count(seen => seen.b > 140 and seen.r > 160) > 2
}

// ## Through the year

fn is_bone(seen: TestColor) -> Bool { seen.r > 190 and seen.r > seen.b + 45 and seen.g > 165 }

test "a year passes: snow melts back to dark layers, the pasture turns gold, and winter covers both" {
  set_time_limit(20m)
  tab = open_valley()
  expect is_snow(ground_color(tab, in_pixels(vec2(11, 84))))
    and row(tab, in_pixels(vec2(16, 86)), 30).all(seen => brightness(seen) > 450)

  tab.press("f")
  skip_ahead(tab, 49s)
  expect tab.has_text(css(".date"), "Year 1 · Late summer")
  expect not is_snow(ground_color(tab, in_pixels(vec2(11, 84))))
    and is_snow(ground_color(tab, in_pixels(vec2(22, 86))))
  expect row(tab, in_pixels(vec2(16, 86)), 30).count(seen => brightness(seen) < 330) > 3
  expect [F32(37.5), 38.0, 38.5].flat_map(y => row(tab, in_pixels(vec2(7.5, y)), 15)).any(is_bone)
  autumn = ground_color(tab, west_pasture)
  expect autumn.r > autumn.g > autumn.b + 40

  skip_ahead(tab, 11s)
  expect tab.texts(css(".date")) == ["Year 1 · Winter · 100% snow"]
  expect tab.texts(css(".headline"))
    == ["Winter kills the flies, and seals this summer's marks in the snow."]
  winter = [F32(64), 68, 72].flat_map(y => row(tab, in_pixels(vec2(4, y)), 200))
  expect winter.count(seen => seen.b > 170) > 570

  // Falling flakes are whiter than the shaded snow behind them.
  expect winter.any(seen => seen.r > 235) and winter.count(seen => seen.r > 235) < 120
}

// Places on the antler that lies near (9, 38), as it's drawn at the opening.
fn along_antler() -> List<Vec2> {
  var relics = List<Limb>()
  traces.add_relics(edit relics, Ground.new())
  relics.filter(limb => limb.from.at.x < 12).map(middle_as_seen)
}

test "snow that's painted in a pause hides an antler, and the sun brings it back as it was" {
  set_time_limit(5m)
  tab = open_valley()
  tab.press("p")
  antler = along_antler()
  expect antler.any(at => is_bone(color(tab, in_pixels(at))))

  // One dab is just over a fifth of a layer.
  click_at(tab, pixel(46, 192))
  skip_ahead(tab, 100ms)
  expect antler.all(at => yellowness(color(tab, in_pixels(at))) < 0)

  for key in ["p", "3"] { tab.press(key) }
  hold(tab, in_pixels(vec2(9, 38)), 2s)
  expect antler.count(at => is_bone(color(tab, in_pixels(at)))) >= 5
}
