// The color of the ground at each pixel: tundra, then water, and then snow on top.
import graphics { Texture }
import shading {
  Rgb, Rgba, Vec2, abs, floor, fract, mix, noise, rgb, saturate, smoothstep, srgb, vec2,
}
import ./light { Light }
import ./maps { Maps, look_up, look_up_smoothly }

const lichen = srgb(0xb0ad8c)
const scree = srgb(0x9c9a8e)
const heath = srgb(0x8d8a5e)
const autumn_heath = srgb(0x964a38)
const sedge = srgb(0x638a52)
const young_sedge = srgb(0x93a85a)
const autumn_sedge = srgb(0xbd9648)
const stubble = srgb(0xaa9a68)
const peat = srgb(0x44362e)
const shallows = srgb(0x6fa3a6)
const deep_water = srgb(0x2d6484)
const fresh_snow = srgb(0xeff3f8)
const old_ice = srgb(0xb4d2e6)

// What's known of one point. `grain` is noise at three sizes, from coarse to fine.
data Spot {
  at: Vec2,
  shore: F32,
  fertility: F32,
  layers: F32,
  forage: F32,
  stain: F32,
  grain: shading.Vec3,
}

pub fn color_at(at: Vec2, maps: Maps, light: Light, sunshine: F32) -> Rgb {
  spot = spot_at(at, maps)
  hillside = slope(maps.land, at, 1.5)
  snow_cover = light.coverage((0.1 - spot.layers) * 2.5)

  var color = shading.black
  if snow_cover < 1 {
    // The snow stands a little above the ground, so its edge casts a thin shadow.
    sunward = look_up(maps.cover, at + light.toward_sun.xy() * 0.7).r
    lit = sunshine * (1 - smoothstep(0.15, 0.45, sunward) * 0.7)
    color = tundra(spot, light) * light.on_slope(hillside + tussocks(spot), lit)
    if spot.shore < 0.3 {
      color = color.mix(water(spot, light, lit), light.coverage(spot.shore))
    }
  }

  if snow_cover > 0 {
    surface = hillside * 0.45 + slope(maps.cover, at, 1) * 0.3 + sun_cups(at)
    color = color.mix(snow(spot, maps) * light.on_slope(surface, sunshine), snow_cover)
  }

  color
}

fn spot_at(at: Vec2, maps: Maps) -> Spot {
  // Ground is seen at a slant, so its grain is squashed from north to south.
  slanted = vec2(at.x, at.y * 1.5)
  grain = shading.vec3(
    noise(slanted.rotate(vec2(0.26, 0.15))),
    noise(slanted.rotate(vec2(0.6, -0.9))),
    noise(slanted.rotate(vec2(3.1, 2.2))),
  )
  (land, cover) = (look_up_smoothly(maps.land, at), look_up_smoothly(maps.cover, at))
  ragged = (grain.x - 0.5) * 0.3 + (grain.y - 0.5) * 0.13 + (grain.z - 0.5) * 0.04
  Spot {
    at,
    shore: land.g + (grain.y - 0.5) * 0.35,
    fertility: land.b,
    layers: cover.r + ragged * saturate(cover.r * 3),
    forage: cover.g,
    stain: cover.b,
    grain,
  }
}

// The slope of a map's first channel.
fn slope(map: Texture, at: Vec2, reach: F32) -> Vec2 {
  east = look_up(map, at + vec2(reach, 0)).r - look_up(map, at - vec2(reach, 0)).r
  south = look_up(map, at + vec2(0, reach)).r - look_up(map, at - vec2(0, reach)).r
  vec2(east, south) / (reach * 2)
}

fn tussocks(spot: Spot) -> Vec2 { vec2(spot.grain.y - 0.5, spot.grain.z - 0.5) * 0.16 }

fn tundra(spot: Spot, light: Light) -> Rgb {
  patches = spot.grain.x * 0.55 + spot.grain.y * 0.3 + spot.grain.z * 0.15
  shrubs = heath.mix(autumn_heath, saturate(light.autumn * 1.3 - spot.grain.x * 0.6 + 0.32))
  fell = scree
    .mix(lichen, smoothstep(0, 0.06, spot.fertility) * smoothstep(0.2, 0.5, patches))
    .mix(shrubs, smoothstep(0.55, 0.8, patches + spot.fertility * 0.7) * 0.85)

  green = sedge.mix(young_sedge, smoothstep(0.1, 1, patches + (0.8 - spot.fertility) * 0.6))
  standing = smoothstep(0.15, 0.85, spot.forage / max(spot.fertility, 0.01) + patches * 0.3 - 0.15)
  meadow = stubble.mix(green.mix(autumn_sedge, light.autumn * (0.25 + patches)), standing)

  // Melting snow leaves the ground wet and dark, and so does the water's edge.
  wet = max(smoothstep(0, 0.08, spot.layers) * 0.45, smoothstep(0.6, 0, spot.shore) * 0.5)
  dirty = smoothstep(0.1, 1, spot.stain * (0.5 + patches)) * 0.7
  fell
    .mix(meadow, smoothstep(0.3, 0.7, spot.fertility + (patches - 0.5) * 0.5))
    .mix(peat, max(wet, dirty))
}

fn water(spot: Spot, light: Light, sunshine: F32) -> Rgb {
  ripples = noise(spot.at * vec2(0.9, 3) + vec2(light.time * -0.7, spot.grain.x * 3))
    * noise(spot.at * vec2(1.3, 3.7) + vec2(light.time * 0.4, light.time * 0.5))
  glitter = smoothstep(0.55, 0.85, ripples) * sunshine * 0.7
  body = shallows.mix(deep_water, smoothstep(0.4, -2.6, spot.shore))
  body * light.on_slope(Vec2.zero(), sunshine) + light.sky * (ripples * 0.16) + light.sun * glitter
}

// The dimples that the sun melts into old snow.
fn sun_cups(at: Vec2) -> Vec2 {
  place = vec2(at.x, at.y * 1.5).rotate(vec2(0.62, 0.35))
  vec2(abs(noise(place) - 0.5) - 0.2, abs(noise(place + 31.4) - 0.5) - 0.2) * 0.2
}

// Each layer's dirt gathers toward its upper edge, so a sloping patch shows its layers as rings.
fn snow(spot: Spot, maps: Maps) -> Rgb {
  (layer, height) = (min(floor(spot.layers), 7), fract(min(spot.layers, 7.999)))
  dirt = dirt_in(layer, spot.at, maps)
  band = smoothstep(0.25, 0.85, height) * smoothstep(1, 0.93, height)
  streaks = 0.75 + noise(vec2(spot.layers * 11, spot.grain.x * 2)) * 0.5
  darkness = dirt * (0.22 + band * streaks * 0.85) * (0.7 + spot.grain.z * 0.6)

  clean = fresh_snow.mix(old_ice, smoothstep(2.5, 0, spot.layers) * 0.4 + band * 0.2)
  clean * rgb(1, 1, 1).mix(rgb(0.1, 0.06, 0.035), saturate(darkness * 1.15))
}

fn dirt_in(layer: F32, at: Vec2, maps: Maps) -> F32 {
  four = if layer < 4 { look_up(maps.low_dirt, at) } else { look_up(maps.high_dirt, at) }
  place = shading.modulo(layer, 4)
  if place < 2 { mix(four.r, four.g, place) } else { mix(four.b, four.a, place - 2) }
}
