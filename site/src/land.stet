// The shape of the land, which never changes: a green valley with a stream and two tarns, between
// stony fells whose hollows trap the snow.
import shading { Vec2, direction, noise, saturate, sin, smoothstep, vec2 }

// An oval, whose `reach` is half of its size along and across the angle `turn`.
pub data Oval { center: Vec2, reach: Vec2, turn: F32 = 0 }

// `layers` is how deep the snow drifts in its middle.
pub data Hollow { oval: Oval, layers: F32 }

pub const hollows = [
  Hollow { oval: Oval { center: vec2(44, 25), reach: vec2(25, 14), turn: -0.2 }, layers: 8 },
  Hollow { oval: Oval { center: vec2(125, 76), reach: vec2(24, 14), turn: -0.3 }, layers: 7.6 },
  Hollow { oval: Oval { center: vec2(104, 17), reach: vec2(17, 9), turn: 0.2 }, layers: 5.8 },
  Hollow { oval: Oval { center: vec2(24, 86), reach: vec2(15, 8), turn: 0.25 }, layers: 5 },
  Hollow { oval: Oval { center: vec2(76, 83), reach: vec2(9, 5.5), turn: -0.1 }, layers: 3.4 },
  Hollow { oval: Oval { center: vec2(143, 22), reach: vec2(9, 5), turn: -0.5 }, layers: 3 },
  Hollow { oval: Oval { center: vec2(7, 40), reach: vec2(8, 5), turn: 0.4 }, layers: 2.6 },
]

pub const tarns = [
  Oval { center: vec2(42, 63), reach: vec2(9, 4.6), turn: 0.1 },
  Oval { center: vec2(119, 42), reach: vec2(10.5, 5), turn: -0.15 },
]

// This is 0 at the center, and 1 on the rim.
fn Oval.distance(self, at: Vec2) -> F32 {
  ((at - @center).rotate(direction(-@turn)) / @reach).length()
}

// Moves a place by a few meters, so that ovals come out with bays and headlands.
fn roughen(at: Vec2, by: F32) -> Vec2 {
  broad = vec2(noise(at * 0.075), noise(at * 0.075 + 40))
  fine = vec2(noise(at * 0.21 + 9), noise(at * 0.21 + 70))
  at + (broad - 0.5) * by + (fine - 0.5) * (by * 0.3)
}

fn valley_floor(x: F32) -> F32 { 53 + sin(x * 0.038 + 0.15) * 10 }

// Meters to the nearest water, which are negative within it.
pub fn shore(at: Vec2) -> F32 {
  place = roughen(at, 5)
  stream = valley_floor(place.x) + sin(place.x * 0.19) * 2.6
  var nearest = (place.y - stream).abs() * 0.85 - 0.75
  for tarn in tarns {
    nearest = min(nearest, (tarn.distance(place) - 1) * tarn.reach.y)
  }

  nearest
}

// How many layers of snow a winter leaves, if its winds push the drifts along by `lee`.
pub fn drift(at: Vec2, lee: Vec2) -> F32 {
  place = roughen(at - lee, 12)
  var layers: F32 = 0
  for hollow in hollows {
    layers = max(layers, hollow.layers * (1 - hollow.oval.distance(place).pow(1.7)))
  }

  layers
}

pub fn elevation(at: Vec2) -> F32 {
  fell = smoothstep(3, 46, (at.y - valley_floor(at.x)).abs())
  knolls = noise(at * vec2(0.055, 0.08) + 3) * 7 + noise(at * vec2(0.15, 0.21)) * 1.8
  fell * 7 + knolls * (0.2 + fell) * smoothstep(0, 9, shore(at))
}

// How well plants grow, from 0 to 1. Little has time to where the snow lies late.
pub fn fertility(at: Vec2) -> F32 {
  moisture = smoothstep(27, 5, shore(at) + (noise(at * 0.07 + 20) - 0.5) * 22)
  soil = saturate(moisture + smoothstep(0.62, 0.9, noise(at * 0.06 + 55)) * 0.55)
  (0.06 + soil * 0.94) * smoothstep(-0.2, 0.8, shore(at)) * smoothstep(2, 0, drift(at, Vec2.zero()))
}

test "the valley is rich, and the hollows and the water are barren" {
  expect fertility(vec2(76, 48)) > 0.8
  expect hollows.all(hollow => fertility(hollow.oval.center) < 0.05)
  expect tarns.all(tarn => shore(tarn.center) < -2 and fertility(tarn.center) == 0)
}
