// A tap on the map, and the deer that it picks.
import shading { Vec2 }
import ./camera { Camera }

const reach_meters: F32 = 3
const reach_pixels: F32 = 24

// `reach` is in meters.
pub data Tap { at: Vec2, reach: F32 }

// `x` and `y` are a pixel of the window.
pub fn Tap.new(eye: Camera, x: F64, y: F64) -> Tap {
  meters_per_pixel = eye.view().size.x / F32(eye.width)
  Tap { at: eye.place_at(x, y), reach: max(reach_meters, reach_pixels * meters_per_pixel) }
}

// `bodies` has the place where the middle of each deer is drawn.
pub fn Tap.pick(self, bodies: [Vec2]) -> Int? {
  claim if result is some(id) { 0 <= id < bodies.size and @distance_to(bodies[id]) <= @reach }

  // Any deer that's in reach is picked, or else one that's as near.
  claim every body in bodies {
    if @distance_to(body) <= @reach {
      result is some(id) and @distance_to(bodies[id]) <= @distance_to(body)
    }
  }

  var nearest: Int? = none, least = @reach
  for id, body in bodies {
    invariant if nearest is some(k) {
      0 <= k < id and identical(least, @distance_to(bodies[k])) and least <= @reach
    } else {
      identical(least, @reach)
    }

    if @distance_to(body) <= least { (nearest, least) = (id, @distance_to(body)) }
  }

  nearest
}

fn Tap.distance_to(self, body: Vec2) -> F32 { (body - @at).length() }

test "in any window and at any zoom, a tap reaches 3 m or 24 pixels, whichever is farther" (
  width: u8,
  height: u8,
  scale: u8,
  turn: u8,
) {
  var eye = Camera.new()
  eye.resize(200.0 + F64(width) * 9.0, 200.0 + F64(height) * 9.0)
  eye.magnify(F64(scale) / 40.0)
  tap = Tap.new(eye, 100.0, 120.0)
  way = shading.direction(F32(turn))
  for pixels in 1..400 {
    body = eye.place_at(100.0 + F64(way.x) * F64(pixels), 120.0 + F64(way.y) * F64(pixels))
    meters = (body - eye.place_at(100.0, 120.0)).length()
    if pixels < 24 or meters < 2.99 { expect tap.pick([body]) == 0 }
    if pixels > 24 and meters > 3.01 { expect tap.pick([body]) is none }
  }
}
