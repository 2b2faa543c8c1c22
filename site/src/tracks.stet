// The hoofprints that deer leave in the snow.
import shading { Vec2 }
import ./deer { Deer }
import ./ground { Ground }

// `layers` is how deep the snow under it is, so that a fresh fall can fill the print in.
// `freshness` runs down from 1 to 0.
pub data Print { at: Vec2, size: F32, layers: F32, freshness: F32 = 1 }

// `last` is where each deer last left a print.
pub type Tracks { pub readonly prints: List<Print> = [], last: Map<Int, Vec2> = Map() }

const most_prints = 5_000
const lifetime: F32 = 35
const spacing: F32 = 0.8

pub fn Tracks.new() -> Tracks { Tracks {} }

pub fn Tracks.step(edit self, herd: [Deer], ground: Ground, seconds: F32) {
  for edit print in @prints {
    print.freshness -= seconds / lifetime

    // It sinks as the snow melts. It goes by the deepest square near it, or a slope would hide it.
    deepest =
      ground.squares.sample(print.at, (a, b, _) => if a.layers() > b.layers() { a } else { b })
    print.layers = min(print.layers, deepest.layers())
  }

  @prints.retain(print => print.freshness > 0)

  for id, deer in herd {
    if not deer.is_alive() { continue }
    layers = ground.squares.at(deer.at).layers()
    if layers == 0 or (deer.at - (@last.get(id) else Vec2.zero())).length() < spacing { continue }
    @last[id] = deer.at
    side = deer.facing.perpendicular() * (deer.kind.size * 0.18)
    for at in [deer.at + side, deer.at - side - deer.facing * (spacing / 2)] {
      @prints.push(Print { at, size: deer.kind.size, layers })
    }
  }

  if @prints.size > most_prints { @prints.remove_range(0, @prints.size - most_prints) }
}

test "a deer leaves prints on snow and none on grass, and they fade" {
  var tracks = Tracks.new()
  ground = Ground.new()
  herd = [Deer.new(:cow, 0, shading.vec2(45, 25)), Deer.new(:cow, 0, shading.vec2(90, 58))]
  for _ in 0..5 { tracks.step(herd, ground, 1) }
  expect tracks.prints.size == 2
    and tracks.prints.all(print => (print.at - herd[0].at).length() < 1)

  tracks.step(herd, ground, lifetime)
  expect tracks.prints.is_empty()
}
