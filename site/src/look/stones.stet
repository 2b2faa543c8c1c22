// Boulders that the glaciers left on the fells. Snow buries them, and gives them back as it melts.
import gpu
import graphics { RenderPass }
import shading { Quad, Rgba, Vec2, direction, noise, random, saturate, smoothstep, srgb, vec2 }
import ../field
import ./light { Light }
import ./maps { Maps, look_up }

const count = 2_600
const facets = 6

const granite = srgb(0x74787f)
const pale_granite = srgb(0xa3a199)
const rust_lichen = srgb(0xb9904f)
const shadow = srgb(0x1c2438)

data Stone { at: Vec2, radius: F32, seed: F32, sunshine: F32 }

// Stones lie in fields on poor ground and along the stream, and most are small.
fn stone(index: Int, ground: Maps, light: Light) -> Stone {
  at = vec2(random(index *% 3 +% 50_000), F32(index) / count) * field.size
  (seed, luck) = (random(index *% 3 +% 50_001), random(index *% 3 +% 50_002))
  (land, layers) = (look_up(ground.land, at), look_up(ground.cover, at).r)
  is_clear_of_tarns = land.g > -0.8
  stoniness = smoothstep(0.4, 0.8, noise(at * 0.08 + 31)) * smoothstep(0.5, 0.1, land.b)
    + smoothstep(0.1, 0, land.b) * 0.3
    + 0.01
  radius = if is_clear_of_tarns and luck < stoniness {
    0.28 + seed.powi(6) * 1.25 + seed * 0.2
  } else {
    0
  }

  Stone {
    at,
    radius: radius * saturate(1.15 - layers / max(radius, 0.01)),
    seed,
    sunshine: light.sunshine(at),
  }
}

// The stone is the meeting of several slanted faces. Returns how far out a point is, which is 1 on
// the outline, and the way that its face slopes.
fn Stone.face_at(self, at: Vec2) -> (F32, Vec2) {
  point = (at - @at) / @radius * vec2(1, 1.25) + vec2(0, 0.3)
  var farthest: F32 = 0.42, slope = vec2(0.1, 0.05)
  for k in 0..facets {
    outward = direction(F32(k) * 1.047 + @seed * 40 + shading.sin(@seed * 300 + F32(k) * 2) * 0.3)
    out = point.dot(outward) * (1.15 + shading.sin(@seed * 900 + F32(k) * 5) * 0.2)
      + outward.y * -0.12
    if out > farthest { (farthest, slope) = (out, outward * -0.9) }
  }

  (farthest, slope)
}

fn Stone.color_at(self, at: Vec2, light: Light) -> Rgba {
  (out, slope) = @face_at(at)
  crust = smoothstep(0.68, 0.78, noise(at * 3.1 + @seed * 90)) * 0.55
  rock = granite.mix(pale_granite, shading.fract(@seed * 53)).mix(rust_lichen, crust)
  coverage = light.coverage((out - 1) * @radius)

  (shadow_out, _) = @face_at(
    at + light.toward_sun.xy() * (@radius * 0.4 / light.toward_sun.z) - vec2(0, @radius * 0.15)
  )
  darkness = smoothstep(1.12, 0.9, shadow_out) * (0.15 + saturate(@sunshine) * 0.45)
  opacity = coverage + darkness * (1 - coverage)
  shadow.mix(rock * light.on_slope(slope, @sunshine) * 0.9, coverage / max(opacity, 0.001))
    .with_alpha(opacity)
}

pub fn draw(edit pass: RenderPass, ground: Maps, light: Light) {
  pass.draw_quads(
    gpu.Buffer.filled_by(count, index => stone(index, ground, light)),
    :alpha,
    stone => Quad.square(stone.at, stone.radius * 2.3),
    (pixel, stone) => stone.color_at(pixel.position_2d(), light),
  )
}
