// Flies are specks. Their colors say what they're doing, since they're too small to have a pose.
import gpu
import graphics { RenderPass }
import shading { Quad, Rgb, Vec2, direction, saturate, sin, smoothstep, srgb, vec2 }
import ../fly { Fly }
import ../swarm { Swarm }
import ./light { Light }

const hungry = srgb(0x17120f)
const fed = srgb(0xb3121c)
const waiting = srgb(0xffa62b)
const chilled = srgb(0x2c3f6e)

// `flight` is 1 in the air, and 0 on the ground.
pub data Speck { at: Vec2, velocity: Vec2, quirk: F32, flight: F32, color: Rgb }

// `ahead` is the seconds that have passed since the world's last step.
pub fn specks(swarm: Swarm, ahead: F32) -> gpu.Buffer<Speck> {
  var specks = List<Speck>()
  for fly in swarm.flies {
    if fly.errand == :unhatched { continue }
    flight: F32 = if fly.wings.is_aloft { 1 } else { 0 }
    specks.push(Speck {
      at: fly.at + fly.velocity * ahead,
      velocity: fly.velocity,
      quirk: fly.quirk,
      flight,
      color: color_of(fly),
    })
  }

  gpu.Buffer.of(specks)
}

fn color_of(fly: Fly) -> Rgb {
  if fly.is_chilled() { return chilled }
  match fly.errand {
    :waiting => waiting
    :sated | :laying => fed
    else => hungry
  }
}

// A fly in the air is at the height of a deer's back, and loops about too fast to be worth
// simulating.
fn Speck.seen_at(self, time: F32) -> Vec2 {
  loop_angle = time * (5 + @quirk * 6) + @quirk * 700
  buzz = direction(loop_angle) * vec2(0.4, 0.25) + vec2(0, sin(loop_angle * 0.37) * 0.35 - 1.3)
  @at + buzz * @flight
}

// Flies grow less than the ground does as the viewer zooms in, and never shrink to nothing.
fn radius(light: Light) -> F32 { 0.045 + light.pixel_size * 0.62 }

pub fn draw_perched(edit pass: RenderPass, specks: gpu.Buffer<Speck>, light: Light) {
  pass.draw_quads(
    specks,
    :alpha,
    speck => Quad.square(speck.at, radius(light) * 1.7 * (1 - speck.flight)),
    (pixel, speck) => {
      from_middle = (pixel.uv - 0.5).length()
      speck.color.mix(hungry, smoothstep(0.2, 0.4, from_middle))
        .with_alpha(smoothstep(0.46, 0.26, from_middle) * 0.85)
    },
  )
}

// Each fly trails a faint smoke, which adds up to a cloud wherever they're thick.
pub fn draw_flying(edit pass: RenderPass, specks: gpu.Buffer<Speck>, light: Light) {
  pass.draw_quads(
    specks,
    :alpha,
    speck => Quad.square(speck.at - vec2(0, 1.2) - speck.velocity * 0.1, 1.7 * speck.flight),
    (pixel, _) => hungry.with_alpha(smoothstep(0.5, 0, (pixel.uv - 0.5).length()) * 0.035),
  )
  pass.draw_quads(
    specks,
    :alpha,
    speck => {
      head = speck.seen_at(light.time)
      tail = speck.seen_at(light.time - 0.03) - speck.velocity * 0.04
      Quad.stroke(tail, head + vec2(0.001, 0), radius(light) * 1.3 * speck.flight)
    },
    (pixel, speck) => {
      from_head = (pixel.position_2d() - speck.seen_at(light.time)).length()
      blur = pixel.uv.x * smoothstep(0.5, 0.1, (pixel.uv.y - 0.5).abs()) * 0.45
      speck.color.with_alpha(max(light.coverage(from_head - radius(light)), blur))
    },
  )
}
