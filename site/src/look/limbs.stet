// Solid things are built from limbs, which are rounded cones in three dimensions. The same limb can
// be drawn as the viewer sees it, or flattened onto the ground as a shadow.
import gpu
import graphics { Frame, RenderPass, Texture }
import shading { Camera2d, Quad, Rgb, Vec2, Vec3, mix, saturate, vec2 }
import ./light { Light }

// z is the height above the ground.
pub data Joint { at: Vec3, radius: F32, color: Rgb }
pub data Limb { from: Joint, to: Joint, opacity: F32 = 1 }

// The viewer looks down from the south, so what's higher is drawn farther up the picture.
pub fn seen(at: Vec3) -> Vec2 { vec2(at.x, at.y - at.z * 0.82) }

fn cast(at: Vec3, light: Light) -> Vec2 {
  at.xy() - light.toward_sun.xy() * (at.z * 0.62 / light.toward_sun.z)
}

// Where a pixel lies on a limb. `outside` is in meters, and `offset` is from the limb's axis, in
// radii.
data Hit { along: F32, outside: F32, offset: Vec2 }

fn Limb.hit(self, at: Vec2, from: Vec2, to: Vec2, light: Light) -> Hit {
  along = saturate((at - from).dot(to - from) / max((to - from).length_squared(), 0.0001))

  // An antler's tip would flicker if it were much thinner than a pixel.
  radius = max(mix(@from.radius, @to.radius, along), light.pixel_size * 0.4)
  offset = at - from.mix(to, along)
  Hit { along, outside: offset.length() - radius, offset: offset / radius }
}

fn Limb.quad(self, from: Vec2, to: Vec2, margin: F32) -> Quad {
  Quad.stroke(from, to + vec2(0.001, 0), max(@from.radius, @to.radius) + margin)
}

pub fn draw(edit pass: RenderPass, limbs: gpu.Buffer<Limb>, light: Light) {
  pass.draw_quads(
    limbs,
    :alpha,
    limb => limb.quad(seen(limb.from.at), seen(limb.to.at), light.pixel_size * 1.5),
    (pixel, limb) => {
      hit = limb.hit(pixel.position_2d(), seen(limb.from.at), seen(limb.to.at), light)
      lit = light.on_rounded(hit.offset, light.sunshine(limb.from.at.xy()))
      color = limb.from.color.mix(limb.to.color, hit.along) * lit
      color.with_alpha(light.coverage(hit.outside) * limb.opacity)
    },
  )
}

// A picture of all the shadows that the camera sees.
pub data Shadows { picture: Texture, camera: Camera2d }

pub fn Shadows.new(
  edit frame: Frame,
  camera: Camera2d,
  limbs: gpu.Buffer<Limb>,
  light: Light,
) -> Shadows {
  picture = frame.render_to_texture(
    frame.width,
    frame.height,
    shading.transparent,
    format: :r8,
    (edit pass) => {
      pass.camera = camera
      draw_shadows(edit pass, limbs, light)
    },
  )
  Shadows { picture, camera }
}

// This is 1 in a shadow, and 0 outside one.
pub fn Shadows.at(self, at: Vec2) -> F32 {
  @picture.sample((at - @camera.top_left) / @camera.size).r
}

// Shadows that overlap are no darker than one.
fn draw_shadows(edit pass: RenderPass, limbs: gpu.Buffer<Limb>, light: Light) {
  pass.draw_quads(
    limbs,
    :max,
    limb => limb.quad(cast(limb.from.at, light), cast(limb.to.at, light), light.pixel_size + 0.12),
    (pixel, limb) => {
      hit = limb.hit(pixel.position_2d(), cast(limb.from.at, light), cast(limb.to.at, light), light)
      shading.white.opaque() * (shading.smoothstep(0.1, -0.06, hit.outside) * limb.opacity)
    },
  )
}
