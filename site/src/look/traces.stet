// What visitors leave in the snow: hoofprints, dead bulls' antlers, and relics from long ago.
import gpu
import graphics { RenderPass }
import shading { Quad, Rgb, Vec2, Vec3, direction, random, rgb, smoothstep, srgb, vec2 }
import ../ground { Ground }
import ../land
import ../snow { Column }
import ../tracks { Print }
import ./limbs { Joint, Limb }
import ./maps { Maps, look_up }

const hollow_blue = rgb(0.5, 0.58, 0.74)
const old_bone = srgb(0xd8bf8c)
const wood = srgb(0x8a5630)
const iron = srgb(0x353a42)
const feather = srgb(0xb5482f)

pub fn draw_prints(edit pass: RenderPass, prints: gpu.Buffer<Print>, ground: Maps) {
  pass.draw_quads(
    prints,
    :multiply,
    print => Quad.rectangle(print.at, vec2(0.5, 0.38) * print.size, 0),
    (pixel, print) => {
      layers = look_up(ground.cover, print.at).r
      is_open = smoothstep(0.1, 0.25, layers) * smoothstep(0.7, 0.3, layers - print.layers)
      depth = smoothstep(0.5, 0.15, (pixel.uv - 0.5).length()) * print.freshness * is_open
      shading.white.mix(hollow_blue, depth).opaque()
    },
  )
}

// Each stroke runs from one point to another, with a radius and a color.
data Stroke { from: Vec2, to: Vec2, radius: F32, color: Rgb }

const shed_antler = [
  Stroke { from: vec2(-1.2, 0), to: vec2(-0.4, 0.45), radius: 0.12, color: old_bone },
  Stroke { from: vec2(-0.4, 0.45), to: vec2(0.6, 0.4), radius: 0.1, color: old_bone },
  Stroke { from: vec2(0.6, 0.4), to: vec2(1.3, -0.2), radius: 0.08, color: old_bone },
  Stroke { from: vec2(-0.9, 0.15), to: vec2(-0.6, -0.6), radius: 0.07, color: old_bone },
  Stroke { from: vec2(0, 0.4), to: vec2(0.2, -0.3), radius: 0.07, color: old_bone },
  Stroke { from: vec2(0.7, 0.3), to: vec2(1.4, 0.6), radius: 0.07, color: old_bone },
]

const arrow = [
  Stroke { from: vec2(-1.3, 0), to: vec2(1.1, 0), radius: 0.05, color: wood },
  Stroke { from: vec2(1, 0), to: vec2(1.4, 0), radius: 0.1, color: iron },
  Stroke { from: vec2(-0.9, 0), to: vec2(-1.35, 0.17), radius: 0.07, color: feather },
  Stroke { from: vec2(-0.9, 0), to: vec2(-1.35, -0.17), radius: 0.07, color: feather },
]

// A hollow has a relic in each of its lower layers, and in the big ones, one is a hunter's arrow.
// The antlers of the herd's own bulls come after those.
pub fn add_relics(edit limbs: List<Limb>, ground: Ground) {
  for index, hollow in land.hollows {
    for layer in 0..(hollow.layers * 0.6).to_int_clamped() {
      seed = index * 20 + layer
      at = hollow.oval.center
        + direction(random(seed) * 6.3) * hollow.oval.reach * (0.42 - F32(layer) * 0.08)
      showing = share_showing(ground.squares.at(at).snow, layer)
      if showing == 0 { continue }
      strokes = if layer == 1 and hollow.layers > 5 { arrow[..] } else { shed_antler[..] }
      for stroke in strokes { limbs.push(stroke.limb(at, direction(F32(seed)), showing)) }
    }
  }

  for antler in ground.antlers {
    showing = share_uncovered(ground.squares.cells[antler.square].snow.depth - antler.lowest)
    if showing == 0 { continue }
    for stroke in shed_antler { limbs.push(stroke.limb(antler.at, antler.turn, showing)) }
  }
}

// This much new snow hides a relic wholly.
const hiding_depth = snow.layer_depth / 5

// A relic comes to light when the snow has melted down to its layer. From then on it sinks with the
// surface, and new snow covers it there.
fn share_showing(column: Column, layer: Int) -> F32 {
  claim if (column.depth - column.lowest) * 5 >= snow.layer_depth { result == 0 }

  uncovered = share_uncovered(column.depth - column.lowest)
  if uncovered == 0 { return 0 }
  smoothstep(0.9, 0.5, F32(column.lowest) / snow.layer_depth - F32(layer)) * uncovered
}

fn share_uncovered(new_snow: Int) -> F32 {
  claim if new_snow * 5 >= snow.layer_depth { result == 0 }

  if new_snow >= hiding_depth { 0 } else { smoothstep(hiding_depth, 0, F32(new_snow)) }
}

fn Stroke.limb(self, at: Vec2, turn: Vec2, showing: F32) -> Limb {
  (from, to) = (at + @from.rotate(turn) * showing, at + @to.rotate(turn) * showing)
  Limb {
    from: Joint { at: Vec3.of(from, 0.15), radius: @radius * showing, color: @color },
    to: Joint { at: Vec3.of(to, 0.2), radius: @radius * showing * 0.8, color: @color },
  }
}
