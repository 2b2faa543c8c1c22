// Tufts of sedge, cotton grass and flowers. They keep no state, since the maps say how tall each
// one stands and which way the wind bends it.
import gpu
import graphics { RenderPass, Texture }
import shading {
  Quad, Rgb, Rgba, Vec2, fract, noise, random, saturate, sin, smoothstep, srgb, vec2,
}
import ../field
import ./light { Light }
import ./limbs { Shadows }
import ./maps { Maps, look_up }

const count = 15_000
const blades = 5

const dark_leaf = srgb(0x4c7747)
const pale_leaf = srgb(0xb4c56e)
const autumn_leaf = srgb(0xd19a3c)
const birch = srgb(0x5d7343)
const autumn_birch = srgb(0xb4432a)
const cotton = srgb(0xfffcf2)
const saxifrage = srgb(0xd16fb0)
const harebell = srgb(0xb9a6e8)

// `lean` is how far the tips are bent, and `bloom` is the radius of the flowers on them, if any.
// Both are shares of the `height`. The colors are already lit.
data Tuft { at: Vec2, height: F32, lean: F32, bloom: F32, seed: F32, leaf: Rgb, petal: Rgb }

// `stature` is 0 where nothing grows, and `flowering` is the chance of flowers.
data Species { stature: F32, leaf: Rgb, petal: Rgb, petal_size: F32, flowering: F32 }

// Sedge fills good soil, with cotton grass where that's wet. Poor soil has a few thickets of birch.
fn species_at(at: Vec2, shore: F32, fertility: F32, luck: F32, seed: F32, autumn: F32) -> Species {
  flowering = smoothstep(0.5, 0.8, noise(at * 0.13 + 50)) * 0.5 + 0.01
  if luck >= fertility * 1.3 - 0.25 {
    thicket = smoothstep(0.55, 0.8, noise(at * 0.16 + 7)) * saturate(fertility * 16)
    leaf = birch.mix(autumn_birch, saturate(autumn * 1.2 + seed * 0.5 - 0.25))
    return Species {
      stature: shading.step(luck, thicket),
      leaf,
      petal: saxifrage,
      petal_size: 0.1,
      flowering,
    }
  }

  green = dark_leaf.mix(pale_leaf, noise(at * 0.2) * 0.6 + seed * 0.4)
  sedge = Species {
    stature: 1,
    leaf: green.mix(autumn_leaf, autumn * 0.85),
    petal: harebell,
    petal_size: 0.1,
    flowering,
  }

  is_boggy = shore < 1 + noise(at * 0.11 + 3).powi(3) * 16
  if is_boggy {
    Species { ..sedge, petal: cotton, petal_size: 0.13, flowering: flowering + 0.3 }
  } else {
    sedge
  }
}

// The tufts come in order from north to south, so nearer ones cover farther ones.
fn tuft(index: Int, ground: Maps, air: Texture, shadows: Shadows, light: Light) -> Tuft {
  at = vec2(random(index *% 3), F32(index) / count) * field.size
  (seed, luck) = (random(index *% 3 +% 1), random(index *% 3 +% 2))
  (land, cover) = (look_up(ground.land, at), look_up(ground.cover, at))
  (shore, fertility, layers, forage) = (land.g, land.b, cover.r, cover.g)
  species = species_at(at, shore, fertility, luck, seed, light.autumn)

  ungrazed = smoothstep(0.1, 0.9, forage / max(fertility, 0.01))
  uncovered = smoothstep(0.3, 0.03, layers) * smoothstep(0, 0.5, shore)
  in_flower = shading.step(fract(seed * 37), species.flowering) * smoothstep(0.6, 0.9, ungrazed)
  lit = light.on_slope(Vec2.zero(), light.sunshine(at) * (1 - shadows.at(at) * 0.9))
  Tuft {
    at,
    height: species.stature * (0.55 + seed * 0.5) * (0.25 + ungrazed * 0.75) * uncovered,
    lean: lean(at, look_up(air, at).rg(), light.time),
    bloom: species.petal_size * in_flower * (1 - light.autumn),
    seed,
    leaf: species.leaf * lit,
    petal: species.petal * lit,
  }
}

// Waves run through the grass, and are quicker and deeper in a gust.
fn lean(at: Vec2, wind: Vec2, time: F32) -> F32 {
  wave = sin(at.x * 0.35 + noise(at * 0.1) * 6 - time * 2.2)
  flutter = sin(at.x * 1.3 + at.y - time * 13) * smoothstep(3, 12, wind.length())
  shading.tanh(wind.x * 0.13 + wave * (0.06 + wind.length() * 0.025) + flutter * 0.25) * 0.6
}

fn Tuft.color_at(self, at: Vec2, light: Light) -> Rgba? {
  (x, up) = ((at.x - @at.x) / @height, (@at.y - at.y) / @height)
  var stalks: F32 = 9, flowers: F32 = 9
  for k in 0..blades {
    place = F32(k) - 2
    length = 0.6 + fract(@seed * 91 + place * 0.37) * 0.4
    bend = place * 0.2 + @lean
    off_stalk = (x - place * 0.05 - bend * up * (0.4 + up * 0.6)).abs() - (length - up) * 0.07
    stalks = min(stalks, max(off_stalk, up - length))
    tip = vec2(place * 0.05 + bend * length * (0.4 + length * 0.6), length)
    if k % 2 == 1 {
      flowers = min(flowers, (vec2(x, up) - tip).length() - @bloom)
    }
  }

  petals = if @bloom > 0.02 { light.coverage(flowers * @height) } else { 0 }
  opacity = max(light.coverage(stalks * @height) * smoothstep(-0.05, 0.3, up) * 0.9, petals)
  if opacity == 0 { return none }
  (@leaf * (0.55 + up * 0.8)).mix(@petal, petals).with_alpha(opacity)
}

pub fn draw(edit pass: RenderPass, ground: Maps, air: Texture, shadows: Shadows, light: Light) {
  pass.draw_quads(
    gpu.Buffer.filled_by(count, index => tuft(index, ground, air, shadows, light)),
    :alpha,
    tuft => Quad.rectangle(
      tuft.at + vec2(tuft.lean * 0.5, -0.58) * tuft.height,
      vec2(1.5 + tuft.lean.abs(), 1.26) * tuft.height,
      0,
    ),
    (pixel, tuft) => tuft.color_at(pixel.position_2d(), light),
  )
}
