// What's between the viewer and the ground: clouds, sunbeams, breath, and all that blows about.
import gpu
import graphics { Frame, RenderPass, Texture }
import math
import shading {
  Quad, Rgba, Vec2, floor, fract, gray, noise, random, rgb, rgba, saturate, sin, smoothstep, vec2,
}
import ../air { Clouds }
import ../field
import ./light { Light }
import ./maps { look_up }

const pixels_per_meter = 3

// The channels are the sunshine on the ground, the mist above it, and the glow of a sunbeam.
pub fn map_clouds(edit frame: Frame, clouds: Clouds, air_map: Texture, time: F32) -> Texture {
  (width, height) = (field.width * pixels_per_meter, field.height * pixels_per_meter)
  frame.render_to_texture(width, height, shading.transparent, (edit pass) => pass.fill(pixel => {
    at = pixel.uv * field.size
    billow = billows(at - clouds.travel, time)
    parting = look_up(air_map, at + vec2(billow, billow) * 5).a
    shadow = air.shade(clouds.thickness(at, parting) + billow * 0.07)

    // A cloud is high up, so it's seen to the north of its shadow. Only wisps are drawn, since a
    // whole cloud would hide the animals.
    mist = smoothstep(0.02, 0.25, clouds.thickness(at + vec2(0, 9), parting))
      * smoothstep(0, 0.36, billow)
    rays = noise(vec2(at.x * 0.45 + at.y * 0.22, time * 0.5))
    rgb(1 - shadow * 0.85 + parting * 0.55, mist, parting * parting * (0.4 + rays * 0.6))
  }))
}

// This runs from -0.5 to 0.5.
fn billows(at: Vec2, time: F32) -> F32 {
  noise(at * vec2(0.05, 0.13) + time * 0.03) * 0.55
    + noise(at.rotate(vec2(0.25, 0.17)) - time * 0.05) * 0.3
    + noise(at.rotate(vec2(0.4, -0.5))) * 0.15
    - 0.5
}

// A premultiplied color, to lay over everything else.
pub fn haze(at: Vec2, light: Light, air_map: Texture) -> Rgba {
  clouds = look_up(light.clouds, at)
  breath = smoothstep(0.3, 9, look_up(air_map, at + vec2(0, 1.5)).b)
  opacity = saturate(clouds.g * 0.24 + breath * 0.1)
  color = (light.sky * 1.5 + light.sun * 0.25) * opacity + rgb(0.26, 0.16, 0.03) * clouds.b
  color.with_alpha(opacity)
}

// Motes keep no state. Each appears somewhere, rides the wind there for a moment, and fades.
data Mote { at: Vec2, wind: Vec2, age: F32 }

const mote_count = 2600

fn mote(seed: Int, time: F32, air_map: Texture) -> Mote {
  lives = time * 0.9 + random(seed)
  birth = seed *% 7919 +% floor(lives).to_int_clamped() *% 2
  home = vec2(random(birth), random(birth +% 1)) * field.size
  halfway = home + look_up(air_map, home).rg() * (fract(lives) * 0.4)
  wind = look_up(air_map, halfway).rg()
  Mote { at: home + wind * (fract(lives) * 0.8), wind, age: fract(lives) }
}

fn seeds() -> gpu.Buffer<Int> { gpu.Buffer.filled_by(mote_count, seed => seed) }

// Streaks show where the wind is strong.
pub fn draw_wind(edit pass: RenderPass, light: Light, air_map: Texture) {
  pass.draw_quads(
    seeds(),
    :alpha,
    seed => {
      streak = mote(seed, light.time, air_map)
      Quad.stroke(streak.at - streak.wind * 0.33, streak.at, 0.06 + light.pixel_size * 0.6)
    },
    (pixel, seed) => {
      streak = mote(seed, light.time, air_map)
      shape = sin(pixel.uv.x * pixel.uv.x * math.pi) * sin(pixel.uv.y * math.pi)
      strength = smoothstep(3, 11, streak.wind.length()) * sin(streak.age * math.pi)
      gray(1).with_alpha(saturate(shape * strength * 0.75))
    },
  )
}

pub fn draw_snowfall(edit pass: RenderPass, light: Light, air_map: Texture, snowfall: F32) {
  pass.draw_quads(
    seeds(),
    :alpha,
    seed => {
      flake = mote(seed, light.time * 0.5, air_map)
      fall = vec2(sin(flake.age * 6 + F32(seed)) * 0.6, flake.age * 9 - 6)
      Quad.square(flake.at + fall, (0.16 + random(seed).powi(4) * 0.35) * sin(flake.age * math.pi))
    },
    (pixel, seed) => {
      is_falling = shading.step(F32(seed) / mote_count, snowfall)
      gray(1.3).with_alpha(smoothstep(0.5, 0.2, (pixel.uv - 0.5).length()) * is_falling)
    },
  )
}
