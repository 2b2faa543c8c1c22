// A reindeer's figure. Its points are given as forward, sideways and up from the ground below its
// middle, in meters for a deer of size 1.
import math { pi }
import shading { Rgb, Vec2, Vec3, cos, mix, saturate, sin, srgb, vec2, vec3 }
import ../deer { Deer }
import ./limbs { Joint, Limb }

const dark_coat = srgb(0x3f2c1e)
const gray_coat = srgb(0x6e5238)
const calf_coat = srgb(0x8c5c38)
const white_coat = srgb(0xe2d8c4)
const mane = srgb(0xe9e0cc)
const hoof = srgb(0x2b221c)
const velvet = srgb(0x5e4632)
const bone = srgb(0xdcc9a2)

// `near` is 1 or -1, for whichever of its sides is toward the viewer.
type Figure { deer: Deer, at: Vec3, coat: Rgb, near: F32, time: F32 }

// `at` is where its feet are, which is below 0 in water.
fn Figure.new(deer: Deer, at: Vec3, time: F32) -> Figure {
  Figure { deer, at, coat: coat_of(deer), near: if deer.facing.x < 0 { -1 } else { 1 }, time }
}

// The middle of its body. Only the head moves with the time, so any will do.
pub fn middle(deer: Deer, at: Vec3) -> Vec3 {
  trunk = Figure.new(deer, at, 0).trunk()
  trunk.from.at.mix(trunk.to.at, 0.5)
}

// The limbs are added from far to near.
pub fn add(edit limbs: List<Limb>, deer: Deer, at: Vec3, time: F32) {
  figure = Figure.new(deer, at, time)
  is_facing_away = deer.facing.y < -0.25
  if is_facing_away { figure.add_head(edit limbs) }
  figure.add_legs(edit limbs, -figure.near)
  figure.add_legs(edit limbs, figure.near)
  figure.add_trunk(edit limbs, is_facing_away)
  if not is_facing_away { figure.add_head(edit limbs) }
}

// Nothing is left of a deer that has been dead for this long.
pub const fading_seconds = 9.0

// A dead deer lies down, drops its head and fades. `time` is that of its death, so it lies still.
pub fn add_remains(edit limbs: List<Limb>, deer: Deer, at: Vec3, time: F32, seconds_dead: F32) {
  fall = saturate(seconds_dead / 1.2)
  fallen = Deer {
    ..deer,
    lying: mix(deer.lying, 1, fall),
    head_down: mix(deer.head_down, 1, fall),
    flinch: 0,
  }

  first = limbs.size
  add(edit limbs, fallen, at, time)
  for edit limb in limbs[first..] {
    limb.opacity = shading.smoothstep(fading_seconds, 3, seconds_dead)
  }
}

// Most herds have a few white deer.
fn coat_of(deer: Deer) -> Rgb {
  if deer.quirk > 0.965 { return white_coat }
  if deer.kind == :calf {
    calf_coat
  } else {
    dark_coat.mix(gray_coat, shading.fract(deer.quirk * 7))
  }
}

// The ground is seen at a slant, so lengths from north to south look shorter. What's under water is
// pressed up to the surface, where the body hides it.
fn Figure.joint(self, point: Vec3, radius: F32, color: Rgb) -> Joint {
  turned = point.xy().rotate(@deer.facing) * vec2(1, 0.72)
  size = @deer.kind.size
  Joint {
    at: Vec3.of(@at.xy() + turned * size, max((@at.z + point.z) * size, 0)),
    radius: radius * size,
    color,
  }
}

fn Figure.vigor(self) -> F32 { saturate(@deer.speed() / 5) }

// The height of the spine, which bobs with the stride.
fn Figure.back(self) -> F32 {
  mix(1.5 + sin(@deer.stride * 2) * 0.07 * @vigor(), 0.5, shading.smoothstep(0, 1, @deer.lying))
}

// A deer trots, so each leg keeps time with the one that's diagonally opposite.
fn Figure.add_legs(self, edit limbs: List<Limb>, side: F32) {
  swing = saturate(@deer.speed() * 2) * mix(0.25, 0.68, @vigor())
  for end in [F32(-1), 1] {
    phase = @deer.stride + (if side * end > 0 { pi } else { 0 })
    (reach, lift) = (sin(phase) * swing, max(cos(phase), 0) * swing * 0.6)
    (x, y, fold) = (end * 0.68 - 0.05, side * 0.22, @deer.lying)
    hip = @joint(vec3(x, y, @back() - 0.15), 0.25, @coat * 0.85)
    knee_x = x + reach * 0.55 + end * (0.08 + lift * 0.5) + fold * 0.5
    knee = @joint(vec3(knee_x, y * (1 + fold), @back() * 0.45 + lift * 0.5), 0.1, @coat * 0.55)
    foot = @joint(vec3(x + reach, y * (1 + fold), 0.05 + lift), 0.075, hoof)
    limbs.push(Limb { from: knee, to: foot })
    limbs.push(Limb { from: hip, to: knee })
  }
}

fn Figure.trunk(self) -> Limb {
  rump = @joint(vec3(-0.72, 0, @back()), 0.47, @coat)
  shoulder = @joint(vec3(0.55, 0, @back()), 0.53, @coat.mix(mane, 0.05))
  Limb { from: rump, to: shoulder }
}

fn Figure.add_trunk(self, edit limbs: List<Limb>, is_facing_away: Bool) {
  // A frightened reindeer raises its white tail.
  tail = Limb {
    from: @joint(vec3(-1.05, 0, @back() + 0.05), 0.24, mane),
    to: @joint(vec3(-1.32, 0, @back() + 0.1 + max(@vigor(), @deer.flinch) * 0.4), 0.09, mane),
  }

  if not is_facing_away { limbs.push(tail) }
  limbs.push(@trunk())
  if is_facing_away { limbs.push(tail) }
}

// A bitten deer tosses its head from side to side.
fn Figure.add_head(self, edit limbs: List<Limb>) {
  down = @deer.head_down
  toss = sin(@time * 19 + @deer.quirk * 50) * @deer.flinch * 0.34
    + sin(@time * 0.7 + @deer.quirk * 90) * 0.12
  raised = vec3(1.3 + @vigor() * 0.15, toss, @back() + 0.62 - @vigor() * 0.2)
  skull = raised.mix(vec3(1.45, toss, 0.62 + sin(@time * 5 + @deer.quirk * 70) * 0.03), down)
  muzzle = skull + vec3(0.56, toss * 0.8, -0.14).mix(vec3(0.3, 0, -0.46), down)
  ruff = if @deer.kind == :calf { @coat.mix(mane, 0.2) } else { mane }

  @add_antler(edit limbs, skull, -@near)
  limbs.push(Limb {
    from: @joint(vec3(0.72, 0, @back() + 0.02), 0.41, @coat.mix(ruff, 0.4)),
    to: @joint(skull - vec3(0.1, 0, 0.05), 0.25, ruff),
  })

  limbs.push(Limb { from: @joint(skull, 0.24, @coat), to: @joint(muzzle, 0.14, @coat * 0.4) })
  @add_antler(edit limbs, skull, @near)
}

// An antler sweeps back, out and forward again. These are its beam and then its tines.
const antler = [
  (vec3(0, 0.08, 0), vec3(-0.42, 0.36, 0.42)),
  (vec3(-0.42, 0.36, 0.42), vec3(-0.4, 0.58, 0.95)),
  (vec3(-0.4, 0.58, 0.95), vec3(0.12, 0.5, 1.38)),
  (vec3(-0.12, 0.16, 0.13), vec3(0.4, 0.26, 0.4)),
  (vec3(-0.42, 0.48, 0.72), vec3(0.02, 0.6, 0.86)),
  (vec3(-0.3, 0.56, 1.04), vec3(-0.5, 0.6, 1.42)),
]

// Cows have antlers too, but smaller ones, and a calf has only its ears.
fn Figure.add_antler(self, edit limbs: List<Limb>, skull: Vec3, side: F32) {
  limbs.push(Limb {
    from: @joint(skull + vec3(-0.1, side * 0.16, 0.1), 0.08, @coat),
    to: @joint(skull + vec3(-0.28, side * 0.42, 0.24), 0.05, @coat * 0.7),
  })

  if @deer.kind == :calf { return }

  span: F32 = if @deer.kind == :bull { 1.05 } else { 0.5 + @deer.quirk * 0.18 }
  nod = shading.direction(@deer.head_down * -0.6)
  for (from, to) in antler {
    limbs.push(Limb {
      from: @antler_joint(skull, from, nod * span, side * span),
      to: @antler_joint(skull, to, nod * span, side * span),
    })
  }
}

fn Figure.antler_joint(self, skull: Vec3, point: Vec3, pitch: Vec2, spread: F32) -> Joint {
  tilted = point.xz().rotate(pitch)
  at = skull + vec3(tilted.x, point.y * spread, tilted.y + 0.16)
  @joint(at, 0.062 - point.z * 0.02, velvet.mix(bone, saturate(point.z * 0.6)))
}
