// One fly: how it hunts, waits and rests. Its energy is in the ledger.
import random { Rng }
import shading { Vec2, direction, noise, saturate }
import ./air { Air }
import ./field
import ./wings { Limit, Warmth, Wings }

// A fly that's `waiting` has perched where the cold begins. One that's `sated` has just bitten, and
// one that's `laying` is on its way to the water.
pub type Errand = unhatched | hunting | waiting | sated | laying

// `aim` is the velocity that it wants, through the air. `patience` is the seconds that are left of
// a wait or a meal. `quirk` runs from 0 to 1, and is fixed.
pub type Fly {
  pub readonly wings: Wings,
  pub readonly quirk: F32,
  pub errand: Errand = :unhatched,
  pub at: Vec2 = Vec2.zero(),
  pub velocity: Vec2 = Vec2.zero(),
  pub aim: Vec2 = Vec2.zero(),
  pub patience: F32 = 0,
}
  // A fly takes off or lands only as it feels the air.
  claim every method except [feel_air] { @wings == old @wings }

const speed: F32 = 7

pub fn Fly.new(limit: Limit, quirk: F32) -> Fly {
  claim result.wings.limit == limit and not result.wings.is_aloft and result.errand == :unhatched

  Fly { wings: Wings.new(limit), quirk }
}

// Whether it's on the ground although it wants to fly.
pub fn Fly.is_chilled(self) -> Bool {
  @errand is :hunting | :sated | :laying and not @wings.is_aloft
}

pub fn Fly.feel_air(edit self, air: Air) {
  spec warmth = air.warmth_at(old @at)
  claim wings.keeps_limit(old @wings, @wings, warmth)
  claim if warmth < @wings.limit - wings.muscle_heat { not @wings.is_aloft }
  claim identical(self, Fly { ..old self, wings: @wings })

  @wings.update(air.warmth_at(@at), @errand is :hunting | :sated | :laying)
}

pub fn Fly.can_bear(self, warmth: Warmth) -> Bool { warmth >= @wings.limit }

// Some noses are a thousand times keener than others.
fn Fly.can_smell(self, breath: F32) -> Bool { breath > 0.00002 + @quirk.powi(4) * 0.02 }

pub fn Fly.head_for(edit self, goal: Vec2, time: F32) {
  @steer((goal - @at).normalize_or_zero(), time)
}

// A fly that smells breath flies toward where it's thicker, and into the wind. One that smells
// nothing roams the valley.
pub fn Fly.follow_breath(edit self, air: Air, time: F32) {
  scent = air.parcels.at(@at).breath
  lure = if @can_smell(scent) {
    air.parcels.slope(@at, 2, parcel => parcel.breath).normalize_or_zero()
      - air.weather.at(@at).wind.normalize_or_zero() * (0.4 * saturate(1 - scent))
  } else {
    (field.size / 2 - @at) / field.size * 2
  }

  @steer(lure, time)
}

// Flies that are close together feel much the same eddy, so the swarm moves in ribbons. Each also
// weaves in its own way, which keeps them from all ending up on one spot.
fn Fly.steer(edit self, lure: Vec2, time: F32) {
  eddy = direction(noise(@at * 0.06 + shading.vec2(time * 0.11, @quirk * 0.5)) * 12 + time * 0.4)
  weave = direction(noise(shading.vec2(time * 0.5, @quirk * 3000)) * 16)
  @aim = (lure + eddy * 0.5 + weave * 0.95).normalize_or_zero() * speed
}

// A fly turns aside from the cold of snow. If it can smell deer there, it may perch to wait for
// them.
pub fn Fly.skirt_cold(edit self, air: Air, edit rng: Rng) {
  ahead = @at + @aim * 0.4 + @velocity * 0.2
  if air.parcels.at(ahead).chill < 0.15 or @can_bear(air.warmth_at(ahead)) { return }

  colder = air.parcels.slope(ahead, 2, parcel => parcel.chill).normalize() else @aim / speed
  along = colder.perpendicular() * (if @quirk < 0.5 { 1 } else { -1 })
  @aim = (along - colder * 0.8) * (speed * 0.7)
  if @errand == :hunting and @can_smell(air.parcels.at(@at).breath) and rng.chance(0.25) {
    (@errand, @patience) = (:waiting, 2 + F32(rng.float()) * 7)
  }
}

// A gale carries a fly off, but it can hold its own in light air.
pub fn Fly.drift(edit self, air: Air, seconds: F32) {
  claim if not @wings.is_aloft { identical(@at, old @at) }

  if not @wings.is_aloft {
    @velocity = Vec2.zero()
    return
  }

  wind = air.weather.at(@at).wind
  @velocity = @velocity.mix(@aim + wind * saturate(0.3 + wind.length() * 0.13), 5 * seconds)
  @at = field.inside(@at + @velocity * seconds, 0.5)
}
