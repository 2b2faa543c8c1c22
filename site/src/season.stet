// The year and its weather, which follow from the time alone. This is the far north, so the summer
// sun circles without setting.
import math { tau }
import shading { Vec2, cos, direction, noise, sin, smoothstep, vec2 }

pub const year_seconds = 360.0
const day_seconds = 90.0

// The world opens in early summer, when the snow has begun to draw back.
pub const opening_time = 100.0

pub table Stage | title: Str {
  thaw          | "Thaw"
  early_summer  | "Early summer"
  high_summer   | "High summer"
  late_summer   | "Late summer"
  winter        | "Winter"
}

// `progress` runs from 0 to 1 through the year, and `noon` from 0 at midnight to 1 at midday.
// `celsius` is the air in the shade, away from snow. The wind is in meters a second, and the rest
// run from 0 to 1.
pub data Season {
  year: Int,
  progress: F32,
  noon: F32,
  toward_sun: Vec2,
  celsius: F32,
  overcast: F32,
  wind: Vec2,
  snowfall: F32,
  autumn: F32,
}

pub fn Season.at(time: F64) -> Season {
  progress = F32((time / year_seconds).floor_mod(1.0))
  hour_angle = F32((time / day_seconds).floor_mod(1.0) * tau)
  snowfall = smoothstep(0.87, 0.91, progress) * smoothstep(0.99, 0.96, progress)
  unsettled = unsettledness(time)
  Season {
    year: (time / year_seconds).to_int_clamped() + 1,
    progress,
    noon: 0.5 + cos(hour_angle - 1.2) * 0.5,
    toward_sun: direction(hour_angle + 2.7),
    celsius: shade_temperature(progress) - unsettled * 3,
    overcast: max(0.3 + unsettled * 0.55, snowfall * 0.8),
    wind: direction(noise(vec2(F32(time * 0.012), 3.5)) * 2.4 - 1.2)
      * (0.7 + unsettled * 2.2 + snowfall * 4),
    snowfall,
    autumn: smoothstep(0.62, 0.85, progress) + smoothstep(0.16, 0, progress),
  }
}

// Warm, still spells take turns with gray and breezy ones, about once a minute. This is 0 in the
// first kind, and up to 1 in the second.
fn unsettledness(time: F64) -> F32 {
  cycle = F32((time / 64.0).floor_mod(1.0) * tau) + noise(vec2(F32(time * 0.01), 7.5)) * 1.5
  smoothstep(-0.45, 0.45, sin(cycle - 1.4)) * (0.75 + noise(vec2(F32(time * 0.02), 21.5)) * 0.25)
}

fn shade_temperature(progress: F32) -> F32 {
  summer = 9 + sin(progress * 3.4) * 2.5
  shading.mix(-7, summer, smoothstep(-0.05, 0.1, progress) * smoothstep(0.93, 0.8, progress))
    + smoothstep(0.96, 1, progress) * 4
}

pub fn Season.stage(self) -> Stage {
  if @progress < 0.1 { return :thaw }
  if @progress < 0.36 { return :early_summer }
  if @progress < 0.64 { return :high_summer }
  if @progress < 0.87 { :late_summer } else { :winter }
}

// Whether a stage has begun since the `last` step.
pub fn Season.begins(self, stage: Stage, last: Season) -> Bool {
  @stage() == stage and last.stage() != stage
}

// Each winter blows from its own quarter, so it leaves one side of the old snow thinly covered.
pub fn Season.lee(self) -> Vec2 { direction(F32(@year) * 2.4) * vec2(7, 4) }

test "the year goes from thaw to winter, and begins again" {
  stages = [10.0, opening_time, 180.0, 280.0, 335.0, 370.0].map(time => Season.at(time).stage())
  expect stages == [:thaw, :early_summer, :high_summer, :late_summer, :winter, :thaw]
  expect Season.at(370.0).year == 2
}

test "snow falls only in frost or near it, and the temperature never jumps" {
  for second in 0..800 {
    (now, next) = (Season.at(F64(second)), Season.at(F64(second + 1)))
    expect now.snowfall < 0.2 or now.celsius < 0
    expect (next.celsius - now.celsius).abs() < 1
  }
}
