// The air over the valley: its wind, its clouds, its warmth and what it carries.
import shading { Vec2, mix, noise, saturate, smoothstep, vec2 }
import ./field { Field }
import ./ground { Ground }
import ./season { Season }
import ./wings { Warmth }

// What the wind carries. `gust` is the viewer's breeze. `chill` is cold from snow, and `parting` is
// how far the viewer has opened the clouds, and both of those run from 0 to 1.
pub data Parcel { gust: Vec2, breath: F32, chill: F32, parting: F32 }
pub Parcel is vector

// What an animal feels at one place. `sunshine` is 1 under a clear sky, and more in a `sunbeam`.
pub data Weather { wind: Vec2, sunshine: F32, sunbeam: F32, warmth: Warmth }

// Clouds are a fixed pattern, which has been blown along by `travel`.
pub data Clouds { travel: Vec2, overcast: F32 }

pub type Air {
  pub readonly parcels: Field<Parcel>,
  pub readonly weather: Field<Weather>,
  pub readonly clouds: Clouds,
}

const spacing = 2
const celsius_over_snow: F32 = 2
const gust_speed: F32 = 17

pub fn Air.new(ground: Ground, season: Season) -> Air {
  clouds = Clouds { travel: vec2(30, 10), overcast: season.overcast }
  parcels = Field.filled_by(spacing, at => {
    Parcel { gust: Vec2.zero(), breath: 0, chill: ground.squares.at(at).whiteness(), parting: 0 }
  })

  Air { weather: forecast(parcels, clouds, season), parcels, clouds }
}

pub fn Air.warmth_at(self, at: Vec2) -> Warmth { @weather.at(at).warmth }

pub fn Air.blow(edit self, at: Vec2, radius: F32, heading: Vec2, amount: F32) {
  @parcels.brush(at, radius, (edit parcel, strength) => {
    parcel.gust = parcel.gust.mix(heading * gust_speed, saturate(strength * amount))
  })
}

pub fn Air.part_clouds(edit self, at: Vec2, radius: F32, amount: F32) {
  @parcels.brush(at, radius, (edit parcel, strength) => {
    parcel.parting = saturate(parcel.parting + (1.1 - parcel.parting) * strength * amount)
  })
}

pub fn Air.breathe(edit self, at: Vec2, amount: F32) { @parcels.at(at).breath += amount }

// This is quick, so it can be called more often than `step`, and the shadows then glide.
pub fn Air.move_clouds(edit self, season: Season, seconds: F32) {
  @clouds = Clouds {
    travel: @clouds.travel + season.wind * (1.3 * seconds),
    overcast: season.overcast,
  }
}

pub fn Air.step(edit self, ground: Ground, season: Season, seconds: F32) {
  @parcels = Field.filled_by(spacing, at => {
    var parcel = @arriving_at(at, season, seconds)
    parcel.chill = max(parcel.chill, ground.squares.at(at).whiteness())
    parcel
  })

  @weather = forecast(@parcels, @clouds, season)
}

// The air that the wind brings to a place, a little faded. Breath also spreads by itself, and an
// opening in the clouds is too high up for a breeze to move.
fn Air.arriving_at(self, at: Vec2, season: Season, seconds: F32) -> Parcel {
  here = @parcels.at(at)
  upwind = at - (season.wind + here.gust * 0.7) * seconds
  blown = @parcels.sample(upwind, (a, b, t) => a + (b - a) * t)
  Parcel {
    gust: blown.gust * (1 - 0.3 * seconds),
    breath: (blown.breath + (@breath_around(at) - here.breath) * 4 * seconds).clamp(0, 99)
      * (1 - 0.16 * seconds),
    chill: blown.chill * (1 - 1.1 * seconds),
    parting: max(here.parting - 0.07 * seconds, 0),
  }
}

fn Air.breath_around(self, at: Vec2) -> F32 {
  (east, south) = (vec2(spacing, 0), vec2(0, spacing))
  (
    @parcels.at(at + east).breath + @parcels.at(at - east).breath + @parcels.at(at + south).breath
      + @parcels.at(at - south).breath
  ) / 4
}

fn forecast(parcels: Field<Parcel>, clouds: Clouds, season: Season) -> Field<Weather> {
  Field.filled_by(spacing, at => {
    parcel = parcels.at(at)
    wind = season.wind + parcel.gust
    sunshine = 1 - shade(clouds.thickness(at, parcel.parting)) + parcel.parting * 0.8
    in_the_open = season.celsius + sunshine * mix(5, 8, season.noon) - wind_chill(wind)
    celsius = mix(in_the_open, min(in_the_open, celsius_over_snow), parcel.chill)
    Weather {
      wind,
      sunshine,
      sunbeam: parcel.parting,
      warmth: (celsius * 10).to_int_clamped(-1000, 1000),
    }
  })
}

// This levels off, so that on a warm day a gale carries flies away instead of pinning them down.
fn wind_chill(wind: Vec2) -> F32 { min(wind.length(), 7) * 0.6 }

// There's cloud overhead where this is over 0. The shaders call it too, so the shadows that the
// viewer sees are the ones that the flies feel.
pub fn Clouds.thickness(self, at: Vec2, parting: F32) -> F32 {
  place = (at - @travel) * vec2(0.021, 0.03)
  noise(place) * 0.68
    + noise(place.rotate(vec2(2.2, 1.3))) * 0.32
    + @overcast * 0.8
    - 0.9
    - parting * 0.7
}

// How much of the sun a cloud keeps off, from 0 to 1.
pub fn shade(thickness: F32) -> F32 { smoothstep(-0.02, 0.1, thickness) }
