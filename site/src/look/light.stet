// The light that everything is seen by, which makes the parts look like one place.
import graphics { Texture }
import shading { Rgb, Vec2, Vec3, mix, rgb, smoothstep }
import ../season { Season }
import ./maps { look_up }

// `time` is for ripples and the like. `pixel_size` is in meters. `clouds` is a map from sky.stet.
pub data Light {
  sun: Rgb,
  sky: Rgb,
  toward_sun: Vec3,
  autumn: F32,
  time: F32,
  pixel_size: F32,
  clouds: Texture,
}

pub fn Light.new(season: Season, time: F32, pixel_size: F32, clouds: Texture) -> Light {
  day = smoothstep(0, 0.6, season.noon)
  Light {
    sun: rgb(0.98, 0.52, 0.2).mix(rgb(0.72, 0.58, 0.39), day),
    sky: rgb(0.24, 0.37, 0.56).mix(rgb(0.33, 0.45, 0.61), day),
    toward_sun: Vec3.of(season.toward_sun, mix(0.42, 1, season.noon)).normalize_or_zero(),
    autumn: season.autumn,
    time,
    pixel_size,
    clouds,
  }
}

// How much of the sun reaches a place through the clouds.
pub fn Light.sunshine(self, at: Vec2) -> F32 { look_up(@clouds, at).r }

// The light on ground with this slope, where `sunshine` of the sun gets through.
pub fn Light.on_slope(self, slope: Vec2, sunshine: F32) -> Rgb {
  facing = Vec3.of(slope * -1, 1).normalize_or_zero().dot(@toward_sun)
  @sky + @sun * (sunshine * max(facing, 0) / mix(@toward_sun.z, 1, 0.12))
}

// The light on a rounded thing, at an offset from its middle that's 1 at its outline.
pub fn Light.on_rounded(self, offset: Vec2, sunshine: F32) -> Rgb {
  bulge = max(1 - offset.length_squared(), 0).sqrt()
  normal = shading.vec3(offset.x, offset.y * 0.57 + bulge * 0.82, bulge * 0.57 - offset.y * 0.82)
  @sky * (0.85 + normal.z * 0.35)
    + @sun * (sunshine * (0.25 + max(normal.dot(@toward_sun) + 0.3, 0) * 0.85))
}

// How much of a pixel a shape covers, if the pixel is this many meters outside its edge.
pub fn Light.coverage(self, outside: F32) -> F32 {
  smoothstep(@pixel_size * 0.7, @pixel_size * -0.7, outside)
}

// Lets bright colors fade gently to white, so that snow keeps its shape in full sun.
pub fn develop(color: Rgb) -> Rgb {
  color.map(amount => amount * 1.06 / (1 + max(amount, 0).powi(4)).sqrt().sqrt())
}
