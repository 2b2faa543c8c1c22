// The ground and the air as small textures, which shaders can blend between.
import gpu
import graphics { Frame, Output, Texture }
import shading { Rgba, Vec2, floor, rgba, vec2 }
import ../air { Air }
import ../field
import ../ground { Ground, Square }
import ../snow

// `land` has elevation, shore and fertility. `cover` has layers of snow, forage and stain. The
// other two have the dirt in the lower and the upper four layers.
pub data Maps { land: Texture, cover: Texture, low_dirt: Texture, high_dirt: Texture }

data Texel { land: Rgba, cover: Rgba, low_dirt: u32, high_dirt: u32 }

fn texel(square: Square) -> Texel {
  Texel {
    land: rgba(square.elevation, square.shore, square.fertility, 0),
    cover: rgba(square.layers(), square.forage, square.stain, 0),
    low_dirt: pack(square.snow.dirt[..4]),
    high_dirt: pack(square.snow.dirt[4..]),
  }
}

fn pack(dirt: [u16]) -> u32 {
  var bytes: u32 = 0
  for amount in reverse dirt { bytes = bytes * 256 + u32(amount) * 255 / snow.black }
  bytes
}

pub fn Maps.new(edit frame: Frame, ground: Ground) -> Maps {
  texels = gpu.Buffer.of(ground.squares.cells.map(texel))
  Maps {
    land: render(edit frame, texels, field.width, texel => texel.land),
    cover: render(edit frame, texels, field.width, texel => texel.cover),
    low_dirt: render(edit frame, texels, field.width, texel => Rgba.from_bytes(texel.low_dirt)),
    high_dirt: render(edit frame, texels, field.width, texel => Rgba.from_bytes(texel.high_dirt)),
  }
}

fn render<T: Plain>(
  edit frame: Frame,
  texels: gpu.Buffer<T>,
  columns: Int,
  channels: pure fn(T) -> Rgba,
) -> Texture {
  frame.render_to_texture(columns, texels.size / columns, shading.transparent, (edit pass) => {
    pass.fill_with_alpha(
      :replace,
      pixel => channels(texels.items()[pixel.row() * columns + pixel.column()]),
    )
  })
}

// The channels are the wind, the breath in the air, and how far the clouds are parted.
pub fn of_air(edit frame: Frame, air: Air) -> Texture {
  texels = gpu.Buffer.of(List.filled_by(air.parcels.cells.size, index => {
    (wind, parcel) = (air.weather.cells[index].wind, air.parcels.cells[index])
    rgba(wind.x, wind.y, parcel.breath, parcel.parting)
  }))

  render(edit frame, texels, air.parcels.columns, texel => texel)
}

pub fn look_up(map: Texture, at: Vec2) -> Rgba { map.sample(at / field.size) }

// Reads a map through a cubic spline, so that no corners of squares show. The GPU's own blending
// lets four reads stand for sixteen.
pub fn look_up_smoothly(map: Texture, at: Vec2) -> Rgba {
  corner = (at - 0.5).map(floor) + 0.5
  (x, y) = (spline_reads(at.x - corner.x), spline_reads(at.y - corner.y))
  north = look_up(map, corner + vec2(x.before, y.before))
    .mix(look_up(map, corner + vec2(x.after, y.before)), x.share)
  south = look_up(map, corner + vec2(x.before, y.after))
    .mix(look_up(map, corner + vec2(x.after, y.after)), x.share)
  north.mix(south, y.share)
}

// Where to read on each side of a place, and the share that the second read gets.
data Reads { before: F32, after: F32, share: F32 }

fn spline_reads(t: F32) -> Reads {
  (first, last) = ((1 - t).powi(3) / 6, t.powi(3) / 6)
  second = (3 * t.powi(3) - 6 * t * t + 4) / 6
  share = 1 - first - second
  Reads { before: second / (first + second) - 1, after: last / share + 1, share }
}
