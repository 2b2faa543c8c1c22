// What lies on the land and grows from it.
import shading { Vec2, noise, saturate, smoothstep }
import ./field { Field }
import ./land
import ./snow { Column, Depth }

// `forage` is the food that's standing, which grows up to `fertility`. `stain` is dirt that has
// washed out of the snow. Those three run from 0 to 1.
pub data Square {
  elevation: F32,
  shore: F32,
  fertility: F32,
  snow: Column,
  forage: F32,
  stain: F32 = 0,
}

pub type Ground { pub readonly squares: Field<Square> }

// These many layers have already melted when the world opens.
const spring_melt: F32 = 1.1

pub fn Ground.new() -> Ground {
  squares = Field.filled_by(1, at => {
    fertility = land.fertility(at)
    Square {
      elevation: land.elevation(at),
      shore: land.shore(at),
      fertility,
      snow: old_snow(at, land.drift(at, Vec2.zero()) - spring_melt),
      forage: fertility,
    }
  })

  Ground { squares }
}

// Snow from before the world opens, with the marks of the herds of those summers.
fn old_snow(at: Vec2, layers: F32) -> Column {
  var column = Column.bare()
  for layer in 0..snow.layer_count {
    if layers <= F32(layer) { break }
    column.cover(depth_of(min(layers - F32(layer), 1)))
    visits = smoothstep(0.15, 0.85, noise(at * 0.07 + F32(layer) * 17.3))
    column.soil(u16((visits * (900 - F32(layer) * 125)).to_int_clamped(0, snow.black)))
  }

  column
}

fn depth_of(layers: F32) -> Depth { (layers * snow.layer_depth).to_int_clamped(0, snow.deepest) }

pub fn Square.layers(self) -> F32 { F32(@snow.depth) / snow.layer_depth }

// How much of the square is white, from 0 to 1.
pub fn Square.whiteness(self) -> F32 { saturate(@layers() * 4) }
