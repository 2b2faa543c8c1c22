// A value for each square of the map. Places are in meters, with x to the east and y to the south.
import shading { Vec2, direction, fract, smoothstep, vec2 }

pub const width = 160
pub const height = 100
pub const size = vec2(width, height)

// The nearest place that's at least `margin` inside the map.
pub fn inside(at: Vec2, margin: F32) -> Vec2 { at.max(vec2(margin, margin)).min(size - margin) }

// One of `count` points that are spread evenly over a circle of radius 1, as a sunflower's seeds
// are.
pub fn sunflower(index: Int, count: Int) -> Vec2 {
  direction(F32(index) * 2.4) * ((F32(index) + 0.5) / F32(count)).sqrt()
}

// The cells come in rows from the north, and each is `spacing` meters wide.
pub type Field<T> {
  pub readonly spacing: F32,
  pub readonly columns: Int,
  pub readonly rows: Int,
  pub cells: List<T>,
}
  claim @columns >= 1 and @rows >= 1

pub fn Field.filled_by<T>(spacing: Int, make: fn(Vec2) -> T) -> Field<T> {
  require 1 <= spacing <= height

  (columns, rows) = (width / spacing, height / spacing)
  cells = List.filled_by(columns * rows, index => make(center_of(index, columns, F32(spacing))))
  Field { spacing: F32(spacing), columns, rows, cells }
}

fn center_of(index: Int, columns: Int, spacing: F32) -> Vec2 {
  vec2(F32(index % columns) + 0.5, F32(index / columns) + 0.5) * spacing
}

pub fn Field.center<T>(self, index: Int) -> Vec2 { center_of(index, @columns, @spacing) }

// A place that's off the map belongs to the nearest cell.
pub fn Field.index_at<T>(self, at: Vec2) -> Int { @row_at(at.y) * @columns + @column_at(at.x) }

fn Field.column_at<T>(self, x: F32) -> Int { (x / @spacing).to_int_clamped(0, @columns - 1) }
fn Field.row_at<T>(self, y: F32) -> Int { (y / @spacing).to_int_clamped(0, @rows - 1) }

pub fn Field.at<T>(self, at: Vec2) -> edit T { @cells[@index_at(at)] }

// Blends the four cells that are nearest to a place.
pub fn Field.sample<T: Owned>(self, at: Vec2, blend: fn(T, T, F32) -> T) -> T {
  x = (at.x / @spacing - 0.5).clamp(0, F32(@columns) - 1.001)
  y = (at.y / @spacing - 0.5).clamp(0, F32(@rows) - 1.001)
  first = y.to_int_clamped() * @columns + x.to_int_clamped()
  north = blend(@cells[first], @cells[first + 1], fract(x))
  south = blend(@cells[first + @columns], @cells[first + @columns + 1], fract(x))
  blend(north, south, fract(y))
}

// How much a measure rises with each meter to the east and to the south.
pub fn Field.slope<T>(self, at: Vec2, reach: F32, measure: fn(T) -> F32) -> Vec2 {
  east = measure(@at(at + vec2(reach, 0))) - measure(@at(at - vec2(reach, 0)))
  south = measure(@at(at + vec2(0, reach))) - measure(@at(at - vec2(0, reach)))
  vec2(east, south) / (reach * 2)
}

// Changes the cells within a circle, with a strength that fades from 1 in the middle to 0.
pub fn Field.brush<T>(edit self, at: Vec2, radius: F32, change: fn(edit T, F32)) {
  for row in @row_at(at.y - radius)..=@row_at(at.y + radius) {
    for column in @column_at(at.x - radius)..=@column_at(at.x + radius) {
      index = row * @columns + column
      distance = (@center(index) - at).length()
      if distance < radius { change(edit @cells[index], smoothstep(radius, 0, distance)) }
    }
  }
}

test "a field gives back what was put at each place, and blends between them" {
  ramp = Field.filled_by(2, at => at.x + at.y * 10)
  expect ramp.at(vec2(4.5, 6.5)) == 75 and ramp.at(vec2(-9, 900)) == 991
  expect ramp.sample(vec2(4, 6), shading.mix) == 64
  expect ramp.slope(vec2(21, 21), 2, value => value) == vec2(1, 10)
}

test "a brush reaches only the cells in its circle" {
  var marks = Field.filled_by(1, _ => F32(0))
  marks.brush(vec2(0.5, 10.5), 2, (edit mark, strength) => { mark = strength })
  expect marks.cells.count(mark => mark > 0) == 6
  expect marks.at(vec2(0.5, 10.5)) == 1 and marks.at(vec2(1.5, 10.5)) == 0.5
}
