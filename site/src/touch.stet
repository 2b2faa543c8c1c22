// What the viewer does to the world.
import shading { Vec2, vec2 }

pub table Tool | radius: F32 {
  snow         | 8
  breeze       | 14
  sun          | 17
}

// A pointer that's held down. It has been dragged `from` one place `to` another since the last
// step, and `heading` is the way that it last moved. That's taken from a `tail`, which the pointer
// pulls along on a short string, so that a shaky hand doesn't turn it.
pub data Touch { tool: Tool, from: Vec2, to: Vec2, tail: Vec2, heading: Vec2 = vec2(1, 0) }

const string_length: F32 = 0.7

pub fn Touch.new(tool: Tool, at: Vec2) -> Touch { Touch { tool, from: at, to: at, tail: at } }

pub fn Touch.drag_to(edit self, at: Vec2) {
  @heading = (at - @tail).normalize() else @heading
  @tail = at - @heading * min((at - @tail).length(), string_length)
  @to = at
}

// Places along the drag, close enough together that a quick stroke leaves no gaps.
pub fn Touch.dabs(self) -> List<Vec2> {
  count = ((@to - @from).length() / 1.2).to_int_clamped() + 1
  List.filled_by(count, k => @from.mix(@to, F32(k + 1) / F32(count)))
}
