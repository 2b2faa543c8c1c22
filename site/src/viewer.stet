// The viewer's hand: which tool it holds, and what it's doing with it.
import shading { Vec2, vec2 }
import ./field
import ./touch { Tool, Touch }

pub var tool = Tool.snow

// A stroke outlasts its pointer until the world has had it, so that the quickest tap still counts.
var stroke: Touch? = none
var is_pressed = false

pub fn choose(chosen: Tool) { @tool = chosen }

fn place_of(event: PointerEvent) -> Vec2 {
  vec2(F32(event.x / max(event.width, 1.0)), F32(event.y / max(event.height, 1.0))) * field.size
}

pub fn press(event: PointerEvent) {
  @stroke = Touch.new(@tool, place_of(event))
  @is_pressed = true
}

pub fn move(event: PointerEvent) {
  if @is_pressed and edit @stroke is some(held) { held.drag_to(place_of(event)) }
}

pub fn lift() { @is_pressed = false }

// What the pointer has done since this was last called.
pub fn take_touch() -> Touch? {
  done = try @stroke
  @stroke = if @is_pressed { Touch { ..done, from: done.to } } else { none }
  done
}
