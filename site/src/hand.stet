// The viewer's pointers, and whether they're using a tool or moving the map.
import shading { Vec2 }
import extra/gestures { Motion, Pointers }
import ./touch { Tool, Touch }

// A stroke outlasts its pointer until the world has had it, so that the quickest tap still counts.
pub type Hand {
  pointers: Pointers = Pointers.new(),
  stroke: Touch? = none,
  is_painting: Bool = false,
}

pub fn Hand.new() -> Hand { Hand {} }

pub fn Hand.is_down(self) -> Bool { @pointers.count() > 0 }

// A second finger, or any other button of the mouse, moves the map whatever the tool.
pub fn Hand.press(edit self, event: PointerEvent, place: Vec2, tool: Tool?) {
  @pointers.press(event)
  @is_painting = false
  if tool is some(held) and event.button == 0 and @pointers.count() == 1 {
    @stroke = Touch.new(held, place)
    @is_painting = true
  }
}

// Returns how the map should move, if it should.
pub fn Hand.move(edit self, event: PointerEvent, place: Vec2) -> Motion? {
  motion = @pointers.move(event)
  if not @is_painting { return motion }
  if edit @stroke is some(held) { held.drag_to(place) }
  none
}

// Returns whether it was a tap.
pub fn Hand.lift(edit self, event: PointerEvent) -> Bool {
  @is_painting = false
  @pointers.lift(event)
}

pub fn Hand.cancel(edit self, event: PointerEvent) {
  @pointers.cancel(event)
  @is_painting = false
}

// What the pointer has done since this was last called.
pub fn Hand.take_touch(edit self) -> Touch? {
  done = try @stroke
  @stroke = if @is_painting { Touch { ..done, from: done.to } } else { none }
  done
}
