// The viewer's pointers, and whether they're using a tool or moving the map.
import shading { Vec2 }
import extra/gestures { Motion, Pointers }
import ./touch { Tool, Touch }

// The fingers of a pinch land within this long of each other.
const pinch_milliseconds = 200.0

// A stroke outlasts its pointer until the world has had it, so that the quickest tap still counts.
// A finger's touches are `held_back` until `sure_at`, since it may be the first of a pinch.
pub type Hand {
  pointers: Pointers = Pointers.new(),
  stroke: Touch? = none,
  is_painting: Bool = false,
  held_back: List<Touch> = [],
  sure_at: F64 = 0.0,
}

pub fn Hand.new() -> Hand { Hand {} }

pub fn Hand.is_down(self) -> Bool { @pointers.count() > 0 }

// A second finger, or any other button of the mouse, moves the map whatever the tool.
pub fn Hand.press(edit self, event: PointerEvent, place: Vec2, tool: Tool?) {
  @pointers.press(event)
  @abandon_stroke()
  if tool is some(held) and event.button == 0 and @pointers.count() == 1 {
    @stroke = Touch.new(held, place)
    @is_painting = true
    @sure_at = if event.touch { event.time_stamp + pinch_milliseconds } else { 0.0 }
  }
}

// Returns how the map should move, if it should.
pub fn Hand.move(edit self, event: PointerEvent, place: Vec2) -> Motion? {
  motion = @pointers.move(event)
  if not @is_painting { return motion }
  if edit @stroke is some(held) { held.drag_to(place) }
  none
}

// Returns whether it was a tap.
pub fn Hand.lift(edit self, event: PointerEvent) -> Bool {
  @is_painting = false
  @pointers.lift(event)
}

pub fn Hand.cancel(edit self, event: PointerEvent) {
  @pointers.cancel(event)
  @abandon_stroke()
}

fn Hand.abandon_stroke(edit self) {
  if @is_painting { (@stroke, @held_back, @is_painting) = (none, [], false) }
}

// What the tools do in the world's next step. `now` is on the clock of the events' time stamps.
pub fn Hand.take_touches(edit self, now: F64) -> List<Touch> {
  done = @stroke else return []
  @stroke = if @is_painting { Touch { ..done, from: done.to } } else { none }
  @held_back.push(done)
  if @is_painting and now < @sure_at { [] } else { replace(edit @held_back, []) }
}
