// The viewer's pointers, and whether they're using a tool or moving the map.
import shading { Vec2 }
import extra/gestures { Motion, Pointers }
import ./touch { Tool, Touch }

// The fingers of a pinch land within this long of each other.
const pinch_milliseconds = 200.0

// A finger's touches are `held_back` until `sure_at`, since it may be the first of a pinch.
data Stroke { pointer: Int, touch: Touch, sure_at: F64, held_back: List<Touch> = [] }

data Landing { finger: Int, time: F64 }

// `pointers` are those on the valley, and `landings` are the latest fingers anywhere on the page.
// Touches are kept `ready` until the world has had them, so that the quickest tap still counts.
pub type Hand {
  pointers: Pointers = Pointers.new(),
  landings: List<Landing> = [],
  stroke: Stroke? = none,
  ready: List<Touch> = [],
  was_main_press: Bool = false,
}

pub fn Hand.new() -> Hand { Hand {} }

pub fn Hand.is_down(self) -> Bool { @pointers.count() > 0 }

// A second finger, or any other button of the mouse, moves the map whatever the tool.
pub fn Hand.press(edit self, event: PointerEvent, place: Vec2, tool: Tool?) {
  @pointers.press(event)
  @was_main_press = event.button == 0
  @stroke = none
  if tool is some(held) and event.button == 0 and @pointers.count() == 1 {
    sure_at = if event.touch { event.time_stamp + pinch_milliseconds } else { 0.0 }
    @stroke = Stroke { pointer: event.id, touch: Touch.new(held, place), sure_at }
  }
}

// Call this for a pointer that lands anywhere on the page, after `press` if that's on the valley.
pub fn Hand.land(edit self, event: PointerEvent) {
  if not event.touch { return }
  @landings.retain(other => event.time_stamp <= other.time + pinch_milliseconds)
  @landings.push(Landing { finger: event.id, time: event.time_stamp })
  if @landings.size > 1 and @landings.any(landing => @stroke?.pointer == landing.finger) {
    @stroke = none
  }
}

// Call this for a pointer that's lifted anywhere on the page. One that's canceled may still be
// down, as a finger is that has begun to scroll the book.
pub fn Hand.take_off(edit self, event: PointerEvent) {
  @landings.retain(landing => landing.finger != event.id)
}

// Returns how the map should move, if it should.
pub fn Hand.move(edit self, event: PointerEvent, place: Vec2) -> Motion? {
  motion = @pointers.move(event)
  edit stroke = @stroke else return motion
  if stroke.pointer == event.id { stroke.touch.drag_to(place) }
  none
}

// Returns whether it was a tap, by a finger, a pen's tip or the main button.
pub fn Hand.lift(edit self, event: PointerEvent) -> Bool {
  if @stroke is some(stroke) and stroke.pointer == event.id {
    @ready += stroke.held_back + [stroke.touch]
    @stroke = none
  }

  @pointers.lift(event) and @was_main_press and event.button == 0
}

pub fn Hand.cancel(edit self, event: PointerEvent) {
  @pointers.cancel(event)
  if @stroke?.pointer == event.id { @stroke = none }
}

// Each pointer on the valley does nothing more until it's pressed again.
pub fn Hand.cancel_all(edit self) { (@pointers, @stroke) = (Pointers.new(), none) }

// What the tools do in the world's next step. `now` is on the clock of the events' time stamps.
pub fn Hand.take_touches(edit self, now: F64) -> List<Touch> {
  if edit @stroke is some(stroke) {
    stroke.held_back.push(stroke.touch)
    stroke.touch.from = stroke.touch.to
    if now > stroke.sure_at { @ready += replace(edit stroke.held_back, []) }
  }

  replace(edit @ready, [])
}
