// The viewer's pointers, and whether they're using a tool or moving the map.
import shading { Vec2 }
import extra/gestures { Motion, Pointers }
import ./pinch { Pinch }
import ./touch { Tool, Touch }

// A finger's touches are `held_back` while it may be the first of a pinch.
data Stroke { pointer: Int, touch: Touch, held_back: List<Touch> = [] }

// Each event goes to one method, which is a `_beside` one if it isn't the valley's. `pointers`
// works out how those on the valley move the map, and `pinch` which fingers mustn't leave a mark.
// Touches are kept `ready` until the world has had them, so that the quickest tap still counts.
pub type Hand {
  pointers: Pointers = Pointers.new(),
  pinch: Pinch = Pinch.new(),
  stroke: Stroke? = none,
  ready: List<Touch> = [],
  was_main_press: Bool = false,
}

pub fn Hand.new() -> Hand { Hand {} }

pub fn Hand.is_down(self) -> Bool { @pointers.count() > 0 }

// A second pointer on the valley, or any other button of the mouse, moves the map whatever the
// tool.
pub fn Hand.press(edit self, event: PointerEvent, place: Vec2, tool: Tool?) {
  @pointers.press(event)
  @was_main_press = event.button == 0
  @stroke = none
  if tool is some(held) and event.button == 0 and @pointers.count() == 1 {
    @stroke = Stroke { pointer: event.id, touch: Touch.new(held, place) }
  }

  @watch_for_pinch(event)
}

// A pointer beside the valley does nothing but count toward a pinch.
pub fn Hand.press_beside(edit self, event: PointerEvent) { @watch_for_pinch(event) }
pub fn Hand.lift_beside(edit self, event: PointerEvent) { @pinch.lift(event) }

fn Hand.watch_for_pinch(edit self, event: PointerEvent) {
  @pinch.press(event)
  if @stroke is some(stroke) and @pinch.has(stroke.pointer) { @stroke = none }
}

// Returns how the map should move, if it should.
pub fn Hand.move(edit self, event: PointerEvent, place: Vec2) -> Motion? {
  motion = @pointers.move(event)
  edit stroke = @stroke else return motion
  if stroke.pointer == event.id { stroke.touch.drag_to(place) }
  none
}

// Returns whether it was a tap, by a finger, a pen's tip or the main button.
pub fn Hand.lift(edit self, event: PointerEvent) -> Bool {
  if @stroke is some(stroke) and stroke.pointer == event.id {
    @ready += stroke.held_back + [stroke.touch]
    @stroke = none
  }

  @pinch.lift(event)
  @pointers.lift(event) and @was_main_press and event.button == 0
}

pub fn Hand.cancel(edit self, event: PointerEvent) {
  @pointers.cancel(event)
  if @stroke?.pointer == event.id { @stroke = none }
}

// Each pointer on the valley does nothing more until it's pressed again.
pub fn Hand.cancel_all(edit self) { (@pointers, @stroke) = (Pointers.new(), none) }

// What the tools do in the world's next step. `now` is on the clock of the events' time stamps.
pub fn Hand.take_touches(edit self, now: F64) -> List<Touch> {
  if edit @stroke is some(stroke) {
    stroke.held_back.push(stroke.touch)
    stroke.touch.from = stroke.touch.to
    if not @pinch.may_have(stroke.pointer, now) { @ready += replace(edit stroke.held_back, []) }
  }

  replace(edit @ready, [])
}
