// The viewer's hand and eye: which tool it holds, what it's doing with it, and where it's looking.
import shading { rgba, vec2 }
import extra/gestures { Motion }
import ./camera { Camera }
import ./hand { Hand }
import ./herd { Herd }
import ./look/marks { Ring }
import ./look/scene
import ./sight { Sight, after_asking }
import ./tap { Tap }
import ./touch { Tool, Touch }
import ./world { World }

// With no tool in hand, a drag moves the map and a tap picks a deer to follow.
pub var tool: Tool? = :snow
pub var eye = Camera.new()
pub var followed: Int? = none
pub var sight = Sight.seeking

// The camera keeps up with the animals until the viewer moves it.
var is_tracking = true
var hand = Hand.new()
var taps = List<Tap>()

// Where a mouse is in the window. A finger has no such place, since it would outlast the touch.
var cursor: (F64, F64)? = none

pub fn choose(chosen: Tool?) { @tool = chosen }
pub fn let_go() { @followed = none }

pub fn note_gpu(is_found: Bool) { @sight = after_asking(@sight, is_found) }
pub fn see() { @sight = :showing }

pub fn lose_sight() {
  @sight = :lost
  @hand.cancel_all()
}

// A press on a valley that can't be seen is as good as beside it, and so are its moves and its
// lift.
pub fn press(event: PointerEvent) {
  if not @sight.takes_presses { return press_beside(event) }
  @hand.press(event, @eye.place_at(event.x, event.y), @tool)
}

pub fn move(event: PointerEvent) {
  @cursor = if event.touch { none } else { (event.x, event.y) }
  if @hand.move(event, @eye.place_at(event.x, event.y)) is some(motion) { steer(motion) }
}

pub fn lift(event: PointerEvent) {
  if @hand.lift(event) and @tool is none { @taps.push(Tap.new(@eye, event.x, event.y)) }
}

pub fn cancel(event: PointerEvent) { @hand.cancel(event) }

// These two hear the rest of the page, since one finger of a pinch may miss the valley.
pub fn press_beside(event: PointerEvent) { @hand.press_beside(event) }
pub fn lift_beside(event: PointerEvent) { @hand.lift_beside(event) }

pub fn leave() { @cursor = none }

// Zooming in on a deer that's being followed doesn't lose it.
pub fn steer(motion: Motion) {
  @eye.move(motion)
  @is_tracking = @followed is not none and motion.scale != 1.0
}

pub fn magnify(scale: F64) {
  @eye.magnify(scale)
  @is_tracking = @is_tracking or scale == 0.0
}

pub fn take_touches(now: F64) -> List<Touch> { @hand.take_touches(now) }

// The world and `ahead` are those that were last drawn, since that's what the taps were aimed at.
pub fn pick(world: World, ahead: F32) {
  for tap in replace(edit @taps, []) {
    if scene.pick(tap, world, ahead) is some(id) { (@followed, @is_tracking) = (id, true) }
  }
}

// Called before each frame. The camera holds still under a pointer, or it would smear the stroke.
pub fn look(herd: Herd, width: F64, height: F64, seconds: F64) {
  @eye.resize(width, height)
  if not @is_tracking or @hand.is_down() { return }
  match @followed {
    some(id) => if herd.members[id].is_alive() {
      @eye.approach(herd.members[id].at, min(seconds * 3.0, 1.0))
    }
    none => @eye.approach(herd.survey.heart, seconds * 0.4)
  }
}

// The rings to draw, when the animals are drawn `ahead` of the last step by this many seconds.
pub fn rings(herd: Herd, ahead: F32) -> List<Ring> {
  var all = List<Ring>()
  if @followed is some(id) and herd.members[id].is_alive() {
    deer = herd.members[id]
    all.push(Ring {
      at: deer.at + deer.velocity * ahead,
      reach: vec2(2.1, 1.5) * deer.kind.size,
      color: rgba(0, 0.6, 2, 1),
      is_on_top: true,
    })
  }

  if @tool is some(held) and @cursor is some((x, y)) {
    all.push(Ring {
      at: @eye.place_at(x, y),
      reach: vec2(0.7, 0.7) * held.radius,
      color: rgba(2, 2, 2, 0.2),
    })
  }

  all
}
