import shading { vec2 }

const mouse = 1
const thumb = 2
const finger = 3

// A hand, and all that the world has had from it. A pixel is a meter here, and `now` is in
// milliseconds.
type Session { hand: Hand = Hand.new(), now: F64 = 5_000.0, touches: List<Touch> = [] }

fn Session.event(self, id: Int, at: Vec2, button: Int = 0) -> PointerEvent {
  PointerEvent { id, x: F64(at.x), y: F64(at.y), button, touch: id != mouse, time_stamp: @now }
}

fn Session.press(edit self, id: Int, at: Vec2, tool: Tool?, button: Int = 0) {
  @hand.press(@event(id, at, button: button), at, tool)
}

fn Session.move(edit self, id: Int, at: Vec2) -> Motion? { @hand.move(@event(id, at), at) }

fn Session.lift(edit self, id: Int, at: Vec2) { _ = @hand.lift(@event(id, at)) }

fn Session.run(edit self, steps: Int) {
  for _ in 0..steps {
    @now += 1000.0 / 30.0
    @touches += @hand.take_touches(@now)
  }
}

// A pinch's second finger lands after `lag` steps of the world, which is up to a sixth of a second.
type Lag = Int where 0 <= it <= 5
type Button = Int where 1 <= it <= 4
type Gesture = stroke(by_finger: Bool, steps: u8) | pinch(lag: Lag) | other_button(Button)

test "only a stroke uses the tool, and only the other gestures move the map" (
  gestures: List<(Gesture, Tool)>,
) {
  var session = Session {}
  (start, end) = (vec2(20, 20), vec2(60, 20))
  for (gesture, tool) in gestures {
    session.touches.clear()
    match gesture {
      :stroke(by_finger, steps) => {
        id = if by_finger { finger } else { mouse }
        session.press(id, start, tool)
        session.run(steps)
        expect steps < 9 or not session.touches.is_empty()
        expect session.move(id, end) is none
        session.lift(id, end)
      }
      :pinch(lag) => {
        session.press(finger, start, tool)
        session.run(lag)
        session.press(thumb, vec2(10, 90), tool)
        expect (session.move(finger, end)?.scale else 0.0) > 1.0
        session.lift(thumb, vec2(10, 90))
        session.run(30)
        session.lift(finger, end)
      }
      :other_button(button) => {
        session.press(mouse, start, tool, button: button)
        session.run(30)
        expect session.move(mouse, end)?.dx == 40.0
        session.lift(mouse, end)
      }
    }

    session.run(2)
    if gesture is :stroke(_, _) {
      expect session.touches.first()?.from == start and session.touches.last()?.to == end
      expect session.touches.all(touch => touch.tool == tool)
    } else {
      expect session.touches.is_empty()
    }
  }
}

// `apart` is in fiftieths of a second. The thumb is on a panel, so the valley doesn't hear of it.
test "a thumb off the valley makes a pinch just if it lands within a fifth of a second" {
  (apart, is_thumb_first, tool) = (each(0..=12), each(false, true), each(Tool.all))
  var session = Session {}
  for id in (if is_thumb_first { [thumb, finger] } else { [finger, thumb] }) {
    if id == finger {
      session.press(finger, vec2(20, 20), tool)
    } else {
      session.hand.press_beside(session.event(thumb, vec2(0, 0)))
    }

    for _ in 0..apart {
      session.now += 20.0
      session.touches += session.hand.take_touches(session.now)
    }
  }

  session.hand.lift_beside(session.event(thumb, vec2(0, 0)))
  _ = session.move(finger, vec2(60, 20))
  session.lift(finger, vec2(60, 20))
  session.run(10)
  expect session.touches.last()?.to == (if apart <= 10 { none } else { some(vec2(60, 20)) })
}

test "two taps in one slow frame both count" {
  var session = Session {}
  for at in [vec2(20, 20), vec2(60, 20)] {
    session.press(finger, at, :snow)
    session.lift(finger, at)
  }

  session.run(2)
  expect session.touches.map(touch => touch.to) == [vec2(20, 20), vec2(60, 20)]
}

test "a mouse that's nudged doesn't drag a finger's stroke across the valley" {
  var session = Session {}
  session.press(finger, vec2(20, 20), :snow)
  _ = session.move(mouse, vec2(150, 90))
  session.run(10)
  expect session.touches.map(touch => touch.to) == List.filled(10, vec2(20, 20))
}

type Deed = press_or_lift | drag | nudge_another_pointer | step

test "the world gets all of every stroke and nothing else, however events and steps fall" (
  by_finger: Bool,
  deeds: List<Deed>,
) {
  (id, other) = if by_finger { (finger, mouse) } else { (mouse, finger) }
  var session = Session {}, at = vec2(0, 50), is_down = false, visited = List<Vec2>()
  for deed in deeds {
    match deed {
      :press_or_lift => {
        if is_down { session.lift(id, at) } else { session.press(id, at, :snow) }
        is_down = not is_down
      }
      :drag => {
        at.x += 10
        _ = session.move(id, at)
      }
      :nudge_another_pointer => _ = session.move(other, vec2(0, 0))
      :step => session.run(1)
    }

    if is_down { visited.push(at) }
  }

  session.run(10)
  dabs = session.touches.flat_map(touch => touch.dabs())
  expect visited.all(place => dabs.any(dab => (dab - place).length() < 1.3))
  expect dabs.all(dab => visited.any(place => (dab - place).length() < 5.1))
}

// A mouse that has two buttons down reports the first to be pressed, and the last to be let go.
// A pen's tip is its button 0.
test "only a finger, a pen's tip or the main button taps" {
  (pressed, lifted) = (each(0..5), each(0..5))
  is_pen = each(false, true)
  var hand = Hand.new()
  hand.press(PointerEvent { id: mouse, button: pressed, pen: is_pen }, vec2(0, 0), none)
  expect hand.lift(PointerEvent { id: mouse, button: lifted, pen: is_pen })
    == (pressed == 0 and lifted == 0)

  hand.press(PointerEvent { id: finger, touch: true }, vec2(0, 0), none)
  expect hand.lift(PointerEvent { id: finger, touch: true })
}

test "a pen may slip as far as a finger, and still tap" {
  is_pen = each(false, true)
  for (pixels, is_tap) in [(9.0, true), (12.0, false)] {
    var hand = Hand.new()
    landing = PointerEvent { id: finger, pen: is_pen, touch: not is_pen }
    hand.press(landing, vec2(0, 0), none)
    _ = hand.move(PointerEvent { ..landing, x: pixels }, vec2(0, 0))
    expect hand.lift(PointerEvent { ..landing, x: pixels }) == is_tap
  }
}
