import shading { direction }

test "a breeze that's dragged slowly due west blows west" {
  var stroke = Touch.new(:breeze, vec2(100, 50))
  for k in 1..=100 { stroke.drag_to(vec2(100 - F32(k) * 0.5, 50)) }
  expect (stroke.heading - vec2(-1, 0)).length() < 0.0001
}

// A pointer moves by whole pixels, so it often goes exactly back the way that it came.
const compass = [vec2(1, 0), vec2(0, 1), vec2(-1, 0), vec2(0, -1)]

test "a breeze blows the way of the last three meters of any drag, at any speed" (
  legs: List<(u8, u8)>,
) {
  var stroke = Touch.new(:breeze, vec2(80, 50))
  for (bearing, speed) in legs {
    way = if bearing < 128 { compass[bearing % 4] } else { direction(F32(bearing)) }
    start = stroke.to
    while (stroke.to - start).length() < 3 {
      stroke.drag_to(stroke.to + way * ((F32(speed) + 1) / 64))
    }

    // The heading is smoothed, so it may still lag by some 15 degrees.
    expect (stroke.heading - way).length() < 0.25
  }
}

test "a flick that ends far outside the window is as thick as any other stroke" {
  var stroke = Touch.new(:snow, vec2(0, 50))
  stroke.drag_to(vec2(270, 50))
  expect stroke.dabs().count(dab => dab.x <= 120) == 100
}
