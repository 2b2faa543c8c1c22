import ./ground { Ground }
import ./season { Season }

// Lets 100 flies loose in the warm middle of the valley, while something breathes at `source`, and
// counts those that are near it after a quarter of a minute.
fn flies_drawn_to(source: Vec2, breath: F32) -> Int {
  (ground, season) = (Ground.new(), Season.at(165.0))
  var air = Air.new(ground, season)
  var flies = List.filled_by(100, k => {
    Fly {
      wings: Wings.new(wings.lowest_limit),
      quirk: F32(k) / 100,
      errand: :hunting,
      at: shading.vec2(85, 50),
    }
  })

  for tick in 0..150 {
    air.breathe(source, breath)
    air.step(ground, season, 0.1)
    for edit fly in flies {
      fly.feel_air(air)
      fly.follow_breath(air, F32(tick) * 0.1)
      fly.drift(air, 0.1)
    }
  }

  flies.count(fly => (fly.at - source).length() < 8)
}

test "flies follow breath to its source" {
  source = shading.vec2(58, 58)
  expect flies_drawn_to(source, 2) > 60
  expect flies_drawn_to(source, 0) < 10
}
