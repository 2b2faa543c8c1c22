test "a breeze that's dragged slowly due west blows west" {
  var stroke = Touch.new(:breeze, vec2(100, 50))
  for k in 1..=100 { stroke.drag_to(vec2(100 - F32(k) * 0.5, 50)) }
  expect stroke.heading == vec2(-1, 0)
}
