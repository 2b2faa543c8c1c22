import ./air { Air }
import ./season { Season }

test "a fresh fall fills a print in, however far the snow had melted under it" {
  var tracks = Tracks.new(), ground = Ground.new()
  (summer, drift) = (Season.at(150.0), shading.vec2(104, 17))
  tracks.step([Deer.new(:cow, 0, drift)], ground, 0)
  for _ in 0..each(0..6) {
    ground.step(Air.new(ground, summer), summer, 60)
    tracks.step([], ground, 0)
  }

  ground.heap_snow(drift, 8, 1.2)
  tracks.step([], ground, 0)

  // A print is drawn until there's 0.7 of a layer over it.
  depths = tracks.prints.map(print => ground.squares.at(print.at).layers() - print.layers)
  expect depths.size == 2 and depths.all(depth => depth > 0.7)
}
