import ../air { Air }
import ../season { Season }

test "relics come to light as the snow melts" {
  var ground = Ground.new(), early = List<Limb>(), late = List<Limb>()
  add_relics(edit early, ground)
  summer = Season.at(150.0)
  for _ in 0..6 { ground.step(Air.new(ground, summer), summer, 45) }
  add_relics(edit late, ground)

  // At first there are just three antlers, in the shallowest snow.
  expect early.size == shed_antler.size * 3 and late.size > shed_antler.size * 8
}
