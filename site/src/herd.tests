import ./deer { Activity }
import ./season { Season }
import ./snow

// A herd in still weather, with no flies but the one that the test works by hand.
type Valley { herd: Herd, ledger: Ledger, ground: Ground, air: Air, steps: Int = 0 }

fn Valley.new(pasture: Vec2) -> Valley {
  var ledger = Ledger.new(1)
  ground = Ground.new()
  herd = Herd.new(edit ledger, pasture, 1)
  Valley { herd, ledger, air: Air.new(ground, Season.at(150.0)), ground }
}

fn Valley.run_for(edit self, seconds: u8) {
  for _ in 0..Int(seconds) * 30 {
    @steps += 1
    @herd.step(edit @ledger, edit @ground, edit @air, @steps, 1.0 / 30.0)
  }
}

fn Valley.bite(edit self, deer: Size, times: u8) {
  for _ in 0..times {
    @ledger.tire(0, energy.fly_capacity)
    @ledger.breed_in_marsh(1)
    expect @ledger.hatch(0) and @ledger.bite(0, deer) > 0
  }
}

fn Valley.bite_all(edit self, times: u8) {
  for id in 0..head_count { @bite(id, times) }
}

fn Valley.count(self, activity: Activity) -> Int {
  @herd.members.count(deer => deer.activity == activity)
}

fn Valley.energy(self) -> Int { @ledger.deer.sum(deer => deer.energy) / head_count }
fn Valley.exposure(self) -> F32 { @herd.members.sum(deer => deer.exposure()) / head_count }

test "a herd that's left in peace grazes, fattens and wears down its pasture" {
  var valley = Valley.new(vec2(84, 50))
  (energy_before, forage_before) =
    (valley.energy(), valley.ground.squares.cells.sum(square => square.forage))
  valley.run_for(20)
  expect valley.count(:grazing) == head_count
  expect valley.energy() > energy_before + 1_000
  expect valley.ground.squares.cells.sum(square => square.forage) < forage_before - 200
}

test "only the deer that was bitten runs for the snow" {
  var valley = Valley.new(vec2(74, 44))
  valley.bite(3, 24)
  valley.run_for(12)
  expect valley.herd.members[3].activity == :cooling and valley.count(:grazing) == head_count - 1
  expect valley.ground.squares.at(valley.herd.members[3].at).whiteness() == 1
}

test "a herd on the snow goes hungry, dirties it, and comes back to graze" {
  var valley = Valley.new(vec2(74, 44))
  dirt_before = valley.ground.squares.cells.sum(square => square.snow.dirt.sum(dirt => Int(dirt)))
  valley.bite_all(24)
  valley.run_for(12)
  energy_before = valley.energy()
  valley.run_for(8)
  expect valley.count(:cooling) > 75 and valley.energy() < energy_before - 350
  expect valley.ground.squares.cells.sum(square => square.snow.dirt.sum(dirt => Int(dirt)))
    > dirt_before + 100_000

  valley.run_for(40)
  expect valley.count(:grazing) == head_count
}

test "with no snow in reach the herd presses together, which shields it and spoils its grazing" {
  var valley = Valley.new(vec2(84, 50))
  for _ in 0..snow.layer_count { valley.ground.step(valley.air, Season.at(150.0), 90) }
  valley.run_for(1)
  (energy_before, exposure_before) = (valley.energy(), valley.exposure())
  valley.bite_all(12)
  valley.run_for(8)
  expect valley.count(:huddling) > 60
  expect valley.exposure() < exposure_before / 2 and valley.energy() < energy_before - 240
}
