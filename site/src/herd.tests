import ./deer { Activity }
import ./season { Season }
import ./snow

// A herd in still weather, with no flies but the one that the test works by hand.
type Valley { herd: Herd, ledger: Ledger, ground: Ground, air: Air, steps: Int = 0 }

fn Valley.new(pasture: Vec2) -> Valley {
  var ledger = Ledger.new(1)
  ground = Ground.new()
  herd = Herd.new(edit ledger, pasture, 1)
  Valley { herd, ledger, air: Air.new(ground, Season.at(150.0)), ground }
}

fn Valley.run_for(edit self, seconds: u8) {
  for _ in 0..Int(seconds) * 30 {
    @steps += 1
    @herd.step(edit @ledger, edit @ground, edit @air, @steps, 1.0 / 30.0)
  }
}

fn Valley.bite(edit self, deer: Size, times: u8) {
  for _ in 0..times {
    @ledger.tire(0, energy.fly_capacity)
    @ledger.breed_in_marsh(1)
    expect @ledger.hatch(0) and @ledger.bite(0, deer) > 0
  }
}

fn Valley.bite_all(edit self, times: u8) {
  for id in 0..head_count { @bite(id, times) }
}

fn Valley.count(self, activity: Activity) -> Int {
  @herd.members.count(deer => deer.activity == activity)
}

fn Valley.energy(self) -> Int { @ledger.deer.sum(deer => deer.energy) / head_count }
fn Valley.exposure(self) -> F32 { @herd.members.sum(deer => deer.exposure()) / head_count }

test "a herd that's left in peace grazes, fattens and wears down its pasture" {
  var valley = Valley.new(vec2(84, 50))
  (energy_before, forage_before) =
    (valley.energy(), valley.ground.squares.cells.sum(square => square.forage))
  valley.run_for(20)
  expect valley.count(:grazing) == head_count
  expect valley.energy() > energy_before + 1_000
  expect valley.ground.squares.cells.sum(square => square.forage) < forage_before - 200
}

test "only the deer that was bitten runs for the snow" {
  var valley = Valley.new(vec2(74, 44))
  valley.bite(3, 24)
  valley.run_for(12)
  expect valley.herd.members[3].activity == :cooling and valley.count(:grazing) == head_count - 1
  expect valley.ground.squares.at(valley.herd.members[3].at).whiteness() == 1
}

test "a herd on the snow goes hungry, dirties it, and comes back to graze" {
  var valley = Valley.new(vec2(74, 44))
  dirt_before = valley.ground.squares.cells.sum(square => square.snow.dirt.sum(dirt => Int(dirt)))
  valley.bite_all(24)
  valley.run_for(12)
  energy_before = valley.energy()
  valley.run_for(8)
  expect valley.count(:cooling) > 75 and valley.energy() < energy_before - 350
  expect valley.ground.squares.cells.sum(square => square.snow.dirt.sum(dirt => Int(dirt)))
    > dirt_before + 100_000

  valley.run_for(40)
  expect valley.count(:grazing) == head_count
}

test "with no snow in reach the herd presses together, which shields it and spoils its grazing" {
  var valley = Valley.new(vec2(84, 50))
  for _ in 0..snow.layer_count { valley.ground.step(valley.air, Season.at(150.0), 90) }
  valley.run_for(1)
  (energy_before, exposure_before) = (valley.energy(), valley.exposure())
  valley.bite_all(12)
  valley.run_for(8)
  expect valley.count(:huddling) > 60
  expect valley.exposure() < exposure_before / 2 and valley.energy() < energy_before - 240
}

// Takes all that a deer has, and lets 30 seconds pass in which nothing else happens.
fn Valley.starve(edit self, id: Size) {
  _ = @ledger.nourish(id, 0, body.full)
  for _ in 0..900 { @herd.age(edit @ledger, edit @ground, 0.0) }
}

// A calf that has just picked a mouthful near its mother has its goal 2.5 m from her.
fn Valley.seconds_beside(edit self, calf: Int, mother: Int, seconds: u8) -> Int {
  var beside = 0
  for _ in 0..seconds {
    @run_for(1)
    if (@herd.members[calf].goal - @herd.members[mother].at).length() < 3.5 { beside += 1 }
  }

  beside
}

test "a calf grazes beside its mother, and with the herd once she's dead" {
  set_time_limit(120s)
  var valley = Valley.new(vec2(84, 50))
  expect valley.seconds_beside(2, 1, 20) >= 18
  valley.starve(1)
  expect valley.seconds_beside(2, 1, 60) < 20
  expect valley.herd.members[2].activity == :grazing and valley.ledger.deer[2].energy > 7_000
  expect (valley.herd.members[2].at - valley.herd.pasture).length() < pasture_radius + 4
}

test "the dead neither crowd nor push the living" {
  var valley = Valley.new(vec2(84, 50))
  valley.starve(1)
  var moved = copy valley
  moved.herd.members[1].at = vec2(5, 5)
  valley.run_for(5)
  moved.run_for(5)
  expect valley.herd.living() == moved.herd.living()
}

test "a bull leaves an antler where he dies, and a cow or a calf leaves none" {
  var valley = Valley.new(vec2(84, 50))
  for id in [Size(1), 2, 77] { valley.starve(id) }
  expect valley.ground.antlers.map(antler => antler.at) == [valley.herd.members[77].at]
}
