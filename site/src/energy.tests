// Two deer, and two places for flies, of which the first has hatched.
fn small_world(first_deer: Energy) -> Ledger {
  var ledger = Ledger.new(2)
  ledger.add_deer(first_deer)
  ledger.add_deer(5_000)
  ledger.breed_in_marsh(1)
  expect ledger.hatch(0)
  ledger
}

test "a bite moves energy from one deer to one fly" {
  var ledger = small_world(5_000)
  expect ledger.bite(0, 1) == 20
  expect ledger.deer.map(deer => deer.energy) == [5_000, 4_980]
  expect ledger.deer.map(deer => deer.sting) == [0, 500]
  expect ledger.flies.map(fly => fly.energy) == [80, 0]
}

test "a fly can't drink more than the deer has, or than it can hold" {
  var ledger = small_world(7)
  expect ledger.bite(0, 0) == 7
  expect ledger.bite(0, 0) == 0
  expect List.filled_by(5, _ => ledger.bite(0, 1)) == [20, 20, 20, 13, 0]
}

test "a dead fly can't bite" {
  var ledger = small_world(5_000)
  ledger.tire(0, 100)
  expect ledger.bite(0, 0) == 0
  expect ledger.deer[0].bites == 0
}

test "blood becomes an egg, and the egg a new fly" {
  var ledger = small_world(5_000)
  ledger.lay(0)
  expect not ledger.hatch(1)

  _ = ledger.bite(0, 0)
  ledger.lay(0)
  expect ledger.hatch(1)
  expect ledger.flies.map(fly => fly.energy) == [20, 60]
}
