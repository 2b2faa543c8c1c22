// ## For any test that handles animals by hand

// Sets a deer's energy, by a meal or an effort that the world didn't give it.
pub fn set_energy(edit ledger: Ledger, id: Size, energy: Energy) {
  has = ledger.deer[id].energy
  _ = ledger.nourish(id, max(energy - has, 0), max(has - energy, 0))
}

// Each bite is by a fly that hatches for it and then dies, so the first fly's place has to be
// empty.
pub fn give_bites(edit ledger: Ledger, id: Size, times: u8) {
  for _ in 0..times {
    ledger.breed_in_marsh(1)
    expect ledger.hatch(0) and ledger.bite(0, id) > 0
    ledger.tire(0, fly_capacity)
  }
}

// ## The ledger by itself

// Two deer, and two places for flies, of which the first has hatched.
fn small_world(first_deer: Energy) -> Ledger {
  var ledger = Ledger.new(2)
  ledger.add_deer(first_deer)
  ledger.add_deer(5_000)
  ledger.breed_in_marsh(1)
  expect ledger.hatch(0)
  ledger
}

test "a bite moves energy from one deer to one fly" {
  var ledger = small_world(5_000)
  expect ledger.bite(0, 1) == 20
  expect ledger.deer.map(deer => deer.energy) == [5_000, 4_980]
  expect ledger.deer.map(deer => deer.sting) == [0, 500]
  expect ledger.flies.map(fly => fly.energy) == [80, 0]
}

test "a fly can't drink more than the deer has, or than it can hold" {
  var ledger = small_world(7)
  expect ledger.bite(0, 0) == 7
  expect ledger.bite(0, 0) == 0
  expect List.filled_by(5, _ => ledger.bite(0, 1)) == [20, 20, 20, 13, 0]
}

test "a dead fly can't bite" {
  var ledger = small_world(5_000)
  ledger.tire(0, 100)
  expect ledger.bite(0, 0) == 0
  expect ledger.deer[0].bites == 0
}

test "blood becomes an egg, and the egg a new fly" {
  var ledger = small_world(5_000)
  ledger.lay(0)
  expect not ledger.hatch(1)

  _ = ledger.bite(0, 0)
  ledger.lay(0)
  expect ledger.hatch(1)
  expect ledger.flies.map(fly => fly.energy) == [20, 60]
}

fn age_for(edit ledger: Ledger, seconds: u8) {
  for _ in 0..Int(seconds) * 30 {
    if ledger.deer[0].is_alive() { ledger.pass_step(0) }
  }
}

test "a deer at 1,000 is alive after 29 seconds and dead after 31, and one at 1,001 lives on" {
  energy = each(0, 1_000, 1_001)
  var ledger = small_world(energy)
  age_for(edit ledger, 29)
  expect ledger.deer[0].is_alive()
  age_for(edit ledger, 2)
  expect ledger.deer[0].is_alive() == (energy == 1_001)
}

test "a deer that rises to 1,001, even until the next bite, has its whole 30 seconds again" {
  var ledger = small_world(1_000)
  age_for(edit ledger, 20)
  expect ledger.nourish(0, 1, 0) == 1 and ledger.bite(0, 0) == 20
  age_for(edit ledger, 29)
  expect ledger.deer[0].is_alive()
  age_for(edit ledger, 1)
  expect not ledger.deer[0].is_alive()
}

test "a dead deer's energy is burned, its bites are kept, and it has no more" {
  var ledger = small_world(900)
  expect ledger.bite(0, 0) == 20
  age_for(edit ledger, 30)
  expect ledger.burned == 880 and ledger.deer[0].energy == 0
  expect ledger.bite(0, 0) == 0
  expect ledger.deer[0].bites == 1 and ledger.deer[0].blood_lost == 20
}
