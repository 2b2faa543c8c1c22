import shading { vec2 }
import ./season { Season }

// A swarm on an endless warm day, and a herd that stands where it's put and lets itself be bitten.
type Marsh { swarm: Swarm, herd: Herd, ledger: Ledger, ground: Ground, air: Air, steps: Int = 0 }

const warm_day = Season { ..Season.at(165.0), overcast: 0 }
const by_the_stream = vec2(84, 56)

fn Marsh.new(herd_at: Vec2) -> Marsh {
  var ledger = Ledger.new(places)
  ground = Ground.new()
  air = Air.new(ground, warm_day)
  herd = Herd.new(edit ledger, herd_at, 1)
  Marsh { swarm: Swarm.new(edit ledger, ground, air, 1), herd, ledger, ground, air }
}

fn Marsh.step(edit self) {
  @steps += 1
  if @steps % 3 == 0 {
    for deer in @herd.members { @air.breathe(deer.at, 0.1) }
    @air.step(@ground, warm_day, 0.1)
  }

  @swarm.step(edit @ledger, edit @herd, @ground, @air, @steps, 1.0 / 30.0)
}

fn Marsh.bites(self) -> Int { @ledger.deer.sum(deer => deer.bites) }
fn Marsh.living(self) -> Int { @swarm.flies.count(fly => fly.errand != :unhatched) }

// Runs for this many seconds, and returns how many flies hatched.
fn Marsh.count_hatchings(edit self, seconds: u8) -> Int {
  var hatched = 0
  for _ in 0..Int(seconds) * 30 {
    before = @ledger.flies
    @step()
    for id, fly in @ledger.flies {
      if before[id].energy == 0 and fly.energy > 0 { hatched += 1 }
    }
  }

  hatched
}

test "fed flies lay eggs, so a well-bitten herd faces a bigger swarm" {
  set_time_limit(120s)
  var fed = Marsh.new(by_the_stream), unfed = Marsh.new(by_the_stream)
  for deer in unfed.herd.members { unfed.ground.heap_snow(deer.at, 3, 2) }
  (fed_hatchings, unfed_hatchings) = (fed.count_hatchings(60), unfed.count_hatchings(60))
  expect fed.bites() > 5_000 and unfed.bites() == 0

  // With no blood, the only eggs are the marsh's 14 a second.
  expect unfed_hatchings + unfed.ledger.eggs / 60 == 14 * 60
  expect fed_hatchings + fed.ledger.eggs / 60 > 14 * 60 + 300
  expect fed_hatchings > unfed_hatchings + 100 and fed.living() > unfed.living() + 1_000
}

test "a fly lays one egg, by the water, and only after it has fed" {
  set_time_limit(120s)
  var marsh = Marsh.new(by_the_stream), layings = 0
  for _ in 0..45 * 30 {
    (flies, before) = (marsh.swarm.flies, marsh.ledger.flies)
    marsh.step()
    for id, belly in marsh.ledger.flies {
      // Living costs a fly one unit at a time, so a greater loss is an egg.
      loss = before[id].energy - belly.energy
      if loss <= 1 { continue }
      layings += 1
      expect 60 <= loss <= 61 and belly.blood_drunk >= 40
      expect marsh.ground.squares.at(flies[id].at).shore < 7
    }
  }

  expect layings > 100
}
