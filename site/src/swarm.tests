import shading { vec2 }
import ./season { Season }

// A swarm on an endless warm day, and a herd that stands where it's put and lets itself be bitten.
type Marsh { swarm: Swarm, herd: Herd, ledger: Ledger, ground: Ground, air: Air, steps: Int = 0 }

const warm_day = Season { ..Season.at(165.0), overcast: 0 }
const by_the_stream = vec2(84, 56)

fn Marsh.new(herd_at: Vec2) -> Marsh {
  var ledger = Ledger.new(places)
  ground = Ground.new()
  air = Air.new(ground, warm_day)
  herd = Herd.new(edit ledger, herd_at, 1)
  Marsh { swarm: Swarm.new(edit ledger, ground, air, 1), herd, ledger, ground, air }
}

fn Marsh.step(edit self) {
  @steps += 1
  if @steps % 3 == 0 {
    for deer in @herd.members { @air.breathe(deer.at, 0.1) }
    @air.step(@ground, warm_day, 0.1)
  }

  @swarm.step(edit @ledger, edit @herd, @ground, @air, @steps, 1.0 / 30.0)
}

fn Marsh.bites(self) -> Int { @ledger.deer.sum(deer => deer.bites) }
fn Marsh.living(self) -> Int { @swarm.flies.count(fly => fly.errand != :unhatched) }

// Runs for this many seconds, and returns how many flies hatched.
fn Marsh.count_hatchings(edit self, seconds: u8) -> Int {
  var hatched = 0
  for _ in 0..Int(seconds) * 30 {
    before = @ledger.flies
    @step()
    for id, fly in @ledger.flies {
      if before[id].energy == 0 and fly.energy > 0 { hatched += 1 }
    }
  }

  hatched
}

test "fed flies lay eggs, so a well-bitten herd faces a bigger swarm" {
  set_time_limit(120s)
  var fed = Marsh.new(by_the_stream), unfed = Marsh.new(by_the_stream)
  for deer in unfed.herd.members { unfed.ground.heap_snow(deer.at, 3, 2) }
  (fed_hatchings, unfed_hatchings) = (fed.count_hatchings(60), unfed.count_hatchings(60))
  expect fed.bites() > 5_000 and unfed.bites() == 0

  // With no blood, the only eggs are the marsh's 14 a second.
  expect unfed_hatchings + unfed.ledger.eggs / 60 == 14 * 60
  expect fed_hatchings + fed.ledger.eggs / 60 > 14 * 60 + 300
  expect fed_hatchings > unfed_hatchings + 100 and fed.living() > unfed.living() + 1_000
}

test "a fly lays one egg, by the water, and only after it has fed" {
  set_time_limit(120s)
  var marsh = Marsh.new(by_the_stream), layings = 0
  for _ in 0..45 * 30 {
    (flies, before) = (marsh.swarm.flies, marsh.ledger.flies)
    marsh.step()
    for id, belly in marsh.ledger.flies {
      // Living costs a fly one unit at a time, so a greater loss is an egg.
      loss = before[id].energy - belly.energy
      if loss <= 1 { continue }
      layings += 1
      expect 60 <= loss <= 61 and belly.blood_drunk >= 40
      expect marsh.ground.squares.at(flies[id].at).shore < 7
    }
  }

  expect layings > 100
}

// Lays a straight wall of snow over the whole valley, and counts the flies that get from one side
// to the other in a quarter of a minute. It faces `across`, which is also how any gale blows.
fn crossings(width: F32, across: Vec2, is_gale: Bool) -> Int {
  middle = vec2(70.5, 55)
  var marsh = Marsh.new(middle + across * 25), crossed = 0
  for at in Field.filled_by(1, at => at).cells {
    if (at - middle).dot(across).abs() * 2 < width { marsh.ground.heap_snow(at, 0.5, 8) }
  }

  var is_beyond = List<Bool?>.filled(places, none)
  for _ in 0..15 * 30 {
    if is_gale { marsh.air.blow(middle, 100, across, 1) }
    marsh.step()
    for id, fly in marsh.swarm.flies {
      distance = (fly.at - middle).dot(across)
      if fly.errand == :unhatched { is_beyond[id] = none }
      if fly.errand == :unhatched or distance.abs() * 2 < width { continue }
      if is_beyond[id] == (distance < 0) { crossed += 1 }
      is_beyond[id] = distance > 0
    }
  }

  crossed
}

test "no fly crosses three meters of snow by itself, whichever way it lies" {
  set_time_limit(120s)
  across = direction(F32(each(0..16)) * 0.3927)
  expect crossings(3.01, across, false) == 0 and crossings(0, across, false) > 200
}

// A gale carries a fly about five meters between one feel of the air and the next.
test "a gale can blow flies over a narrow strip of snow, but not over six meters" {
  set_time_limit(120s)
  expect crossings(4.01, direction(0.4), true) > 0
  for turn in 0..16 {
    expect crossings(6.01, direction(F32(turn) * 0.3927), true) == 0
  }
}
