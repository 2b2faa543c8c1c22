import random
import shading { Vec2, vec2 }
import ./body
import ./deer { Activity, Deer }
import ./energy { set_energy }
import ./field
import ./fly { Fly }
import ./season { Stage }
import ./touch { Tool }

const pasture = vec2(90, 58)
const great_drift = vec2(45, 25)

// ## For any test that runs a world

pub fn run_for(edit world: World, seconds: u16) {
  for _ in 0..Int(seconds) * 30 { world.step() }
}

// Runs the world, and keeps some deer at 500 energy for as long as they live.
pub fn run_starving(edit world: World, ids: [Size], seconds: u8) {
  for _ in 0..Int(seconds) * 30 {
    for id in ids {
      if world.ledger.deer[id].is_alive() { set_energy(edit world.ledger, id, 500) }
    }

    world.step()
  }
}

// Other modules' tests could otherwise only read the ledger.
pub fn ledger_of(world: World) -> edit Ledger { world.ledger }

pub fn replace_deer(edit world: World, id: Int, deer: Deer) {
  herd.replace_deer(edit world.herd, id, deer)
}

// ## The tools and the seasons

fn hold(edit world: World, tool: Tool, at: Vec2, seconds: u8) {
  for _ in 0..Int(seconds) * 30 {
    world.touch(Touch.new(tool, at))
    world.step()
  }
}

fn warmth(world: World, at: Vec2) -> Int { world.air.weather.at(at).warmth }

test "painted snow chills the air over it, and nowhere else" {
  var painted = World.new(1), plain = World.new(1)
  hold(edit painted, :snow, pasture, 1)
  run_for(edit plain, 1)
  expect warmth(painted, pasture) <= 20 and warmth(plain, pasture) > 80
  expect warmth(painted, pasture + vec2(15, 0)) == warmth(plain, pasture + vec2(15, 0))
}

test "a quick stroke leaves snow all along it" {
  var world = World.new(1), stroke = Touch.new(:snow, vec2(60, 55))
  stroke.drag_to(vec2(110, 55))
  world.touch(stroke)
  expect every x in 60..110 { world.ground.squares.at(vec2(F32(x), 55)).whiteness() == 1 }
}

test "a breeze blows the way that it was dragged, cools the air, and dies down" {
  var world = World.new(1), stroke = Touch.new(:breeze, pasture + vec2(0, 10))
  before = warmth(world, pasture)
  stroke.drag_to(pasture - vec2(0, 10))
  world.touch(stroke)
  for _ in 0..3 { world.step() }
  expect world.air.weather.at(pasture).wind.y < -10 and warmth(world, pasture) < before - 30

  run_for(edit world, 12)
  expect world.air.parcels.at(pasture).gust.length() < 0.5
}

test "parting the clouds warms the ground, and melts snow faster" {
  var sunny = World.new(1), plain = World.new(1)
  hold(edit sunny, :sun, pasture, 1)
  hold(edit sunny, :sun, great_drift, 3)
  run_for(edit plain, 4)
  expect warmth(sunny, pasture) > warmth(plain, pasture) + 20
  expect sunny.ground.squares.at(great_drift).layers()
    < plain.ground.squares.at(great_drift).layers() - 0.7
}

test "summer shrinks the snow, and winter brings it back" {
  set_time_limit(120s)
  var world = World.new(1)
  early = world.ground.snow_cover()
  run_for(edit world, 200)
  expect early * 0.2 < world.ground.snow_cover() < early * 0.6

  run_for(edit world, 55)
  expect world.ground.snow_cover() > 0.95

  run_for(edit world, 105)
  expect early * 0.8 < world.ground.snow_cover() < early * 1.4
}

// ## The flies and the herd together

fn count(world: World, activity: Activity) -> Int {
  world.herd.members.count(deer => deer.activity == activity)
}

fn bites(world: World) -> Int { world.ledger.deer.sum(deer => deer.bites) }
fn aloft(world: World) -> List<Fly> { world.swarm.flies.filter(fly => fly.wings.is_aloft) }

test "warm spells drive the herd onto the snow, and cool ones let it back to graze" {
  set_time_limit(120s)
  seed = each(1, 2, 228)
  var world = World.new(seed), trips = 0, is_away = false, most_huddled = 0
  for _ in 0..130 {
    run_for(edit world, 1)
    most_huddled = max(most_huddled, count(world, :huddling))
    if count(world, :cooling) > 42 { is_away = true }
    if is_away and count(world, :foraging) > 55 { (trips, is_away) = (trips + 1, false) }
  }

  expect trips == 2 and most_huddled > 8
}

test "flies wait along the edge of the snow, and leave the deer on it alone" {
  var world = World.new(1)
  run_for(edit world, 22)
  waiting = world.swarm.flies.filter(fly => fly.errand == :waiting)
  at_edge = waiting.count(fly => world.ground.refuges().any(at => (at - fly.at).length() < 12))
  expect waiting.size > 100 and at_edge > waiting.size * 9 / 10

  for _ in 0..150 {
    before = world.ledger.deer
    world.step()
    for id, deer in world.herd.members {
      if world.air.parcels.at(deer.at).chill == 1 {
        expect world.ledger.deer[id].bites == before[id].bites
      }
    }
  }
}

// The air is kept in coarser squares than the snow is, so it can be warm over a patch's rim.
test "no deer is bitten on white snow all summer, even at its rim" {
  set_time_limit(120s)
  var world = World.new(1), steps_at_warm_rim = 0
  for _ in 0..220 * 30 {
    before = world.ledger.deer
    world.step()
    for id, deer in world.herd.members {
      if world.ground.squares.at(deer.at).whiteness() < 1 { continue }
      expect world.ledger.deer[id].bites == before[id].bites
      if warmth(world, deer.at) >= 80 { steps_at_warm_rim += 1 }
    }
  }

  expect steps_at_warm_rim > 1_000 and bites(world) > 5_000
}

// Counts the flies that pass from one side of a line of longitude to the other, in 20 seconds.
fn count_crossings(edit world: World, x: F32) -> Int {
  var crossed = 0
  for _ in 0..20 * 30 {
    flies = world.swarm.flies
    world.step()
    for id, before in flies {
      if before.errand != :unhatched and (before.at.x < x) != (world.swarm.flies[id].at.x < x) {
        crossed += 1
      }
    }
  }

  crossed
}

test "a wall that's painted across the valley in a few seconds keeps the flies from passing" {
  set_time_limit(120s)
  x: F32 = each(61, 100, 110)
  var walled = World.new(1), open = World.new(1), stroke = Touch.new(:snow, vec2(x, 0))
  for step in 1..=200 {
    stroke.drag_to(vec2(x, F32(step) / 2))
    walled.touch(stroke)
    stroke.from = stroke.to
    walled.step()
    open.step()
  }

  expect every y in 0..100 {
    every offset in -3..3 { walled.ground.is_white(vec2(x + F32(offset), F32(y))) }
  }

  expect count_crossings(edit walled, x) == 0 and count_crossings(edit open, x) > 500
}

// Counts the passes that flies make at some of the deer, and the bites that come of them.
data Attacks { passes: Int = 0, bites: Int = 0 }

test "a fly that reaches a hemmed-in deer is far less likely to bite it" {
  set_time_limit(120s)
  var world = World.new(1), hemmed_in = Attacks {}, alone = Attacks {}
  for _ in 0..15 * 30 {
    before = world.ledger.deer
    world.step()
    hunters = aloft(world).filter(fly => fly.errand == :hunting)
    for id, deer in world.herd.members {
      if 1 <= deer.crowd <= 4 { continue }
      edit attacks = if deer.crowd > 4 { hemmed_in } else { alone }
      attacks.passes += hunters.count(fly => (fly.at - deer.at).length() < 1)
      attacks.bites += world.ledger.deer[id].bites - before[id].bites
    }
  }

  expect hemmed_in.passes > 1_000 and alone.bites > 100
  expect hemmed_in.bites * alone.passes * 4 < alone.bites * hemmed_in.passes
}

test "a gale keeps the flies off the herd" {
  var windy = World.new(1), still = World.new(1)
  for _ in 0..300 {
    for x in [70, 90] {
      for y in [40, 58] { windy.touch(Touch.new(:breeze, vec2(F32(x), F32(y)))) }
    }

    windy.step()
    still.step()
  }

  expect bites(windy) < bites(still) / 4
}

test "gray weather grounds the flies, and a sunbeam wakes those that it falls on" {
  var world = World.new(1)
  run_for(edit world, 48)
  sleeper = world.swarm.flies.first_where(
    fly => fly.is_chilled() and world.air.parcels.at(fly.at).chill < 0.01
  ) else panic("none is chilled")
  expect aloft(world).size < 600

  before = aloft(world).count(fly => (fly.at - sleeper.at).length() < 10)
  hold(edit world, :sun, sleeper.at, 1)
  expect aloft(world).count(fly => (fly.at - sleeper.at).length() < 10) > before + 10
}

test "the flies' limits are spread over all of 8 to 13 °C" {
  limits = World.new(1).swarm.flies.map(fly => fly.wings.limit)
  expect limits.min() == 80 and limits.max() == 130
  expect every limit in 80..=130 { limits.count(other => other == limit) > 40 }
}

test "under any handling, flies rise only in warm air, and bite only the deer beside them" (
  seed: u8,
  strokes: [(Tool, u8, u8); 4],
) {
  set_time_limit(120s)
  var world = World.new(seed)
  for (tool, x, y) in strokes {
    for _ in 0..90 {
      (flies, ledger) = (world.swarm.flies, world.ledger)
      world.touch(Touch.new(tool, vec2(F32(x) * 0.8 - 20, F32(y) * 0.5 - 14)))
      world.step()
      expect_lawful_step(flies, ledger, world)
    }
  }
}

test "the same holds in every season of two years, with and without handling" {
  set_time_limit(5m)
  is_handled = each(false, true)
  var world = World.new(1), rng = random.new(1), takeoffs = Map<(Int, Stage), Int>()
  while world.season.year < 3 {
    // The viewer goes for the flies, since most of the valley has none.
    touch = Touch.new(Tool.all[rng.below(3)], world.swarm.flies[rng.below(swarm.places)].at)
    for _ in 0..60 {
      (flies, ledger) = (world.swarm.flies, world.ledger)
      if is_handled { world.touch(touch) }
      world.step()
      expect_lawful_step(flies, ledger, world)
      for id, before in flies {
        if world.swarm.flies[id].wings.is_aloft and not before.wings.is_aloft {
          takeoffs.get_or_insert((world.season.year, world.season.stage()), 0) += 1
        }
      }
    }
  }

  for stage in [Stage.early_summer, :high_summer, :late_summer] {
    expect (takeoffs.get((1, stage)) else 0) > 100 and (takeoffs.get((2, stage)) else 0) > 100
  }
}

fn expect_lawful_step(flies: [Fly], ledger: Ledger, world: World) {
  bitten =
    List.filled_by(world.ledger.deer.size, id => id).filter(id => new_bites(id, ledger, world) > 0)
  for id, deer in world.herd.members {
    expect (deer.activity == :foraging) == (world.ledger.deer[id].urge == :graze)
  }

  var biters = List<Vec2>()
  for id, before in flies {
    fly = world.swarm.flies[id]
    if before.errand == :unhatched and fly.errand != :unhatched {
      expect warmth(world, fly.at) >= before.wings.limit
    }

    expect (fly.errand == :unhatched) == (world.ledger.flies[id].energy == 0)
    expect fly.wings.limit == before.wings.limit
    if fly.wings.is_aloft and not before.wings.is_aloft {
      expect warmth(world, before.at) >= before.wings.limit
    }

    if not fly.wings.is_aloft and before.errand != :unhatched { expect fly.at == before.at }
    if world.ledger.flies[id].blood_drunk > ledger.flies[id].blood_drunk {
      expect fly.wings.is_aloft
      expect bitten.any(deer => (world.herd.members[deer].at - before.at).length() < 2)
      biters.push(before.at)
    }
  }

  // Each bite that a deer counts is one that a fly beside it took, and the viewer sees it land.
  expect biters.size == bites(world) - ledger.deer.sum(deer => deer.bites)
  for id in bitten {
    deer = world.herd.members[id]
    expect deer.flinch == 1
    expect biters.count(at => (deer.at - at).length() < 2) >= new_bites(id, ledger, world)
  }
}

// A deer that was born in this step isn't in the ledger from `before` it.
fn new_bites(id: Int, before: Ledger, world: World) -> Int {
  world.ledger.deer[id].bites - (before.deer.get(id)?.bites else 0)
}

test "the flies die in winter and are back by summer, and most of the herd comes through fed" {
  set_time_limit(120s)
  var world = World.new(1)
  run_for(edit world, 240)
  expect aloft(world).is_empty()

  run_for(edit world, 25)
  expect world.swarm.flies.all(fly => fly.errand == :unhatched)

  run_for(edit world, 135)
  expect aloft(world).size > 1_000
  expect world.ledger.deer.all(deer => deer.energy > body.starving or not deer.is_alive())
  expect world.ledger.deer[..84].count(deer => deer.is_alive()) >= 78
}

test "deer wade in a tarn, unless there's snow on it" {
  var world = World.new(1)
  tarn = vec2(119, 42)
  expect world.ground.wading_depth(tarn) > 1 and world.ground.wading_depth(pasture) == 0
  hold(edit world, :snow, tarn, 1)
  expect world.ground.wading_depth(tarn) == 0
}

// ## Losses and births

test "a deer that starves dies where it stands, and the rest go on without it" {
  set_time_limit(120s)
  var world = World.new(1)
  run_starving(edit world, [1], 29)
  expect world.herd.living().size == 84
  run_starving(edit world, [1], 2)
  expect world.herd.living_ids() == List.filled_by(84, id => id).filter(id => id != 1)

  (deer, remains) = (world.herd.members[1], world.ledger.deer[1])
  run_for(edit world, 45)
  expect world.herd.members[1] == deer and world.ledger.deer[1] == remains
  expect remains.bites > 0 and world.herd.living().size == 84 - 1
}

test "with no deer left, the seasons and the tools go on" {
  set_time_limit(120s)
  var world = World.new(1)
  run_starving(edit world, List.filled_by(84, id => Size(id)), 31)
  expect world.herd.living().is_empty()
  total = bites(world)
  hold(edit world, :snow, pasture, 1)
  expect world.ground.is_white(pasture)

  run_for(edit world, 250)
  run_for(edit world, 50)
  expect world.season.year == 2 and world.season.stage() == :early_summer
  expect bites(world) == total and world.herd.living().is_empty() and aloft(world).size > 0
  expect world.years() == [
    Year { number: 1, bites: total, born: 0, died: 84, deer: 0 },
    Year { number: 2, bites: 0, born: 0, died: 0, deer: 0 },
  ]
  expect field.inside(world.herd.survey.heart, 0) == world.herd.survey.heart
}

test "cows are in calf from 213.2 seconds, and calves are born and grow up at 296, and only then" {
  set_time_limit(120s)
  var world = World.new(1), changes = List<Text>()
  for step in 1..=400 * 30 {
    (was, bodies) = (world.herd.members, world.ledger.deer)
    world.step()
    now = world.herd.members
    seconds = (F64(step) / 30.0).to_fixed(1)
    if now.count(deer => deer.is_in_calf) > was.count(deer => deer.is_in_calf) {
      changes.push("in calf at {seconds}")
      for id, deer in now {
        expect deer.is_in_calf == (deer.kind == :cow and bodies[id].energy >= 7_000)
      }
    }

    if now[2].kind != was[2].kind { changes.push("grown at {seconds}") }
    if now.size > was.size {
      changes.push("born at {seconds}")
      expect now.size - was.size == was.count(deer => deer.is_in_calf)
      expect now[2].kind == :cow and now[19].kind == :bull
      expect now[84..].all(deer => deer.kind == :calf)
    }
  }

  expect changes == ["in calf at 213.2", "grown at 296.0", "born at 296.0"]
}

// ## The book of years

// The model counts what happens to each deer in each step, under the year that the almanac shows.
test "the book agrees at every step with a plain tally of bites, births and deaths" {
  set_time_limit(5m)
  var world = World.new(1), tally = List<Year>()
  tally.push(Year { number: 1, bites: 0, born: 0, died: 0, deer: 84 })
  for step in 1..=625 * 30 {
    // Some deer starve in each summer, and one across the turn of the year.
    for (id, from) in [(Size(3), 20), (7, 240), (85, 400)] {
      is_due = step > from * 30 and world.ledger.deer[id].is_alive()
      if is_due { set_energy(edit world.ledger, id, 500) }
    }

    (was, ledger) = (world.herd.members, world.ledger)
    world.step()
    if world.season.year > tally.size {
      expect (step - 260 * 30 - (tally.size - 1) * 360 * 30).abs() <= 1
      tally.push(Year { number: world.season.year, bites: 0, born: 0, died: 0, deer: 0 })
    }

    edit year = tally[tally.size - 1]
    for id, deer in world.herd.members {
      year.bites += new_bites(id, ledger, world)
      if id >= was.size { year.born += 1 }
      if id < was.size and was[id].is_alive() and not deer.is_alive() { year.died += 1 }
    }

    year.deer = world.herd.living().size
    expect world.years() == tally
  }

  expect tally.size == 3 and tally[0].died >= 1 and tally[1].died >= 2 and tally[1].born > 0
}

// ## Starving deer

// It takes a deer up to half a second to notice the grass, and about as long again to slow down.
test "untouched, no starving deer runs on over good grazing, in two years" {
  set_time_limit(5m)
  var world = World.new(1), steps_running = Map<Int, Int>(), steps_eating = 0
  while world.season.year < 3 or world.season.progress < 0.36 {
    world.step()
    for id, deer in world.herd.members {
      is_starving_on_food = deer.is_alive()
        and world.ledger.deer[id].energy <= 1_000
        and world.ground.squares.at(deer.at).food() >= 0.25
      edit steps = steps_running.get_or_insert(id, 0)
      steps = if is_starving_on_food and deer.speed() > 2 { steps + 1 } else { 0 }
      expect steps <= 45
      if is_starving_on_food and steps == 0 { steps_eating += 1 }
    }
  }

  expect steps_eating > 1_000
}

// ## How near calves keep

// How far each living calf is from its living mother, at each second of a year's summer. A starving
// one goes for food wherever she is, so it's left out.
fn gaps_in_summer(edit world: World, year: Int) -> List<F32> {
  while world.season.year < year or world.season.stage() == :thaw { world.step() }
  var gaps = List<F32>()
  while world.season.stage() != :winter {
    for id, calf in world.herd.members {
      if calf.kind != :calf or not calf.is_alive() or world.ledger.deer[id].energy <= 1_000 {
        continue
      }

      mother = world.herd.members[calf.mother else panic("a calf has no mother")]
      if mother.is_alive() { gaps.push((calf.at - mother.at).length()) }
    }

    run_for(edit world, 1)
  }

  gaps
}

test "untouched, calves keep near their mothers through each of the first three summers" {
  set_time_limit(10m)
  var world = World.new(each(1, 2))
  for year in 1..=3 {
    gaps = gaps_in_summer(edit world, year)
    expect gaps.size > 1_000
    expect gaps.count(gap => gap <= 10) * 100 >= gaps.size * 75
    expect gaps.count(gap => gap > 20) * 100 <= gaps.size * 5
  }
}

// ## What the viewer's care comes to

type Care = untouched | melted | fanned

// The deepest snow in each block of the valley that has any.
fn drifts(world: World) -> List<Vec2> {
  squares = world.ground.squares
  List.filled_by(40, k => vec2(F32(k % 8), F32(k / 8)) * 20).filter_map(corner => {
    block = List.filled_by(400, k => corner + vec2(F32(k % 20), F32(k / 20)) + 0.5)
    block.filter(at => squares.at(at).snow.depth > 0).max_by(at => squares.at(at).snow.depth)
  })
}

// The Sun is held on the snow alone, since it would wake more flies if it were held everywhere.
fn four_years(care: Care, seed: Int) -> List<Year> {
  var world = World.new(seed), snowy = List<Vec2>()
  while world.season.year < 5 {
    is_summer = world.time.floor_mod(360.0) >= 100.0 and world.season.stage() != :winter
    if care == :melted and is_summer {
      if world.steps % 15 == 0 { snowy = drifts(world) }
      for at in snowy { world.touch(Touch.new(:sun, at)) }
      if world.time.floor_mod(360.0) > 140.0 and world.steps % 300 == 0 {
        expect world.ground.snow_cover() == 0
      }
    }

    if care == :fanned { world.touch(Touch.new(:breeze, world.herd.survey.heart)) }
    world.step()
  }

  world.years()[..4]
}

test "untouched, the herd lasts, and it dwindles without snow and grows in a breeze" {
  set_time_limit(20m)
  seed = each(1, 2)
  untouched = four_years(:untouched, seed)
  expect untouched.all(year => 60 <= year.deer <= 140)
  expect untouched.sum(year => year.born) > 0 and untouched.sum(year => year.died) > 0

  usual = untouched[2..].sum(year => year.deer)
  expect four_years(:melted, seed)[2..].sum(year => year.deer) * 5 <= usual * 4
  expect four_years(:fanned, seed)[2..].sum(year => year.deer) > usual
}
