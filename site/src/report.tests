import shading { vec2 }
import ./deer { Activity }
import ./energy { give_bites, set_energy }
import ./herd
import ./world { ledger_of, replace_deer, run_for, run_starving }

fn report(stage: Stage, herd: HerdCount, hunting: Int) -> Report {
  flies = FlyCount { hunting, fed: 0, waiting: 0, chilled: 0 }
  Report {
    year: 1,
    stage,
    celsius: 0,
    snow_percent: 0,
    deer: 84,
    starving: 0,
    herd,
    flies,
    blood_lost: 0,
    blood_drunk: 0,
    years: [],
    followed: none,
  }
}

test "the headline follows what most of the herd is doing" {
  calm = HerdCount { grazing: 84, huddling: 0, fleeing: 0, cooling: 0, roaming: 0 }
  expect report(:high_summer, calm, 20).headline().starts_with("Few flies")
  expect report(:thaw, calm, 20).headline().starts_with("The islands")
  expect report(:high_summer, HerdCount { ..calm, fleeing: 40 }, 900)
    .headline()
    .ends_with("for the snow.")
  expect report(:high_summer, HerdCount { ..calm, huddling: 40 }, 900)
    .headline()
    .starts_with("Bitten deer")
  expect report(:high_summer, HerdCount { ..calm, cooling: 40 }, 20)
    .headline()
    .starts_with("The flies are down")
}

test "of 84 deer, over 15 that run or huddle are news, and so are over 30 that cool" {
  warm = "The air is warm, and flies are following the herd's breath."
  for (huddling, fleeing, cooling, hunting, headline) in [
    (15, 0, 0, 500, warm),
    (0, 0, 30, 500, warm),
    (0, 0, 31, 500, "The deer go hungry on the snow, while flies wait along its edge."),
    (0, 0, 31, 499, "The flies are down, and hunger draws the deer off the snow."),
    (16, 15, 0, 500, "Bitten deer press into the middle of the herd."),
    (16, 16, 0, 500, "The bites are too much. The herd breaks for the snow."),
  ] {
    grazing = 84 - huddling - fleeing - cooling
    doing = HerdCount { grazing, huddling, fleeing, cooling, roaming: 0 }
    expect report(:high_summer, doing, hunting).headline() == headline
  }
}

test "the report gives the air that the deer stand in, and the followed deer's own body" {
  world = World.new(1)
  summary = Report.of(world, 9)
  expect summary.celsius == 18
  expect summary.followed?.kind == :calf
    and summary.followed?.body.energy == world.ledger.deer[9].energy
}

test "the headline goes by shares of the herd, whatever its size, until it's gone" {
  huddle = HerdCount { grazing: 0, huddling: 16, fleeing: 0, cooling: 0, roaming: 0 }
  expect report(:high_summer, huddle, 900).headline().starts_with("Bitten deer")
  expect Report { ..report(:high_summer, huddle, 900), deer: 140 }.headline().starts_with("The air")
  expect Report {
    ..report(:high_summer, HerdCount { ..huddle, huddling: 5 }, 900),
    deer: 10,
  }.headline().starts_with("Bitten deer")

  expect Report { ..report(each(Stage.winter, :thaw), huddle, 0), deer: 0 }.headline()
    == "The herd is gone. Reload to begin again."
}

test "the headline tells of hunger once a fifth of the herd is starving, whatever else goes on" {
  calm = HerdCount { grazing: 100, huddling: 0, fleeing: 0, cooling: 0, roaming: 0 }
  doing = each(
    calm,
    HerdCount { ..calm, grazing: 20, huddling: 80 },
    HerdCount { ..calm, grazing: 20, fleeing: 80 },
    HerdCount { ..calm, grazing: 20, cooling: 80 },
  )

  fed = Report { ..report(each(Stage.all), doing, each(20, 900)), deer: 100 }
  expect Report { ..fed, starving: 20 }.headline() == "Hunger is thinning the herd."
  expect Report { ..fed, starving: 19 }.headline() == fed.headline()
  expect not fed.headline().starts_with("Hunger")
}

test "the last deer starves under the headline of hunger, and then the herd is gone" {
  set_time_limit(120s)
  var world = World.new(1)
  run_starving(edit world, List.filled_by(83, id => Size(id)), 31)
  expect Report.of(world, none).deer == 1
  expect not Report.of(world, none).headline().starts_with("Hunger")
  run_starving(edit world, [83], 1)
  expect Report.of(world, none).headline() == "Hunger is thinning the herd."
  run_starving(edit world, [83], 30)
  expect Report.of(world, none).headline() == "The herd is gone. Reload to begin again."
}

// The page's world, this long after the opening. README.md's example uses it too.
fn untouched(seconds: u16) -> World {
  var world = World.new(1)
  run_for(edit world, seconds)
  world
}

fn card(world: World, id: Int) -> List<Text> {
  deer = Report.of(world, id).followed else panic("no card")
  deer.notes() + [deer.verdict()]
}

test "a card tells a deer that runs for the snow from one that waits on it" {
  world = untouched(12)
  expect card(world, 3) == ["The bites win. Running for the snow."]
  expect card(world, 0) == ["Waiting on the snow for the sting to fade."]
}

test "a starving deer is counted, and its card counts down its seconds" {
  var world = World.new(1)
  run_starving(edit world, [1, 5], 20)
  summary = Report.of(world, none)
  expect summary.deer == 84 and summary.starving == 2
  expect card(world, 1) == ["Starving: 10 s left", "Too hungry to care about bites."]
  expect card(world, 5)[..2] == ["Calf of Cow 5", "Starving: 10 s left"]

  set_energy(edit ledger_of(edit world), 1, 1_001)
  expect Report.of(world, none).starving == 1 and card(world, 1).size == 1
  set_energy(edit ledger_of(edit world), 1, 1_000)
  expect card(world, 1)[0] == "Starving: 30 s left"
}

test "a card stays with its own deer through deaths, and the totals of energy never fall" {
  set_time_limit(120s)
  var world = World.new(1), last = Report.of(world, 77)
  for starved in [1, 77] {
    for _ in 0..31 {
      run_starving(edit world, [Size(starved)], 1)
      summary = Report.of(world, 77)
      expect summary.blood_lost == summary.blood_drunk and summary.blood_lost >= last.blood_lost
      expect summary.followed?.id == 77 and summary.followed?.kind == :bull
      expect summary.followed?.body == world.ledger.deer[77]
      expect (summary.followed?.body.bites else -1) >= (last.followed?.body.bites else 0)
      herd_count = summary.herd
      expect herd_count.grazing + herd_count.huddling + herd_count.running() + herd_count.cooling
        == summary.deer
      last = summary
    }

    expect last.deer == (if starved == 1 { 83 } else { 82 }) and last.starving == 0
    expect (card(world, 77) == ["Starved in year 1."]) == (starved == 77)
  }

  run_for(edit world, 240)
  expect world.herd.members.size > 84 and card(world, 77) == ["Starved in year 1."]
  run_starving(edit world, [0], 31)
  expect card(world, 0) == ["Starved in year 2."]
}

test "a cow's card says that she's in calf from winter until she bears, and her calf's names her" {
  set_time_limit(120s)
  var world = untouched(213)
  set_energy(edit ledger_of(edit world), 1, 9_000)
  expect card(world, 1).size == 1
  for seconds in [u16(1), 81] {
    run_for(edit world, seconds)
    expect card(world, 1)[0] == "In calf" and card(world, 2)[0] == "Calf of Cow 2"
  }

  run_for(edit world, 2)
  expect card(world, 1).size == 1 and card(world, 84)[0] == "Calf of Cow 2"
  expect card(world, 2).size == 1 and Report.of(world, 2).followed?.kind == :cow
}

// ## Deer on the move

// The opening's deer are well fed and unbitten, and all want food. The first few are set running.
fn with_runners(count: Int) -> World {
  var world = World.new(1)
  for id in 0..count {
    replace_deer(edit world, id, Deer { ..world.herd.members[id], velocity: vec2(4, 0) })
  }

  world
}

fn in_quiet_summer(world: World) -> Report {
  flies = FlyCount { hunting: 0, fed: 0, waiting: 0, chilled: 0 }
  Report { ..Report.of(world, none), stage: :high_summer, flies }
}

test "deer that run for food aren't grazing, and once they're over half, the herd is moving on" {
  var world = with_runners(43)
  expect in_quiet_summer(world).herd.grazing == 41 and in_quiet_summer(world).herd.running() == 43
  expect in_quiet_summer(world).headline() == "The herd moves on to fresh pasture."
  expect card(world, 0) == ["On the move, looking for food."]
  expect card(world, 43) == ["Grazing in peace."]

  set_energy(edit ledger_of(edit world), 0, 500)
  expect in_quiet_summer(world).herd.grazing == 41 and in_quiet_summer(world).herd.running() == 43
  expect in_quiet_summer(world).headline() == "The herd moves on to fresh pasture."
  expect card(world, 0).last() == "Too hungry to care about bites."

  half = in_quiet_summer(with_runners(42))
  expect half.herd.grazing == 42 and half.herd.running() == 42
  expect half.headline() == "Few flies can take off, so the herd eats while it can."
}

test "deer that run for food change none of the almanac's other sentences" {
  calm = HerdCount { grazing: 50, huddling: 0, fleeing: 0, cooling: 0, roaming: 0 }
  doing = each(
    HerdCount { ..calm, grazing: 84 },
    HerdCount { ..calm, huddling: 34 },
    HerdCount { ..calm, fleeing: 34 },
    HerdCount { ..calm, cooling: 34 },
  )

  standing = Report { ..report(each(Stage.all), doing, each(20, 900)), starving: each(0, 20) }
  moving = Report { ..standing, herd: HerdCount { ..doing, grazing: 0, roaming: doing.grazing } }
  if standing.headline().starts_with("Few flies") {
    expect moving.headline() == "The herd moves on to fresh pasture."
  } else {
    expect moving.headline() == standing.headline()
  }
}

// In quarters of a meter a second.
type Speed = Int where 0 <= it <= 16

test "whatever they do and however fast, only deer that can eat are said to be grazing" (
  doings: [(Activity, Speed); 12],
) {
  set_time_limit(120s)
  var world = World.new(1)
  for id in 0..84 {
    (activity, speed) = doings[id % 12]
    velocity = vec2(0, F32(speed) / 4)
    replace_deer(edit world, id, Deer { ..world.herd.members[id], activity, velocity })
  }

  var grazing = 0, hurrying = 0
  for id, eats in herd.would_eat(world.herd.members) {
    wants_food = world.herd.members[id].activity == :foraging
    if wants_food and eats { grazing += 1 }
    if wants_food and not eats { hurrying += 1 }
    verdict = portrait(world, id).verdict()
    expect (verdict == "Grazing in peace.") == (wants_food and eats)
    expect (verdict == "On the move, looking for food.") == (wants_food and not eats)
  }

  summary = in_quiet_summer(world)
  expect summary.herd.grazing == grazing
  expect hurrying <= 42 or not summary.headline().ends_with("eats while it can.")
}

// ## What a card says of bites

const putting_up = "Still putting up with the bites, to eat."

test "a card speaks of a bite for 10 seconds, and none does once the flies are dead" {
  set_time_limit(120s)
  var world = untouched(260)
  expect world.herd.living_ids().all(id => card(world, id).last() != putting_up)

  // Bull 78 is stopped before each look, in case he's running for food. His sting fades as ever.
  run_for(edit world, 20)
  set_energy(edit ledger_of(edit world), 77, 9_000)
  give_bites(edit ledger_of(edit world), 77, 1)
  for (seconds, verdict, sting) in [(u16(9), putting_up, 264), (2, "Grazing in peace.", 229)] {
    run_for(edit world, seconds)
    replace_deer(edit world, 77, Deer { ..world.herd.members[77], velocity: vec2(0, 0) })
    expect card(world, 77) == [verdict] and world.ledger.deer[77].sting == sting
  }
}

// The model notes the step of each deer's last bite, from its count of them.
test "at every step of a year, a grazing deer's card speaks of bites just if it had one lately" {
  set_time_limit(5m)
  var world = World.new(1), last_bites = Map<Int, Int>(), bothered = 0, eased = 0
  for step in 1..=360 * 30 {
    before = world.ledger.deer
    world.step()
    for id in world.herd.living_ids() {
      (deer, now) = (world.herd.members[id], world.ledger.deer[id])
      if now.bites > (before.get(id)?.bites else 0) { last_bites[id] = step }
      is_eating = deer.activity == :foraging and deer.speed() <= 2 and now.energy > 1_000
      is_recent = last_bites.get(id) is some(last) and step - last < 10 * 30
      verdict = portrait(world, id).verdict()
      expect (verdict == putting_up) == (is_eating and is_recent)
      expect (verdict == "Grazing in peace.") == (is_eating and not is_recent)
      if is_eating and is_recent { bothered += 1 }
      if is_eating and not is_recent and now.sting > 0 { eased += 1 }
    }
  }

  expect bothered > 10_000 and eased > 10_000
}

// ## What a huddling calf's card says

const keeping_close = "The bites win. Keeping close to its mother."

test "a calf that huddles while its mother wants food is keeping close to her" {
  world = untouched(48)
  expect world.herd.members[37].activity == :huddling and world.ledger.deer[36].urge == :graze
  expect card(world, 37) == ["Calf of Cow 37", keeping_close]
}

// A grown deer still has a mother, and a dead mother still has her last activity.
test "just a huddling calf whose living mother wants food is keeping close, and it counts as huddling" {
  var world = World.new(1)
  (mother, young) = (world.herd.members[1], world.herd.members[2])
  for kind in Kind.all {
    for activity in Activity.all {
      for hers in Activity.all {
        for (died_at, speed) in [(some(101.0), F32(0)), (none, 0), (none, 4)] {
          velocity = vec2(speed, 0)
          replace_deer(edit world, 1, Deer { ..mother, activity: hers, died_at, velocity })
          replace_deer(edit world, 2, Deer { ..young, kind, activity })
          is_by_her = kind == :calf and hers == :foraging and died_at is none
          verdict = portrait(world, 2).verdict()
          expect (verdict == keeping_close) == (activity == :huddling and is_by_her)
          expect (verdict == "The bites win. Pressing into the herd.")
            == (activity == :huddling and not is_by_her)
          if is_by_her {
            expect (count_herd(world.herd.living()).huddling == 1) == (activity == :huddling)
          }
        }
      }
    }
  }
}
