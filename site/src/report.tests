fn report(stage: Stage, herd: HerdCount, hunting: Int) -> Report {
  flies = FlyCount { hunting, fed: 0, waiting: 0, chilled: 0 }
  Report {
    year: 1,
    stage,
    celsius: 0,
    snow_percent: 0,
    herd,
    flies,
    blood_lost: 0,
    blood_drunk: 0,
    followed: none,
  }
}

test "the headline follows what most of the herd is doing" {
  calm = HerdCount { grazing: 84, huddling: 0, fleeing: 0, cooling: 0 }
  expect report(:high_summer, calm, 20).headline().starts_with("Few flies")
  expect report(:thaw, calm, 20).headline().starts_with("The islands")
  expect report(:high_summer, HerdCount { ..calm, fleeing: 40 }, 900)
    .headline()
    .ends_with("for the snow.")
  expect report(:high_summer, HerdCount { ..calm, huddling: 40 }, 900)
    .headline()
    .starts_with("Bitten deer")
  expect report(:high_summer, HerdCount { ..calm, cooling: 40 }, 20)
    .headline()
    .starts_with("The flies are down")
}

test "the report gives the air that the deer stand in, and the followed deer's own body" {
  world = World.new(1)
  summary = Report.of(world, 9)
  expect summary.celsius == 18
  expect summary.followed?.kind == :calf
    and summary.followed?.body.energy == world.ledger.deer[9].energy
}
