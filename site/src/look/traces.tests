import ../air { Air }
import ../season { Season }
import ../world { World }

test "relics come to light as the snow melts" {
  var ground = Ground.new(), early = List<Limb>(), late = List<Limb>()
  add_relics(edit early, ground)
  summer = Season.at(150.0)
  for _ in 0..6 { ground.step(Air.new(ground, summer), summer, 45) }
  add_relics(edit late, ground)

  // At first there are just three antlers, in the shallowest snow.
  expect early.size == shed_antler.size * 3 and late.size > shed_antler.size * 8
}

fn drawn(ground: Ground) -> List<Limb> {
  var all = List<Limb>()
  add_relics(edit all, ground)
  all
}

fn drawn_near(ground: Ground, at: Vec2) -> List<Limb> {
  drawn(ground).filter(limb => (limb.from.at.xy() - at).length() < 3)
}

// The time is in seconds from the opening.
fn run_until(edit world: World, time: F64) {
  while world.time < season.opening_time + time { world.step() }
}

// Only a bull that has died in this winter may have left an antler on top of its snow.
fn expect_relics_hidden(world: World) {
  late = world.herd.members.filter(deer => {
    deer.kind == :bull and (deer.died_at else 0.0) > world.time - (257.0 - 213.2)
  })

  expect drawn(world.ground).all(limb => {
    limb.from.color == old_bone and late.any(bull => (limb.from.at.xy() - bull.at).length() < 1.3)
  })
}

test "each winter hides every relic, and an antler shows again when that snow has melted" {
  set_time_limit(5m)
  var world = World.new(1)
  place = vec2(28.9, 85.3)
  run_until(edit world, 210.0)
  antler = drawn_near(world.ground, place)
  expect antler.size == shed_antler.size and world.ground.squares.at(place).layers() < 0.1

  run_until(edit world, 257.0)
  expect_relics_hidden(world)
  expect 1.4 < world.ground.squares.at(place).layers() < 1.6

  while world.ground.squares.at(place).layers() >= 0.2 {
    expect drawn_near(world.ground, place).is_empty()
    world.step()
  }

  expect drawn_near(world.ground, place).size == shed_antler.size
  run_until(edit world, 400.0)
  expect drawn_near(world.ground, place) == antler

  for winter in 1..3 {
    run_until(edit world, 257.0 + F64(winter) * season.year_seconds)
    expect_relics_hidden(world)
  }

  expect world.ground.antlers.size * shed_antler.size > drawn(world.ground).size
}

// Each relic's square and layer, in the order that they're drawn.
const sites = [
  (51, 29, 0), (43, 29, 1), (49, 23, 2), (42, 27, 3), (118, 80, 0), (117, 77, 1), (119, 77, 2),
  (129, 75, 3), (106, 20, 0), (105, 19, 1), (101, 15, 2), (18, 87, 0), (28, 85, 1), (21, 87, 2),
  (74, 85, 0), (72, 83, 1), (142, 19, 0), (9, 38, 0),
]

// A plain model of one relic. `whole` is how it looks on bare ground, and `melted_out` is the share
// of that which has come to light. `buried_by` is the snow that has fallen on it since, and is
// still there.
data Watched {
  at: Vec2,
  layer: Int,
  whole: List<Limb>,
  depth: Int = snow.deepest,
  melted_out: F32 = 0,
  buried_by: Int = 0,
}

fn watch_relics() -> List<Watched> {
  var bare = Ground.new(), all = List<Watched>()
  summer = Season.at(150.0)
  for _ in 0..snow.layer_count { bare.step(Air.new(bare, summer), summer, 900) }
  var rest = drawn(bare)
  for (x, y, layer) in sites {
    size = if rest[0].from.color == wood { arrow.size } else { shed_antler.size }
    all.push(Watched { at: vec2(F32(x), F32(y)) + 0.5, layer, whole: rest[..size] })
    rest.remove_range(0, size)
  }

  expect rest.is_empty()
  all
}

fn Watched.follow(edit self, ground: Ground) {
  square = ground.squares.at(@at)
  if @melted_out > 0 { @buried_by = max(@buried_by + square.snow.depth - @depth, 0) }
  if @buried_by == 0 {
    @melted_out = smoothstep(0.9, 0.5, square.layers() - F32(@layer))
  }

  @depth = square.snow.depth
}

// A relic that's partly hidden is drawn smaller, about its own place.
fn Watched.expect_drawn_as(self, limbs: [Limb]) {
  share = limbs[0].from.radius / @whole[0].from.radius
  expect share <= @melted_out + 0.001
  if @buried_by == 0 { expect share >= @melted_out - 0.001 }
  for index, limb in limbs {
    whole = @whole[index]
    for (joint, unhidden) in [(limb.from, whole.from), (limb.to, whole.to)] {
      off = joint.at.xy() - @at.mix(unhidden.at.xy(), share)
      expect off.length() <= (1 - share) * 0.71 + 0.001
    }
  }
}

type Site = Int where 0 <= it < sites.size
type Spell = paint(Site, hundredths: u8) | thaw(seconds: u8) | snowfall(tenths: u8)

test "in any weather, just the relics that have melted out and aren't under new snow are drawn" (
  first_thaws: [u8; 6],
  spells: List<Spell>,
) {
  set_time_limit(5m)
  var ground = Ground.new(), relics = watch_relics()
  (summer, winter) = (Season.at(150.0), Season.at(335.0))
  (warm, cold) = (Air.new(ground, summer), Air.new(ground, winter))
  for edit relic in relics { relic.follow(ground) }
  for spell in first_thaws.map(seconds => Spell.thaw(seconds)) + spells {
    match spell {
      :paint(site, hundredths) => ground.heap_snow(relics[site].at, 8, F32(hundredths) / 100)
      :thaw(seconds) => ground.step(warm, summer, F32(seconds))
      :snowfall(tenths) => ground.step(cold, winter, F32(tenths) / 10)
    }

    var rest = drawn(ground)
    for edit relic in relics {
      relic.follow(ground)
      if relic.melted_out == 0 or relic.buried_by * 5 >= snow.layer_depth { continue }
      expect rest.size >= relic.whole.size
      relic.expect_drawn_as(rest[..relic.whole.size])
      rest.remove_range(0, relic.whole.size)
    }

    expect rest.size == 0
  }
}

// ## Dead bulls' antlers

// The middle of a square of bare pasture, far from any old relic.
const grave = vec2(90.5, 58.5)

fn paint(edit ground: Ground, layers: F32) {
  goal = ground.squares.at(grave).layers() + layers
  while ground.squares.at(grave).layers() < goal { ground.heap_snow(grave, 8, 0.01) }
}

fn melt(edit ground: Ground, layers: F32) {
  summer = Season.at(150.0)
  air = Air.new(ground, summer)
  goal = ground.squares.at(grave).layers() - layers
  while ground.squares.at(grave).layers() > goal { ground.step(air, summer, 1) }
}

test "a bull's antler lies on top of painted snow, and sinks, is buried and shows again" {
  var ground = Ground.new()
  expect ground.squares.at(grave).layers() == 0
  paint(edit ground, 2)
  ground.drop_antler(grave, direction(1))
  antler = drawn_near(ground, grave)
  expect antler == shed_antler.map(stroke => stroke.limb(grave, direction(1), 1))

  paint(edit ground, 0.25)
  expect drawn_near(ground, grave).is_empty()
  melt(edit ground, 0.27)
  expect drawn_near(ground, grave) == antler
  melt(edit ground, 1)
  expect drawn_near(ground, grave) == antler
  paint(edit ground, 0.25)
  expect drawn_near(ground, grave).is_empty()

  // The next one to fall there lies on the new snow, and doesn't bring the first to light.
  ground.drop_antler(grave, direction(2))
  expect drawn_near(ground, grave) == shed_antler.map(stroke => stroke.limb(grave, direction(2), 1))
}

test "the 31st antler takes the place of the first, and the old relics all stay" {
  var ground = Ground.new()
  old_relics = drawn(ground)
  places = List.filled_by(32, k => vec2(3 + F32(k) * 4.9, 55))
  for count in 1..=32 {
    ground.drop_antler(places[count - 1], direction(0))
    latest = places[max(count - 30, 0)..count]
    expect drawn(ground)
      == old_relics
        + latest.flat_map(at => shed_antler.map(stroke => stroke.limb(at, direction(0), 1)))
  }
}
