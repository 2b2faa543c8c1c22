import ./deer { Activity }
import ./energy { give_bites, set_energy }
import ./herd/survey { pasture_radius }
import ./season { Season }
import ./snow

// A herd in still weather, with no flies but those that the test works by hand.
type Valley { herd: Herd, ledger: Ledger, ground: Ground, air: Air, steps: Int = 0 }

fn Valley.new(pasture: Vec2) -> Valley {
  var ledger = Ledger.new(1)
  ground = Ground.new()
  herd = Herd.new(edit ledger, pasture, 1)
  Valley { herd, ledger, air: Air.new(ground, Season.at(150.0)), ground }
}

fn Valley.step(edit self) {
  @steps += 1
  @herd.step(edit @ledger, edit @ground, edit @air, @steps, 1.0 / 30.0)
}

fn Valley.run_for(edit self, seconds: u8) {
  for _ in 0..Int(seconds) * 30 { @step() }
}

fn Valley.bite_all(edit self, times: u8) {
  for id in 0..opening_count { give_bites(edit @ledger, id, times) }
}

fn Valley.count(self, activity: Activity) -> Int {
  @herd.members.count(deer => deer.activity == activity)
}

fn Valley.energy(self) -> Int { @ledger.deer.sum(deer => deer.energy) / opening_count }
fn Valley.exposure(self) -> F32 { @herd.members.sum(deer => deer.exposure()) / opening_count }

pub fn replace_deer(edit herd: Herd, id: Int, deer: Deer) { herd.members[id] = deer }

// Whether each of these deer would get a mouthful, if it were on rich grass.
pub fn would_eat(members: [Deer]) -> List<Bool> {
  var valley = Valley.new(vec2(84, 50)), eats = List<Bool>()
  rich = vec2(142, 38)
  for id, deer in members {
    before = valley.ground.squares.at(rich).forage
    over_it = Deer { ..deer, at: rich - deer.facing * deer.kind.size }
    feeding.live(over_it, id, edit valley.ledger, edit valley.ground, edit valley.air)
    eats.push(valley.ground.squares.at(rich).forage < before)
  }

  eats
}

test "a herd that's left in peace grazes, fattens and wears down its pasture" {
  var valley = Valley.new(vec2(84, 50))
  (energy_before, forage_before) =
    (valley.energy(), valley.ground.squares.cells.sum(square => square.forage))
  valley.run_for(20)
  expect valley.count(:foraging) == opening_count
  expect valley.energy() > energy_before + 1_000
  expect valley.ground.squares.cells.sum(square => square.forage) < forage_before - 200
}

test "only the deer that was bitten runs for the snow" {
  var valley = Valley.new(vec2(74, 44))
  give_bites(edit valley.ledger, 3, 24)
  valley.run_for(12)
  expect valley.herd.members[3].activity == :cooling
    and valley.count(:foraging) == opening_count - 1
  expect valley.ground.squares.at(valley.herd.members[3].at).whiteness() == 1
}

test "a herd on the snow goes hungry, dirties it, and comes back to graze" {
  var valley = Valley.new(vec2(74, 44))
  dirt_before = valley.ground.squares.cells.sum(square => square.snow.dirt.sum(dirt => Int(dirt)))
  valley.bite_all(24)
  valley.run_for(12)
  energy_before = valley.energy()
  valley.run_for(8)
  expect valley.count(:cooling) > 75 and 150 < energy_before - valley.energy() < 250
  expect valley.ground.squares.cells.sum(square => square.snow.dirt.sum(dirt => Int(dirt)))
    > dirt_before + 100_000

  valley.run_for(40)
  expect valley.count(:foraging) == opening_count
}

test "with no snow in reach the herd presses together, which shields it and spoils its grazing" {
  var valley = Valley.new(vec2(84, 50))
  for _ in 0..snow.layer_count { valley.ground.step(valley.air, Season.at(150.0), 90) }
  valley.run_for(1)
  (energy_before, exposure_before) = (valley.energy(), valley.exposure())
  valley.bite_all(12)
  valley.run_for(8)
  expect valley.count(:huddling) > 60
  expect valley.exposure() < exposure_before / 2 and valley.energy() < energy_before - 240
}

test "with nothing to eat, cooling costs less than grazing, and huddling more" {
  var valley = Valley.new(vec2(84, 50))
  costs = [Activity.cooling, :foraging, :fleeing, :huddling].map(activity => {
    before = valley.ledger.deer[0].energy
    deer = Deer { ..Deer.new(:cow, 0, vec2(45, 25)), activity }
    feeding.live(deer, 0, edit valley.ledger, edit valley.ground, edit valley.air)
    before - valley.ledger.deer[0].energy
  })

  expect costs == [10, 24, 24, 60]
}

// Takes all that a deer has, and lets 30 seconds pass in which nothing else happens.
fn Valley.kill(edit self, id: Size) {
  _ = @ledger.nourish(id, 0, body.full)
  for _ in 0..900 { @herd.pass_step(edit @ledger, edit @ground, 0.0) }
}

// A deer may be near its mother by chance, but one that follows her picks a mouthful that's exactly
// 2.5 m from where she'll be in a second.
fn Valley.seconds_beside(edit self, calf: Int, mother: Int, seconds: u8) -> Int {
  var beside = 0
  for _ in 0..seconds {
    @run_for(1)
    @herd.plan(calf, @ledger.deer[calf], @ground, @herd.living_ids())
    (mouthful, her) = (@herd.members[calf].goal, @herd.members[mother])
    if ((mouthful - her.at - her.velocity).length() - 2.5).abs() < 0.0001 { beside += 1 }
  }

  beside
}

test "a calf grazes beside its mother, and with the herd once she's dead" {
  set_time_limit(120s)
  var valley = Valley.new(vec2(84, 50))
  expect valley.seconds_beside(2, 1, 20) == 20
  valley.kill(1)
  expect valley.seconds_beside(2, 1, 60) == 0
  expect valley.herd.members[2].activity == :foraging and valley.ledger.deer[2].energy > 7_000
  expect (valley.herd.members[2].at - valley.herd.survey.pasture).length() < pasture_radius + 4
}

test "the dead neither crowd nor push the living" {
  var valley = Valley.new(vec2(84, 50))
  valley.kill(1)
  var moved = copy valley
  moved.herd.members[1].at = vec2(5, 5)
  valley.run_for(5)
  moved.run_for(5)
  expect valley.herd.living() == moved.herd.living()
}

test "a bull leaves an antler where he dies, and a cow or a calf leaves none" {
  var valley = Valley.new(vec2(84, 50))
  for id in [Size(1), 2, 77] { valley.kill(id) }
  expect valley.ground.antlers.map(antler => antler.at) == [valley.herd.members[77].at]
}

// ## Births

// Winter begins, with just these deer fat.
fn Valley.conceive(edit self, fat: [Int]) {
  for id in @herd.living_ids() {
    set_energy(edit @ledger, id, if fat.has(id) { 9_000 } else { 5_000 })
  }

  @herd.conceive(@ledger)
}

fn Valley.calve(edit self) {
  @herd.grow_up()
  @herd.calve(edit @ledger)
}

fn Valley.in_calf(self) -> List<Int> {
  List.filled_by(@herd.members.size, id => id).filter(id => @herd.members[id].is_in_calf)
}

fn Valley.cows(self) -> List<Int> {
  @herd.living_ids().filter(id => @herd.members[id].kind == :cow)
}

test "a cow with 7,000 is in calf, and her calf takes half of what she has by summer" {
  var valley = Valley.new(vec2(84, 50))
  valley.conceive([0, 2])
  give_bites(edit valley.ledger, 3, 4)
  set_energy(edit valley.ledger, 1, 6_999)
  set_energy(edit valley.ledger, 3, 7_000)
  valley.herd.conceive(valley.ledger)
  expect valley.in_calf() == [3]

  set_energy(edit valley.ledger, 3, 5_001)
  valley.calve()
  (calf, newborn) = (valley.herd.members[84], valley.ledger.deer[84])
  expect valley.herd.members.size == 85 and calf.kind == :calf and calf.mother == 3
  expect valley.ledger.deer[3].energy == 2_501 and valley.ledger.deer[3].bites == 4
  expect newborn.energy == 2_500 and newborn.bites == 0 and newborn.sting == 0
  expect valley.in_calf().is_empty()
  expect 1 < (calf.at - valley.herd.members[3].at).length() < 2
  expect valley.seconds_beside(84, 3, 20) == 20
}

test "calves grow up with what they had, and bear nothing that year" {
  var valley = Valley.new(vec2(84, 50))
  valley.conceive([2, 19])
  give_bites(edit valley.ledger, 2, 3)
  valley.kill(5)
  bodies = valley.ledger.deer
  valley.calve()
  expect [2, 19, 5].map(id => valley.herd.members[id].kind) == [:cow, :bull, :calf]
  expect valley.ledger.deer == bodies and valley.herd.living().all(deer => deer.kind != :calf)
  expect valley.seconds_beside(2, 1, 60) == 0
}

test "calving stops at 140 deer, with the lowest numbers first" {
  var valley = Valley.new(vec2(84, 50))
  for count in [48, 7] {
    valley.conceive(valley.cows()[..count])
    valley.calve()
  }

  valley.kill(0)
  expect valley.herd.living().size == 138
  valley.conceive([1, 3, 4])
  valley.calve()
  expect valley.herd.members[139..].map(calf => calf.mother) == [1, 3]
  expect valley.ledger.deer[4].energy == 9_000 and valley.in_calf().is_empty()

  // Room that comes later is too late for her.
  valley.kill(7)
  valley.calve()
  expect valley.herd.living().size == 139
}

test "a cow in calf that dies in the winter bears nothing" {
  var valley = Valley.new(vec2(84, 50))
  valley.conceive([1, 3])
  valley.kill(1)
  valley.calve()
  expect valley.herd.members[84..].map(calf => calf.mother) == [3]
}

// ## Calves and their mothers

// These are ids, so they're Cow 2 and Calf 3.
const cow = 1
const her_calf = 2

fn Valley.place(edit self, id: Int, at: Vec2) {
  edit deer = @herd.members[id]
  (deer.at, deer.goal, deer.velocity) = (at, at, Vec2.zero())
}

fn Valley.gap(self, one: Int, other: Int) -> F32 {
  (@herd.members[one].at - @herd.members[other].at).length()
}

fn Valley.activities(self, ids: [Int]) -> List<Activity> {
  ids.map(id => @herd.members[id].activity)
}

// Leaves these deer well fed, with a full sting.
fn Valley.torment(edit self, ids: [Int]) {
  for id in ids {
    set_energy(edit @ledger, id, body.full)
    give_bites(edit @ledger, id, 20)
  }
}

// Torments them every five seconds.
fn Valley.torment_for(edit self, seconds: u8, ids: [Int]) {
  for _ in 0..seconds / 5 {
    @torment(ids)
    @run_for(5)
  }
}

// Runs the valley, and returns the greatest speed at which a deer's place changed in any step.
fn Valley.top_speed(edit self, id: Int, seconds: u8) -> F32 {
  var top: F32 = 0
  for _ in 0..Int(seconds) * 30 {
    from = @herd.members[id].at
    @step()
    top = max(top, (@herd.members[id].at - from).length() * 30)
  }

  top
}

test "a calf that's parted from its grazing mother goes back to her on foot" {
  var valley = Valley.new(vec2(84, 50))
  valley.place(cow, vec2(100, 50))
  valley.place(her_calf, vec2(60, 50))
  expect valley.top_speed(her_calf, 20) < 6
  expect valley.gap(cow, her_calf) < 6
  expect valley.activities([cow, her_calf]) == [:foraging, :foraging]
}

test "a hungry calf whose mother stays on the snow feeds at its edge, as near to her as it can" {
  set_time_limit(120s)
  var valley = Valley.new(vec2(84, 50))
  valley.place(cow, each(vec2(66, 34), vec2(104, 30), vec2(110, 70)))
  set_energy(edit valley.ledger, her_calf, 1_000)
  valley.torment_for(60, [cow])
  expect valley.activities([cow, her_calf]) == [:cooling, :foraging]
  expect valley.ledger.deer[her_calf].energy > 3_000

  // No square with good food is much nearer to her than the calf is.
  (squares, at) = (valley.ground.squares, valley.herd.members[cow].at)
  expect every index, square in squares.cells {
    square.food() < 0.4 or (squares.center(index) - at).length() > valley.gap(cow, her_calf) - 5
  }
}

test "a calf leaves its dead mother for the herd, and takes up with no other cow" {
  set_time_limit(120s)
  var valley = Valley.new(vec2(84, 50))
  valley.place(cow, vec2(20, 50))
  valley.place(her_calf, vec2(22, 50))
  valley.kill(cow)

  // It does just what a deer that never had a mother would do in its place.
  var stranger = copy valley
  stranger.herd.members[her_calf].mother = none
  valley.run_for(40)
  stranger.run_for(40)
  calf = valley.herd.members[her_calf]
  expect calf.activity == :foraging
    and (calf.at - valley.herd.survey.heart).length() < pasture_radius + 4
  expect valley.gap(cow, her_calf) > 40 and calf.mother == cow
  expect calf.at == stranger.herd.members[her_calf].at
}

// The big island in the west is nearer to the first, and the northern one to the second.
fn Valley.part_and_torment(edit self, first: Int, second: Int) {
  @place(first, vec2(66, 34))
  @place(second, vec2(94, 32))
  @torment_for(20, [first, second])
  expect @activities([first, second]) == [:cooling, :cooling]
  expect @is_on_island(first, vec2(44, 25))
}

// Whether there's snow all the way from a deer to a place.
fn Valley.is_on_island(self, id: Int, middle: Vec2) -> Bool {
  every k in 0..=40 {
    @ground.is_white(@herd.members[id].at.mix(middle, F32(k) / 40))
  }
}

test "a calf takes its mother's island, though another is nearer" {
  var valley = Valley.new(vec2(84, 50))
  valley.part_and_torment(cow, her_calf)
  expect valley.is_on_island(her_calf, vec2(44, 25)) and valley.gap(cow, her_calf) < 8
}

test "a calf that's on other snow leaves it for its mother's, no faster than any deer runs" {
  var valley = Valley.new(vec2(84, 50))
  valley.place(cow, vec2(44, 25))
  valley.place(her_calf, vec2(125, 76))
  for _ in 0..4 {
    valley.torment([cow, her_calf])
    expect valley.top_speed(her_calf, 5) < 7.2 * 1.1
  }

  expect valley.activities([cow, her_calf]) == [:cooling, :cooling]
  expect valley.gap(cow, her_calf) < 6
}

test "with no snow, a calf huddles beside its mother" {
  var valley = Valley.new(vec2(84, 50))
  for _ in 0..snow.layer_count { valley.ground.step(valley.air, Season.at(150.0), 90) }
  expect valley.ground.snow_cover() == 0
  valley.place(her_calf, vec2(64, 58))
  for _ in 0..2 {
    valley.torment(valley.herd.living_ids())
    valley.run_for(10)
  }

  expect valley.activities([cow, her_calf]) == [:huddling, :huddling]
  expect valley.gap(cow, her_calf) < 6
}

test "a bitten calf whose mother grazes on stays at her side, and doesn't leave for the snow" {
  var valley = Valley.new(vec2(84, 50))
  valley.place(her_calf, vec2(94, 32))
  valley.torment_for(20, [her_calf])
  expect valley.activities([cow, her_calf]) == [:foraging, :huddling]
  expect valley.gap(cow, her_calf) < 6
}

// Deer that are too close push each other away. One cow's luck with the forage varies by a fifth,
// so this adds up eight.
test "a bitten calf doesn't drive its mother off her food" {
  set_time_limit(120s)
  var with_calf = 0, without = 0
  for mother in [1, 4, 8, 11, 15, 18, 50, 78] {
    var followed = Valley.new(vec2(84, 50))
    set_energy(edit followed.ledger, mother, 1_500)
    var alone = copy followed
    alone.herd.members[mother + 1].mother = none
    followed.torment_for(25, [mother + 1])
    alone.torment_for(25, [mother + 1])
    with_calf += followed.ledger.deer[mother].energy
    without += alone.ledger.deer[mother].energy
  }

  expect with_calf > without * 9 / 10
}

test "a calf picks its own snow once it has grown up, or its mother has died" {
  set_time_limit(120s)
  var valley = Valley.new(vec2(84, 50))
  if each(true, false) {
    valley.calve()
    valley.part_and_torment(cow, her_calf)
  } else {
    valley.kill(cow)
    valley.part_and_torment(3, her_calf)
  }

  expect valley.is_on_island(her_calf, vec2(104, 17))
}

test "a newborn takes its mother's island" {
  var valley = Valley.new(vec2(84, 50))
  valley.conceive([cow])
  valley.calve()
  valley.part_and_torment(cow, 84)
  expect valley.is_on_island(84, vec2(44, 25)) and valley.gap(cow, 84) < 8
}

// The calf is held far away, and is hers in one valley and another cow's in the other.
test "a mother neither waits for her calf nor goes back for it" {
  var hers = Valley.new(vec2(84, 50)), others = Valley.new(vec2(84, 50))
  others.herd.members[her_calf].mother = 3
  bitten = each([cow, 3], [her_calf, 0])
  hers.torment(bitten)
  others.torment(bitten)
  for _ in 0..15 * 30 {
    hers.place(her_calf, vec2(150, 90))
    others.place(her_calf, vec2(150, 90))
    hers.step()
    others.step()
    expect hers.herd.members[cow] == others.herd.members[cow]
  }
}

// ## Starving deer

// Runs the valley until a deer is no longer starving, which has to be within this many seconds.
// Returns the farthest that it went from where it was.
fn Valley.recover(edit self, id: Int, seconds: F32) -> F32 {
  (from, deadline) = (@herd.members[id].at, F32(@steps) + seconds * 30)
  var farthest: F32 = 0
  while @ledger.deer[id].energy <= 1_000 {
    expect F32(@steps) < deadline
    @step()
    farthest = max(farthest, (@herd.members[id].at - from).length())
  }

  farthest
}

test "a starving cow or calf on rich grass stays and eats, and then goes back to the herd" {
  var valley = Valley.new(vec2(84, 50))
  id = each(Size(3), her_calf)
  valley.place(id, vec2(142, 38))
  set_energy(edit valley.ledger, id, 300)
  expect valley.recover(id, 5) <= 6

  set_energy(edit valley.ledger, id, 5_000)
  valley.run_for(20)
  expect (valley.herd.members[id].at - valley.herd.survey.pasture).length() < pasture_radius + 6
}

test "a starving cow in the tarn walks out to the grass" {
  var valley = Valley.new(vec2(84, 50))
  valley.place(3, vec2(119, 42))
  set_energy(edit valley.ledger, 3, 300)
  expect valley.recover(3, 15) < 12
}

// A herd that's put anywhere soon sets off for the best pasture, or for the snow if it's bitten.
test "whatever the herd is doing, a starving deer feeds in time, and as near as it could" (
  start: (u8, u8),
  is_herd_bitten: Bool,
  seconds_before: u8,
  which: u8,
  apart: (u8, u8)?,
) {
  set_time_limit(120s)
  var valley = Valley.new(vec2(26, 18) + vec2(F32(start.0 % 108), F32(start.1 % 64)))
  id = Size(which) % opening_count
  if is_herd_bitten {
    valley.torment(valley.herd.living_ids().filter(other => other != id))
  }

  valley.run_for(1 + seconds_before % 6)
  if apart is some((x, y)) {
    valley.place(id, vec2(3, 3) + vec2(F32(x % 154), F32(y % 94)))
  }

  set_energy(edit valley.ledger, id, 700)

  // This goes by grass that's well above good, which a deer can't eat down in a mouthful or two.
  (squares, at) = (valley.ground.squares, valley.herd.members[id].at)
  var nearest: F32 = 1_000
  for index, square in squares.cells {
    if square.food() >= 0.5 {
      nearest = min(nearest, (squares.center(index) - at).length())
    }
  }

  expect valley.recover(id, 30) < nearest + 8
}

test "a starving cow that comes off the snow to a thin strip of grass doesn't dither beside it" {
  var valley = Valley.new(vec2(33, 19))
  valley.torment(valley.herd.living_ids().filter(id => id != 3))
  valley.run_for(1)
  set_energy(edit valley.ledger, 3, 700)
  expect valley.recover(3, 30) < 20
}

test "with no good grazing anywhere, a starving cow or calf goes where a hungry one would" {
  var buried = Valley.new(vec2(84, 50))
  for at in buried.ground.landmarks() {
    for _ in 0..8 { buried.ground.heap_snow(at, 8, 8) }
  }

  expect buried.ground.squares.cells.all(square => square.layers() == 8)
  buried.run_for(2)
  id = each(Size(3), her_calf)
  goals = [body.Energy(500), 3_000].map(energy => {
    var valley = copy buried
    set_energy(edit valley.ledger, id, energy)
    valley.herd.plan(id, valley.ledger.deer[id], valley.ground, valley.herd.living_ids())
    valley.herd.members[id].goal
  })

  expect goals[0] == goals[1]
  mother = buried.herd.members[cow]
  expect id != her_calf or ((goals[0] - mother.at - mother.velocity).length() - 2.5).abs() < 0.0001
}
