// All of the deer, and what each does in a step. The files in herd/ have the details.
import random { Rng }
import shading { Vec2, vec2 }
import ./air { Air }
import ./body { Body }
import ./deer { Activity, Deer, Kind }
import ./energy { Ledger }
import ./field
import ./ground { Ground }
import ./herd/plan { Outlook, is_calf_of }
import ./herd/survey { Survey }

// The herd opens with this many deer, and calving stops when it has the most.
pub const head_count = 84
const most_deer = 140
const breeding_energy = 7_000

// Each deer eats, breathes and thinks once in this many steps, which is twice a second.
const steps_per_thought = 15
const steps_per_survey = 30
const energy_per_forage: F32 = 720

// A deer's id is its place in `members` and in the ledger, and is one less than its number. The
// dead keep theirs, so no id ever comes to mean another deer.
pub type Herd { pub readonly members: List<Deer>, pub readonly survey: Survey, rng: Rng }
  // No deer ever takes another for its mother.
  claim every method {
    every id, was in old @members { id < @members.size and @members[id].mother == was.mother }
  }

pub fn Herd.new(edit ledger: Ledger, pasture: Vec2, seed: Int) -> Herd {
  proved require ledger.deer.is_empty()
  claim result.members.size == head_count and ledger.deer.size == head_count
  claim every deer in result.members { deer.activity == :grazing and deer.is_alive() }
  claim every deer in ledger.deer { deer.bites == 0 and deer.is_alive() }

  var rng = random.new(seed), members = List<Deer>()
  for id in 0..head_count {
    offset = field.sunflower(id, head_count) * vec2(23, 15)
    mother = if kind_of(id) == :calf { some(id - 1) } else { none }
    members.push(Deer.new(kind_of(id), F32(rng.float()), pasture + offset, mother: mother))
    ledger.add_deer(rng.between(6_800, 8_000))
  }

  Herd { members, survey: Survey.new(pasture), rng }
}

// In the first herd, each calf comes just after its mother.
fn kind_of(id: Int) -> Kind {
  match id % 7 {
    0 => :bull
    2 | 5 => :calf
    else => :cow
  }
}

pub fn Herd.living(self) -> List<Deer> { @members.filter(deer => deer.is_alive()) }

pub fn Herd.living_ids(self) -> List<Int> {
  var ids = List<Int>()
  for id, deer in @members {
    if deer.is_alive() { ids.push(id) }
  }

  ids
}

pub fn Herd.flinch(edit self, id: Int) { @members[id].flinch = 1 }

// Of the 30 steps in a second, each deer has two.
pub spec fn has_turn(id: Int, step: Int) -> Bool { (step + id) % 15 == 0 }

// Whether a deer is at its food just when its body has chosen to be.
pub spec fn obeys(deer: Deer, body: Body) -> Bool {
  (deer.activity == :grazing) == (body.urge == :graze)
}

// Whether the herd and the ledger have the same deer, and the same ones of them alive.
pub spec fn matches(members: [Deer], bodies: [Body]) -> Bool {
  members.size == bodies.size
    and every id, deer in members { deer.is_alive() == bodies[id].is_alive() }
}

pub spec fn count_living(members: [Deer]) -> Int { members.count(deer => deer.is_alive()) }

// A step passes for each deer, and those that have starved for long enough die.
pub fn Herd.age(edit self, edit ledger: Ledger, edit ground: Ground, time: F64) {
  proved require matches(@members, ledger.deer)
  claim @members.size == old @members.size and matches(@members, ledger.deer)
  claim ledger.flies == old ledger.flies
  claim every id, was in old ledger.deer { body.has_aged(was, ledger.deer[id]) }
  claim every id, was in old @members { @members[id].activity == was.activity }
  claim count_living(@members) <= count_living(old @members)

  for id in 0..@members.size {
    if not @members[id].is_alive() { continue }
    ledger.age(id)
    if ledger.deer[id].is_alive() { continue }
    edit deer = @members[id]
    deer.die(time)
    if deer.kind == :bull { ground.drop_antler(deer.at, deer.facing) }
  }
}

// As winter begins, the cows that are fat enough are in calf.
pub fn Herd.conceive(edit self, ledger: Ledger) {
  proved require matches(@members, ledger.deer)
  claim @members.size == old @members.size and count_living(@members) == count_living(old @members)
  claim every id, was in old @members {
    is_in_calf = was.is_alive() and was.kind == :cow and ledger.deer[id].energy >= 7_000
    identical(@members[id], Deer { ..was, is_in_calf })
  }

  for id in 0..@members.size {
    edit deer = @members[id]
    deer.is_in_calf = deer.kind == :cow and ledger.deer[id].energy >= breeding_energy
  }
}

// As early summer begins, last year's calves grow up.
pub fn Herd.grow_up(edit self) {
  claim @members.size == old @members.size and count_living(@members) == count_living(old @members)
  claim every id, was in old @members {
    number = id + 1
    grown = if number % 4 == 0 { Kind.bull } else { Kind.cow }
    kind = if was.is_alive() and was.kind == :calf { grown } else { was.kind }
    identical(@members[id], Deer { ..was, kind })
  }

  for id in 0..@members.size {
    edit deer = @members[id]
    if deer.is_alive() and deer.kind == :calf {
      deer.kind = if (id + 1) % 4 == 0 { :bull } else { :cow }
    }
  }
}

// Whether a deer has just been born to one that `was` in calf, and has what she has lost. Calves
// come in the order of their mothers, and none in calf is passed over.
spec fn is_born_to(id: Int, members: [Deer], bodies: [Body], was: [Deer], had: [Body]) -> Bool {
  calf = members[id]
  mother = calf.mother else return false
  0 <= mother < was.size
    and was[mother].is_in_calf
    and was[..mother].count(deer => deer.is_in_calf) == id - was.size
    and calf.kind == :calf
    and calf.activity == :grazing
    and not calf.is_in_calf
    and body.is_newborn(bodies[id])
    and bodies[id].energy == had[mother].energy / 2
    and bodies[mother].energy == had[mother].energy - bodies[id].energy
}

// Then each cow in calf bears one, lowest number first, while the herd has room.
pub fn Herd.calve(edit self, edit ledger: Ledger) {
  proved require matches(@members, ledger.deer), count_living(@members) <= 140
  spec elders = old @members.size
  spec born = min((old @members).count(deer => deer.is_in_calf), 140 - count_living(old @members))

  claim @members.size == elders + born and matches(@members, ledger.deer)
  claim count_living(@members) == count_living(old @members) + born
  claim every id in elders..@members.size {
    is_born_to(id, @members, ledger.deer, old @members, old ledger.deer)
  }

  claim every id, was in old @members { identical(@members[id], Deer { ..was, is_in_calf: false }) }
  claim every id, was in old ledger.deer { body.has_only_given(was, ledger.deer[id]) }

  // A birth makes no energy.
  claim ledger.deer.sum(deer => deer.energy) == (old ledger.deer).sum(deer => deer.energy)
  claim ledger.flies == old ledger.flies

  var room = most_deer - @members.count(deer => deer.is_alive())
  for id in 0..@members.size {
    invariant matches(@members, ledger.deer) and room == 140 - count_living(@members) and room >= 0
    invariant @members.size - elders == count_living(@members) - count_living(old @members)
    invariant @members.size - elders
      == min((old @members)[..id].count(deer => deer.is_in_calf), 140 - count_living(old @members))
    invariant every k, was in old @members {
      identical(@members[k], Deer { ..was, is_in_calf: was.is_in_calf and k >= id })
    }

    invariant every k, was in old ledger.deer {
      if k < id { body.has_only_given(was, ledger.deer[k]) } else { identical(ledger.deer[k], was) }
    }

    invariant every k in elders..@members.size {
      is_born_to(k, @members, ledger.deer, old @members, old ledger.deer)
        and (@members[k].mother else 0) < id
    }

    invariant ledger.deer.sum(deer => deer.energy) == (old ledger.deer).sum(deer => deer.energy)

    if not replace(edit @members[id].is_in_calf, false) or room == 0 { continue }
    (mother, quirk) = (@members[id], F32(@rng.float()))
    beside = field.inside(mother.at + mother.facing.perpendicular() * 1.5, 3)
    @members.push(Deer.new(:calf, quirk, beside, mother: id))
    ledger.bear(id)
    room -= 1
  }
}

pub fn Herd.step(
  edit self,
  edit ledger: Ledger,
  edit ground: Ground,
  edit air: Air,
  step: Int,
  seconds: F32,
) {
  proved require matches(@members, ledger.deer)
  claim @members.size == old @members.size and matches(@members, ledger.deer)
  claim ledger.flies == old ledger.flies and count_living(@members) == count_living(old @members)

  // Each living deer takes its turn to weigh its own hunger and sting, and then acts on its choice.
  claim every id, was in old ledger.deer {
    if was.is_alive() and has_turn(id, step) {
      body.has_weighed(was, ledger.deer[id]) and obeys(@members[id], ledger.deer[id])
    } else {
      identical(ledger.deer[id], was) and @members[id].activity == (old @members)[id].activity
    }
  }

  if step % steps_per_survey == 1 { @survey.update(@living(), ground) }

  // Each deer looks only at these, so a long history doesn't slow it down.
  living = @living_ids()
  for id in 0..@members.size {
    invariant every k, was in old ledger.deer {
      if k < id and was.is_alive() and has_turn(k, step) {
        body.has_weighed(was, ledger.deer[k]) and obeys(@members[k], ledger.deer[k])
      } else {
        identical(ledger.deer[k], was) and @members[k].activity == (old @members)[k].activity
      }
    }

    if not @members[id].is_alive() { continue }
    if (step + id) % steps_per_thought == 0 {
      live(@members[id], id, edit ledger, edit ground, edit air)
      @plan(id, ledger.deer[id], ground, living)
    }

    neighbors = @members[id].sense(@members, living)
    @members[id].walk(neighbors, seconds, is_starving: ledger.deer[id].is_starving())
  }
}

// The energy that a deer spends on each thought, besides what it spends on moving. These amounts
// are what makes a summer with snow better for the herd than one without.
table upkeep(activity: Activity) -> F32 {
  :cooling             => 10
  :grazing or :fleeing => 24
  :huddling            => 60
}

// A deer can't eat on the run, and gets little when it's hemmed in or has its mind on flies.
fn live(deer: Deer, id: Int, edit ledger: Ledger, edit ground: Ground, edit air: Air) {
  attention: F32 = if deer.is_too_fast_to_eat() {
    0
  } else if deer.activity == :grazing {
    1
  } else {
    0.25
  }

  appetite = min(F32(ledger.deer[id].hunger()) / 500, 1)
  muzzle = deer.at + deer.facing * deer.kind.size
  forage = ground.crop(muzzle, 0.11 * attention * appetite / (1 + deer.crowd * 0.4))
  food = (forage * energy_per_forage).to_int_clamped(0, body.full)
  effort = (upkeep(deer.activity) + deer.speed() * 2.5).to_int_clamped(0, body.full)
  _ = ledger.nourish(id, food, effort)
  ground.soil(deer.at)
  air.breathe(muzzle, 0.5 + deer.speed() * 0.06)
}

// Nothing else sets a deer's activity or its goal.
fn Herd.plan(edit self, id: Int, body: Body, ground: Ground, living: [Int]) {
  require 0 <= id < @members.size
  proved require body.urge == :graze or not body.is_starving()
  claim @members.size == old @members.size and obeys(@members[id], body)
  claim every k, other in old @members { k == id or identical(@members[k], other) }

  // A plan moves no deer, so a calf has to walk to its mother.
  claim identical(@members[id], Deer {
    ..(old @members)[id],
    activity: @members[id].activity,
    goal: @members[id].goal,
  })

  // When both want shelter, a calf makes for its mother. If she has left for the snow, so has it,
  // and it stops on none that's far from her.
  claim every k, mother in old @members {
    now = @members[id]
    if is_calf_of(old @members, id, k) and body.urge == :shelter {
      (mother.activity == :grazing or identical(now.goal, mother.at + mother.velocity))
        and (now.is_away() or not mother.is_away())
        and (now.activity != :cooling or (mother.at - now.at).length() < 6)
    }
  }

  outlook = Outlook { members: @members, living, survey: @survey, ground }
  chosen = outlook.plan_for(id, body, edit @rng)
  (@members[id].activity, @members[id].goal) = (chosen.activity, chosen.goal)
}
