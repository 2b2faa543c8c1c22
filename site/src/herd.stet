// All of the deer, and what each does in a step. The files in herd/ have the details.
import random { Rng }
import shading { Vec2, vec2 }
import ./air { Air }
import ./body { Body }
import ./deer { Deer, Kind }
import ./energy { Ledger }
import ./field
import ./ground { Ground }
import ./herd/feeding
import ./herd/plan { Outlook, is_calf_of }
import ./herd/survey { Survey }
import ./tempo { steps_per_second }

part herd/generations

// The herd opens with this many deer.
pub const opening_count = 84

// Each deer eats, breathes and thinks twice a second.
const steps_per_thought = steps_per_second / 2
const steps_per_survey = steps_per_second

// A deer's id is its place in `members` and in the ledger, and is one less than its number. The
// dead keep theirs, so no id ever comes to mean another deer.
pub type Herd { pub readonly members: List<Deer>, pub readonly survey: Survey, rng: Rng }
  // No deer ever takes another for its mother.
  claim every method {
    every id, was in old @members { id < @members.size and @members[id].mother == was.mother }
  }

pub fn Herd.new(edit ledger: Ledger, pasture: Vec2, seed: Int) -> Herd {
  proved require ledger.deer.is_empty()
  claim result.members.size == opening_count and ledger.deer.size == opening_count
  claim every deer in result.members { deer.activity == :foraging and deer.is_alive() }
  claim every deer in ledger.deer { deer.bites == 0 and deer.is_alive() }

  var rng = random.new(seed), members = List<Deer>()
  for id in 0..opening_count {
    offset = field.sunflower(id, opening_count) * vec2(23, 15)
    mother = if kind_of(id) == :calf { some(id - 1) } else { none }
    members.push(Deer.new(kind_of(id), F32(rng.float()), pasture + offset, mother: mother))
    ledger.add_deer(rng.between(6_800, 8_000))
  }

  Herd { members, survey: Survey.new(pasture), rng }
}

// In the first herd, each calf comes just after its mother.
fn kind_of(id: Int) -> Kind {
  match id % 7 {
    0 => :bull
    2 | 5 => :calf
    else => :cow
  }
}

pub fn Herd.living(self) -> List<Deer> { @members.filter(deer => deer.is_alive()) }

pub fn Herd.living_ids(self) -> List<Int> {
  var ids = List<Int>()
  for id, deer in @members {
    if deer.is_alive() { ids.push(id) }
  }

  ids
}

pub fn Herd.flinch(edit self, id: Int) { @members[id].flinch = 1 }

// Of the 30 steps in a second, each deer has two.
pub spec fn has_turn(id: Int, step: Int) -> Bool { (step + id) % 15 == 0 }

// Whether a deer is after food just when its body has chosen that.
pub spec fn obeys(deer: Deer, body: Body) -> Bool {
  (deer.activity == :foraging) == (body.urge == :graze)
}

// Whether the herd and the ledger have the same deer, and the same ones of them alive.
pub spec fn matches(members: [Deer], bodies: [Body]) -> Bool {
  members.size == bodies.size
    and every id, deer in members { deer.is_alive() == bodies[id].is_alive() }
}

pub spec fn count_living(members: [Deer]) -> Int { members.count(deer => deer.is_alive()) }

pub fn Herd.step(
  edit self,
  edit ledger: Ledger,
  edit ground: Ground,
  edit air: Air,
  step: Int,
  seconds: F32,
) {
  proved require matches(@members, ledger.deer)
  claim @members.size == old @members.size and matches(@members, ledger.deer)
  claim ledger.flies == old ledger.flies and count_living(@members) == count_living(old @members)

  // Each living deer takes its turn to weigh its own hunger and sting, and then acts on its choice.
  claim every id, was in old ledger.deer {
    if was.is_alive() and has_turn(id, step) {
      body.has_weighed(was, ledger.deer[id]) and obeys(@members[id], ledger.deer[id])
    } else {
      identical(ledger.deer[id], was) and @members[id].activity == (old @members)[id].activity
    }
  }

  if step % steps_per_survey == 1 { @survey.update(@living(), ground) }

  // Each deer looks only at these, so a long history doesn't slow it down.
  living = @living_ids()
  for id in 0..@members.size {
    invariant every k, was in old ledger.deer {
      if k < id and was.is_alive() and has_turn(k, step) {
        body.has_weighed(was, ledger.deer[k]) and obeys(@members[k], ledger.deer[k])
      } else {
        identical(ledger.deer[k], was) and @members[k].activity == (old @members)[k].activity
      }
    }

    if not @members[id].is_alive() { continue }
    if (step + id) % steps_per_thought == 0 {
      feeding.live(@members[id], id, edit ledger, edit ground, edit air)
      @plan(id, ledger.deer[id], ground, living)
    }

    neighbors = @members[id].sense(@members, living)
    @members[id].walk(ledger.deer[id], neighbors, seconds)
  }
}

// Nothing else sets a deer's activity or its goal.
fn Herd.plan(edit self, id: Int, body: Body, ground: Ground, living: [Int]) {
  require 0 <= id < @members.size
  proved require body.urge == :graze or not body.is_starving()
  claim @members.size == old @members.size and obeys(@members[id], body)
  claim every k, other in old @members { k == id or identical(@members[k], other) }

  // A plan moves no deer, so a calf has to walk to its mother.
  claim identical(@members[id], Deer {
    ..(old @members)[id],
    activity: @members[id].activity,
    goal: @members[id].goal,
  })

  // When both want shelter, a calf makes for its mother. If she has left for the snow, so has it,
  // and it stops on none that's far from her.
  claim every k, mother in old @members {
    now = @members[id]
    if is_calf_of(old @members, id, k) and body.urge == :shelter {
      (mother.activity == :foraging or identical(now.goal, mother.at + mother.velocity))
        and (now.is_away() or not mother.is_away())
        and (now.activity != :cooling or (mother.at - now.at).length() < 6)
    }
  }

  outlook = Outlook { members: @members, living, survey: @survey, ground }
  chosen = outlook.plan_for(id, body, edit @rng)
  (@members[id].activity, @members[id].goal) = (chosen.activity, chosen.goal)
}
