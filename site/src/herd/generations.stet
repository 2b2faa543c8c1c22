// How deer leave the herd and join it: by starving, and by being born.
part of herd

// Calving stops when the herd has this many.
const most_deer = 140
const breeding_energy = 7_000

// A step passes for each deer, and those that have starved for long enough die.
pub fn Herd.pass_step(edit self, edit ledger: Ledger, edit ground: Ground, time: F64) {
  proved require matches(@members, ledger.deer)
  claim @members.size == old @members.size and matches(@members, ledger.deer)
  claim ledger.flies == old ledger.flies
  claim every id, was in old ledger.deer { body.has_passed_step(was, ledger.deer[id]) }
  claim every id, was in old @members { @members[id].activity == was.activity }
  claim count_living(@members) <= count_living(old @members)

  for id in 0..@members.size {
    if not @members[id].is_alive() { continue }
    ledger.pass_step(id)
    if ledger.deer[id].is_alive() { continue }
    edit deer = @members[id]
    deer.die(time)
    if deer.kind == :bull { ground.drop_antler(deer.at, deer.facing) }
  }
}

// As winter begins, the cows that are fat enough are in calf.
pub fn Herd.conceive(edit self, ledger: Ledger) {
  proved require matches(@members, ledger.deer)
  claim @members.size == old @members.size and count_living(@members) == count_living(old @members)
  claim every id, was in old @members {
    is_in_calf = was.is_alive() and was.kind == :cow and ledger.deer[id].energy >= 7_000
    identical(@members[id], Deer { ..was, is_in_calf })
  }

  for id in 0..@members.size {
    edit deer = @members[id]
    deer.is_in_calf = deer.kind == :cow and ledger.deer[id].energy >= breeding_energy
  }
}

// As early summer begins, last year's calves grow up.
pub fn Herd.grow_up(edit self) {
  claim @members.size == old @members.size and count_living(@members) == count_living(old @members)
  claim every id, was in old @members {
    number = id + 1
    grown = if number % 4 == 0 { Kind.bull } else { Kind.cow }
    kind = if was.is_alive() and was.kind == :calf { grown } else { was.kind }
    identical(@members[id], Deer { ..was, kind })
  }

  for id in 0..@members.size {
    edit deer = @members[id]
    if deer.is_alive() and deer.kind == :calf {
      deer.kind = if (id + 1) % 4 == 0 { :bull } else { :cow }
    }
  }
}

// Whether a deer has just been born to one that `was` in calf, and has what she has lost. Calves
// come in the order of their mothers, and none in calf is passed over.
spec fn is_born_to(id: Int, members: [Deer], bodies: [Body], was: [Deer], had: [Body]) -> Bool {
  calf = members[id]
  mother = calf.mother else return false
  0 <= mother < was.size
    and was[mother].is_in_calf
    and was[..mother].count(deer => deer.is_in_calf) == id - was.size
    and calf.kind == :calf
    and calf.activity == :foraging
    and not calf.is_in_calf
    and body.is_newborn(bodies[id])
    and bodies[id].energy == had[mother].energy / 2
    and bodies[mother].energy == had[mother].energy - bodies[id].energy
}

// Then each cow in calf bears one, lowest number first, while the herd has room.
pub fn Herd.calve(edit self, edit ledger: Ledger) {
  proved require matches(@members, ledger.deer), count_living(@members) <= 140
  spec elders = old @members.size
  spec born = min((old @members).count(deer => deer.is_in_calf), 140 - count_living(old @members))

  claim @members.size == elders + born and matches(@members, ledger.deer)
  claim count_living(@members) == count_living(old @members) + born
  claim every id in elders..@members.size {
    is_born_to(id, @members, ledger.deer, old @members, old ledger.deer)
  }

  claim every id, was in old @members { identical(@members[id], Deer { ..was, is_in_calf: false }) }
  claim every id, was in old ledger.deer { body.has_only_given(was, ledger.deer[id]) }

  // A birth makes no energy.
  claim ledger.deer.sum(deer => deer.energy) == (old ledger.deer).sum(deer => deer.energy)
  claim ledger.flies == old ledger.flies

  var room = most_deer - @members.count(deer => deer.is_alive())
  for id in 0..@members.size {
    invariant matches(@members, ledger.deer) and room == 140 - count_living(@members) and room >= 0
    invariant @members.size - elders == count_living(@members) - count_living(old @members)
    invariant @members.size - elders
      == min((old @members)[..id].count(deer => deer.is_in_calf), 140 - count_living(old @members))
    invariant every k, was in old @members {
      identical(@members[k], Deer { ..was, is_in_calf: was.is_in_calf and k >= id })
    }

    invariant every k, was in old ledger.deer {
      if k < id { body.has_only_given(was, ledger.deer[k]) } else { identical(ledger.deer[k], was) }
    }

    invariant every k in elders..@members.size {
      is_born_to(k, @members, ledger.deer, old @members, old ledger.deer)
        and (@members[k].mother else 0) < id
    }

    invariant ledger.deer.sum(deer => deer.energy) == (old ledger.deer).sum(deer => deer.energy)

    if not replace(edit @members[id].is_in_calf, false) or room == 0 { continue }
    (mother, quirk) = (@members[id], F32(@rng.float()))
    beside = field.inside(mother.at + mother.facing.perpendicular() * 1.5, 3)
    @members.push(Deer.new(:calf, quirk, beside, mother: id))
    ledger.bear(id)
    room -= 1
  }
}
