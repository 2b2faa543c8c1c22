// All of the flies: how they hatch, find a deer, bite, lay and die.
import random { Rng }
import shading { Vec2, direction, smoothstep }
import ./air { Air }
import ./body
import ./deer { Deer }
import ./energy { Ledger }
import ./field { Field }
import ./fly { Fly }
import ./ground { Ground }
import ./herd { Herd, count_living }
import ./tempo { steps_per_second }
import ./wings

pub const places = 4200
const opening_count = 2400

// Each fly thinks five times a second.
const steps_per_thought = steps_per_second / 5
const sight: F32 = 4
const bite_reach: F32 = 1.8
const laying_energy = 100

// Each second the marsh adds this many eggs, unless it already holds plenty.
const marsh_eggs = 14
const plenty_of_eggs = 1_500

// A fly's place in `flies` is also its place in the ledger. `hosts` has the nearest deer to each
// place, if one is in sight. `banks` are where eggs are laid and hatch.
pub type Swarm { pub readonly flies: List<Fly>, hosts: Field<Host?>, banks: List<Vec2>, rng: Rng }
  claim @flies.size == places

data Host { id: Int, nearness: F32 }

pub fn Swarm.new(edit ledger: Ledger, ground: Ground, air: Air, seed: Int) -> Swarm {
  claim identical(ledger.deer, old ledger.deer)

  var rng = random.stream(seed, 1)
  flies = List.filled_by(places, _ => {
    Fly.new(rng.between(wings.lowest_limit, wings.highest_limit), F32(rng.float()))
  })

  banks = ground.landmarks().filter(at => ground.squares.at(at).shore < 3)
  var swarm = Swarm { flies, hosts: Field.filled_by(1, _ => none), banks, rng }

  // These have been out for a while, so they won't all tire together.
  ledger.breed_in_marsh(opening_count)
  for id in 0..opening_count {
    swarm.hatch(id, swarm.nursery(), edit ledger)
    ledger.tire(id, swarm.rng.between(0, 40))
    swarm.flies[id].feel_air(air)
  }

  swarm
}

// A random place in the wet ground by the water.
fn Swarm.nursery(edit self) -> Vec2 {
  bank = @banks[@rng.below(@banks.size)]
  field.inside(bank + direction(F32(@rng.float()) * 7) * (F32(@rng.float()) * 7), 1)
}

fn Swarm.hatch(edit self, id: Int, at: Vec2, edit ledger: Ledger) {
  if ledger.hatch(id) { (@flies[id].at, @flies[id].errand) = (at, :hunting) }
}

pub fn Swarm.step(
  edit self,
  edit ledger: Ledger,
  edit herd: Herd,
  ground: Ground,
  air: Air,
  step: Int,
  seconds: F32,
) {
  // No fly's limit changes, and none takes off unless the air where it sat has reached that limit.
  claim every id, was in old @flies {
    wings.keeps_limit(was.wings, @flies[id].wings, air.warmth_at(was.at))
  }

  claim ledger.flies.size == old ledger.flies.size
  claim every id, was in old ledger.flies { energy.gains_only_blood(was, ledger.flies[id]) }

  // A fly that's down neither bites nor moves, though a new one may hatch anywhere.
  claim every id, was in old ledger.flies {
    if id < places and not @flies[id].wings.is_aloft {
      ledger.flies[id].blood_drunk == was.blood_drunk
    }
  }

  claim every id, was in old @flies {
    if was.errand != :unhatched and not @flies[id].wings.is_aloft {
      identical(@flies[id].at, was.at)
    }
  }

  // All that the swarm does to a deer is to bite it, and never while it stands on snow.
  claim ledger.deer.size == old ledger.deer.size
  claim every id, was in old ledger.deer { body.is_only_bitten(was, ledger.deer[id]) }
  claim every id, was in old ledger.deer { was.is_alive() or identical(ledger.deer[id], was) }
  claim herd.members.size == old herd.members.size
  claim count_living(herd.members) == count_living(old herd.members)
  claim every id, deer in old herd.members {
    identical(herd.members[id], Deer { ..deer, flinch: herd.members[id].flinch })
  }

  claim every id, deer in old herd.members {
    if id < ledger.deer.size and ground.is_white(deer.at) {
      identical(ledger.deer[id], (old ledger.deer)[id])
    }
  }

  if step % steps_per_second == 0 and ledger.eggs < plenty_of_eggs * energy.egg_size {
    ledger.breed_in_marsh(marsh_eggs)
  }

  if step % steps_per_thought == 0 { @spot_hosts(herd) }
  time = F32(step % 100_000) * seconds
  for id in 0..places {
    invariant ledger.flies.size == old ledger.flies.size
    invariant every k, was in old ledger.flies { k < id or ledger.flies[k] == was }
    invariant every k, was in old ledger.flies { energy.gains_only_blood(was, ledger.flies[k]) }
    invariant every k, was in old ledger.flies {
      if k < id and not @flies[k].wings.is_aloft { ledger.flies[k].blood_drunk == was.blood_drunk }
    }

    if (step + id) % steps_per_thought == 0 {
      @flies[id].patience -= seconds * steps_per_thought
      @think(id, edit ledger, edit herd, ground, air, time)
    }

    @flies[id].drift(air, seconds)
  }
}

fn Swarm.spot_hosts(edit self, herd: Herd) {
  @hosts.cells.fill(none)
  for id, deer in herd.members {
    if not deer.is_alive() { continue }
    @hosts.brush(deer.at, sight, (edit host, nearness) => {
      if nearness > (host?.nearness else 0) { host = Host { id, nearness } }
    })
  }
}

fn Swarm.think(
  edit self,
  id: Int,
  edit ledger: Ledger,
  edit herd: Herd,
  ground: Ground,
  air: Air,
  time: F32,
) {
  if @flies[id].errand == :unhatched {
    if not @rng.chance(0.004) { return }
    at = @nursery()
    if @flies[id].can_bear(air.warmth_at(at)) { @hatch(id, at, edit ledger) }
    return
  }

  @tire(id, edit ledger, air)
  @flies[id].feel_air(air)
  match @flies[id].errand {
    :unhatched => return
    :hunting => @hunt(id, edit ledger, edit herd, ground, air, time)
    :waiting => if @flies[id].patience <= 0 or @prey_of(id, herd, ground, air) is not none {
      @flies[id].errand = :hunting
    }
    :sated => if @flies[id].patience <= 0 {
      @flies[id].errand = if ledger.flies[id].energy >= laying_energy { :laying } else { :hunting }
    }
    :laying => @return_to_water(id, edit ledger, time)
  }

  if @flies[id].wings.is_aloft { @flies[id].skirt_cold(air, edit @rng) }
}

// Flying costs more than resting, and snow or frost costs most.
fn Swarm.tire(edit self, id: Int, edit ledger: Ledger, air: Air) {
  is_freezing = air.warmth_at(@flies[id].at) < 30
  strain = if is_freezing { 0.7 } else if @flies[id].wings.is_aloft { 0.1 } else { 0.04 }
  if @rng.chance(strain) { ledger.tire(id, 1) }
  if ledger.flies[id].energy == 0 { @flies[id].errand = :unhatched }
}

// The nearest deer in sight, unless it stands on snow or in air that's too cold for this fly. The
// air's squares are coarser than the snow's, so the air alone would leave a patch's rim open.
fn Swarm.prey_of(self, id: Int, herd: Herd, ground: Ground, air: Air) -> Int? {
  host = try @hosts.at(@flies[id].at)
  place = herd.members[host.id].at
  if ground.is_white(place) or not @flies[id].can_bear(air.warmth_at(place)) { return none }
  host.id
}

fn Swarm.hunt(
  edit self,
  id: Int,
  edit ledger: Ledger,
  edit herd: Herd,
  ground: Ground,
  air: Air,
  time: F32,
) {
  if not @flies[id].wings.is_aloft { return }
  prey = @prey_of(id, herd, ground, air) else return @flies[id].follow_breath(air, time)
  (place, exposure) = (herd.members[prey].at, herd.members[prey].exposure())
  edit biter = @flies[id]
  biter.head_for(place, time)

  // Most passes are shaken off, and a fly that's swept by in a gale can't take hold at all.
  grip = smoothstep(9, 4, air.weather.at(place).wind.length())
  is_landing = (place - biter.at).length() < bite_reach and @rng.chance(F64(exposure * grip) * 0.05)
  if is_landing and ledger.bite(id, prey) > 0 {
    herd.flinch(prey)
    (biter.errand, biter.patience) = (:sated, 4)
    biter.aim = direction(biter.quirk * 70) * 4
  }
}

fn Swarm.return_to_water(edit self, id: Int, edit ledger: Ledger, time: F32) {
  edit mother = @flies[id]
  bank = @banks[id % @banks.size]
  mother.head_for(bank, time)
  if (bank - mother.at).length() < 3 {
    ledger.lay(id)
    mother.errand = :hunting
  }
}
