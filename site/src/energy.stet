// All of the energy in the deer, the flies and the flies' eggs, in whole units. Other modules can
// only move it through these methods, so the rules here hold whatever the animals do.
import ./body { Body, Energy }

pub const bite_size = 20
pub const egg_size = 60
pub const fly_capacity = 140

pub type FlyEnergy = Int where 0 <= it <= fly_capacity

// One place in the swarm, which is empty while its energy is 0. `blood_drunk` counts for every fly
// that has had the place.
pub data Belly { energy: FlyEnergy = 0, blood_drunk: Int = 0 }

// `bites` counts all since the opening, and so does `dead`.
pub data Census { bites: Int, living: Int, dead: Int }

// The rule, for the claims of all that holds a ledger: a fly that was alive has gained no more than
// it has drunk. The ledger alone would let a caller empty it, and then fill it again from an egg.
pub spec fn gains_only_blood(was: Belly, now: Belly) -> Bool {
  was.energy == 0 or now.energy - was.energy <= now.blood_drunk - was.blood_drunk
}

// `deer` has all that have ever lived, so each keeps its place and its bites for good. `supplied`
// is all that has come from plants and from the marsh, and `burned` is all that's spent.
pub type Ledger {
  pub readonly deer: List<Body>,
  pub readonly flies: List<Belly>,
  pub readonly eggs: Int = 0,
  supplied: Int = 0,
  burned: Int = 0,
}
  // The flies have drunk exactly what the deer have lost to them.
  claim @flies.sum(fly => fly.blood_drunk) == @deer.sum(deer => deer.blood_lost)
  // No energy appears or vanishes.
  claim @supplied - @burned
    == @deer.sum(deer => deer.energy) + @flies.sum(fly => fly.energy) + @eggs
  claim @eggs >= 0
  // Only a bite costs a deer blood or adds to its sting, and only a moment of life fades the sting
  // or changes the deer's mind.
  claim every method except [bite, nourish] {
    every k, was in old @deer { k < @deer.size and body.has_same_past(was, @deer[k]) }
  }
  claim every method except [bite, nourish, pass_step, bear] {
    every k, was in old @deer { k < @deer.size and identical(@deer[k], was) }
  }
  // Nothing more ever happens to the dead.
  claim every method {
    every k, was in old @deer { was.is_alive() or identical(@deer[k], was) }
  }
  // A fly that's alive gains energy only by biting.
  claim every method except [bite] {
    @flies.size == old @flies.size and every k, was in old @flies {
      @flies[k].blood_drunk == was.blood_drunk
        and (was.energy == 0 or @flies[k].energy <= was.energy)
    }
  }

pub fn Ledger.new(fly_places: Size) -> Ledger {
  Ledger { deer: [], flies: List.filled(fly_places, Belly {}) }
}

pub fn Ledger.census(self) -> Census {
  living = @deer.count(deer => deer.is_alive())
  Census { bites: @deer.sum(deer => deer.bites), living, dead: @deer.size - living }
}

pub fn Ledger.add_deer(edit self, energy: Energy) {
  @deer.push(Body.new(energy))
  @supplied += energy
}

// The newborn takes the next place. What it has, its mother has lost.
pub fn Ledger.bear(edit self, mother: Size) {
  require mother < @deer.size, @deer[mother].is_alive()
  spec was = old @deer[mother]
  spec calf = old @deer.size

  claim @deer.size == calf + 1 and body.is_newborn(@deer[calf])
  claim @deer[calf].energy == was.energy / 2
  claim @deer[mother].energy == was.energy - @deer[calf].energy
  claim @deer[mother].steps_starved == was.steps_starved
  claim every k, other in old @deer { k == mother or identical(@deer[k], other) }
  claim @flies == old @flies and @eggs == old @eggs
  claim @supplied == old @supplied and @burned == old @burned
  claim @deer.sum(deer => deer.energy) == (old @deer).sum(deer => deer.energy)

  newborn = @deer[mother].bear()
  @deer.push(newborn)
}

// Returns how much the fly drank, which is less than a whole bite if it's nearly full or the deer
// is nearly empty. If that's nothing, there was no bite.
pub fn Ledger.bite(edit self, fly: Size, deer: Size) -> Int {
  require fly < @flies.size, deer < @deer.size
  spec biter = old @flies[fly]
  spec victim = old @deer[deer]

  claim if biter.energy == 0 {
    result == 0
  } else {
    result == min(bite_size, min(fly_capacity - biter.energy, victim.energy))
  }

  // What the fly gains, this deer loses, and no other animal is touched.
  claim @flies[fly].energy == biter.energy + result and @deer[deer].energy == victim.energy - result
  claim @flies[fly].blood_drunk == biter.blood_drunk + result
  claim @deer[deer].blood_lost == victim.blood_lost + result
  claim every k, other in old @deer { k == deer or identical(@deer[k], other) }
  claim every k, other in old @flies { k == fly or @flies[k] == other }

  // The deer feels the bite, and has yet to weigh it.
  spec felt = if result > 0 { 1 } else { 0 }
  claim @deer[deer].bites == victim.bites + felt
  claim @deer[deer].sting == body.stung(victim.sting, felt) and @deer[deer].urge == victim.urge

  blood = min(bite_size, min(fly_capacity - @flies[fly].energy, @deer[deer].energy))
  if blood == 0 or @flies[fly].energy == 0 { return 0 }
  @deer[deer].suffer_bite(blood)
  @flies[fly].energy += blood
  @flies[fly].blood_drunk += blood
  blood
}

// A moment of one deer's life, after which it decides what to do. Returns how much of the food it
// had room for.
pub fn Ledger.nourish(edit self, deer: Size, food: Energy, effort: Energy) -> Energy {
  require deer < @deer.size, @deer[deer].is_alive()
  spec was = old @deer[deer]

  claim result == min(food, body.full - was.energy)
  claim @deer[deer].energy == max(was.energy + result - effort, 0)
  claim body.has_weighed(was, @deer[deer])
  claim every k, other in old @deer { k == deer or identical(@deer[k], other) }
  claim @flies == old @flies
  claim if @deer[deer].energy <= body.starving or @deer[deer].sting == 0 {
    @deer[deer].urge == :graze
  }

  eaten = min(food, @deer[deer].hunger())
  spent = min(effort, @deer[deer].energy + eaten)
  @deer[deer].live(eaten, spent)
  @deer[deer].decide()
  @supplied += eaten
  @burned += spent
  eaten
}

// A step passes for one deer. If it dies, whatever it still had counts as burned.
pub fn Ledger.pass_step(edit self, deer: Size) {
  require deer < @deer.size, @deer[deer].is_alive()
  claim @deer.size == old @deer.size and body.has_passed_step((old @deer)[deer], @deer[deer])
  claim every k, other in old @deer { k == deer or identical(@deer[k], other) }
  claim @flies == old @flies and @eggs == old @eggs and @supplied == old @supplied

  had = @deer[deer].energy
  @deer[deer].pass_step()
  @burned += had - @deer[deer].energy
}

// A fly that spends all that it has dies, and leaves its place empty.
pub fn Ledger.tire(edit self, fly: Size, effort: FlyEnergy) {
  require fly < @flies.size
  claim @flies[fly].energy == max(old @flies[fly].energy - effort, 0)
  claim identical(@deer, old @deer)
    and every k, other in old @flies { k == fly or @flies[k] == other }

  spent = min(effort, @flies[fly].energy)
  @flies[fly].energy -= spent
  @burned += spent
}

// A fly only lays if it will have something left to live on.
pub fn Ledger.lay(edit self, fly: Size) {
  require fly < @flies.size
  claim @eggs == old @eggs + (if old @flies[fly].energy > egg_size { egg_size } else { 0 })
  claim @flies[fly].energy == old @flies[fly].energy - (@eggs - old @eggs)
  claim identical(@deer, old @deer)
    and every k, other in old @flies { k == fly or @flies[k] == other }

  if @flies[fly].energy <= egg_size { return }
  @flies[fly].energy -= egg_size
  @eggs += egg_size
}

// The marsh feeds some larvae by itself, so the flies can come back from any loss.
pub fn Ledger.breed_in_marsh(edit self, count: u16) {
  claim @eggs == old @eggs + Int(count) * egg_size
  claim identical(@deer, old @deer) and @flies == old @flies

  @eggs += Int(count) * egg_size
  @supplied += Int(count) * egg_size
}

// Returns false if the place is taken, or there's no egg.
pub fn Ledger.hatch(edit self, fly: Size) -> Bool {
  require fly < @flies.size
  claim result == (old @flies[fly].energy == 0 and old @eggs >= egg_size)
  claim if result { @flies[fly].energy == egg_size } else { identical(self, old self) }
  claim if result { @eggs == old @eggs - egg_size }
  claim identical(@deer, old @deer)
    and every k, other in old @flies { k == fly or @flies[k] == other }

  if @flies[fly].energy > 0 or @eggs < egg_size { return false }
  @flies[fly].energy = egg_size
  @eggs -= egg_size
  true
}
