// What one deer feels, and what it decides. A Body knows nothing of the weather, the flies or the
// other deer, so its own hunger and the bites that it has had are all that it can weigh.
import ./tempo { steps_per_second }

pub const full = 10_000
pub const starving = 1_000
pub const sting_per_bite = 500

// A deer that wants food puts up with this much more sting than it has hunger.
pub const patience = 600

// A deer dies after starving for 30 seconds on end.
pub const steps_to_die = 30 * steps_per_second

// A bite is recent for 10 seconds.
const recent_steps = 10 * steps_per_second

pub type Energy = Int where 0 <= it <= full
pub type Urge = graze | shelter
pub type Starvation = Int where 0 <= it <= steps_to_die

// `sting` is the memory of recent bites, on the same scale as hunger. `bites` and `blood_lost`
// count a whole life. `steps_starved` counts only the spell that it's in now.
// `steps_bite_is_recent` counts down from its last bite.
pub type Body {
  pub readonly energy: Energy,
  pub readonly sting: Energy = 0,
  pub readonly urge: Urge = :graze,
  pub readonly bites: Int = 0,
  pub readonly blood_lost: Int = 0,
  pub readonly steps_starved: Starvation = 0,
  pub readonly steps_bite_is_recent: Int = 0,
}
  // No deer feels more than the bites that it has really had, or hides before its first one.
  claim @sting <= @bites * sting_per_bite
  claim @urge == :graze or @bites > 0
  // Nor does one recall a bite that it never had.
  claim @steps_bite_is_recent == 0 or (@bites > 0 and 0 < @steps_bite_is_recent <= 300)
  // A deer that rises out of starving for an instant has its whole time again.
  claim @energy <= starving or @steps_starved == 0
  // The dead have nothing left for a fly to take.
  claim @steps_starved < steps_to_die or @energy == 0

// These spec functions are the rules, as the claims here and in the callers state them. No code
// uses them, so a slip in the code can't change them too.

// What a deer should choose, if its last choice was `was`. It takes more to drive a deer off its
// food than to keep it away, so that it doesn't dither.
pub spec fn right_choice(energy: Int, sting: Int, was: Urge) -> Urge {
  hunger = full - energy
  is_tormented = match was {
    :graze => sting > hunger + patience
    :shelter => sting * 2 > hunger
  }

  if is_tormented and energy > starving { :shelter } else { :graze }
}

// Every bite adds as much as any other, until the deer can feel no more.
pub spec fn stung(sting: Int, bites: Int) -> Int { min(sting + bites * sting_per_bite, full) }

// Whether some number of bites, which may be none, is all that has happened to a deer.
pub spec fn is_only_bitten(was: Body, now: Body) -> Bool {
  now.bites >= was.bites
    and now.sting == stung(was.sting, now.bites - was.bites)
    and now.energy == was.energy - (now.blood_lost - was.blood_lost)
    and now.urge == was.urge
    and now.steps_starved == was.steps_starved
}

// In each moment, a deer forgets a thirtieth of its sting and one unit more.
pub spec fn faded(sting: Int) -> Int { max(sting - (sting / 30 + 1), 0) }

// Whether a deer has lived a moment without a bite, and then weighed its hunger against what's left
// of its sting.
pub spec fn has_weighed(was: Body, now: Body) -> Bool {
  now.bites == was.bites
    and now.blood_lost == was.blood_lost
    and now.sting == faded(was.sting)
    and now.urge == right_choice(now.energy, now.sting, was.urge)
    and now.steps_starved == (if now.energy > starving { 0 } else { was.steps_starved })
}

// Whether a step has passed for a deer. Its 900th on end at 1,000 energy or less is its last.
pub spec fn has_passed_step(was: Body, now: Body) -> Bool {
  now.steps_starved == (if was.energy <= 1_000 { min(was.steps_starved + 1, 900) } else { 0 })
    and now.energy == (if now.steps_starved == 900 { 0 } else { was.energy })
    and has_same_past(was, now)
}

pub spec fn has_same_past(was: Body, now: Body) -> Bool {
  now.bites == was.bites
    and now.blood_lost == was.blood_lost
    and now.sting == was.sting
    and now.urge == was.urge
}

// Whether all that has happened to a deer is that it may have given some energy to a calf.
pub spec fn has_only_given(was: Body, now: Body) -> Bool {
  was.energy - was.energy / 2 <= now.energy <= was.energy
    and now.steps_starved == was.steps_starved
    and has_same_past(was, now)
}

pub spec fn is_newborn(body: Body) -> Bool {
  body.bites == 0
    and body.blood_lost == 0
    and body.sting == 0
    and body.urge == :graze
    and body.steps_starved == 0
}

pub fn Body.new(energy: Energy) -> Body {
  claim result.energy == energy and result.bites == 0 and result.blood_lost == 0
  claim result.sting == 0 and result.urge == :graze and result.steps_starved == 0

  Body { energy }
}

pub fn Body.hunger(self) -> Energy { full - @energy }

pub fn Body.is_starving(self) -> Bool { @energy <= starving }
pub fn Body.is_alive(self) -> Bool { @steps_starved < steps_to_die }
pub fn Body.was_just_bitten(self) -> Bool { @steps_bite_is_recent > 0 }

// How long it can go on starving, rounded up.
pub fn Body.seconds_left(self) -> Int { (steps_to_die - @steps_starved).ceil_div(steps_per_second) }

// The sting at which it would change its mind. A starving deer bears any amount.
pub fn Body.bearable(self) -> Energy? {
  claim (result is none) == (@energy <= starving)
  claim every sting in 0..=full {
    (right_choice(@energy, sting, @urge) == :shelter) == (result is some(most) and sting > most)
  }

  if @is_starving() { return none }
  if @urge == :graze { @hunger() + patience } else { @hunger() / 2 }
}

pub fn Body.decide(edit self) {
  claim @urge == right_choice(old @energy, old @sting, old @urge)
  claim identical(self, Body { ..old self, urge: @urge })

  // No deer hides until it starves, or from bites that it no longer feels.
  claim if @energy <= starving or @sting == 0 { @urge == :graze }

  // Nor does one that can afford to leave stand and take all that the flies can give.
  claim if @energy > starving and @sting == full { @urge == :shelter }

  @urge = if @bearable() is some(most) and @sting > most { :shelter } else { :graze }
}

pub fn Body.suffer_bite(edit self, blood: Energy) {
  require blood <= @energy
  claim @energy == old @energy - blood and @blood_lost == old @blood_lost + blood
  claim @bites == old @bites + 1 and @sting == stung(old @sting, 1) and @urge == old @urge

  @energy -= blood
  @blood_lost += blood
  @bites += 1
  @sting = min(@sting + sting_per_bite, full)
  @steps_bite_is_recent = recent_steps
}

// A moment of life, in which the deer eats, works and forgets a little of its sting.
pub fn Body.live(edit self, food: Energy, effort: Energy) {
  require @is_alive(), food <= full - @energy, effort <= @energy + food
  claim @energy == old @energy + food - effort
  claim @bites == old @bites and @blood_lost == old @blood_lost
  claim @sting == faded(old @sting) and @urge == old @urge

  // No sting lasts forever, and no bite is forgotten in a moment.
  claim @sting < old @sting or @sting == 0
  claim if old @sting >= sting_per_bite { @sting * 100 >= old @sting * 96 }

  @energy += food - effort
  if @energy > starving { @steps_starved = 0 }
  @sting = max(@sting - @sting / 30 - 1, 0)
}

// One of the world's steps passes, so its last bite is longer ago, and it has starved for longer.
pub fn Body.pass_step(edit self) {
  require @is_alive()
  claim has_passed_step(old self, self)

  if @steps_bite_is_recent > 0 { @steps_bite_is_recent -= 1 }
  if not @is_starving() { return }
  @steps_starved += 1
  if @steps_starved == steps_to_die { @energy = 0 }
}

// Returns the newborn, which takes half of her energy, rounded down, and nothing else of hers.
pub fn Body.bear(edit self) -> Body {
  claim identical(result, Body { energy: old @energy / 2 })
  claim identical(self, Body { ..old self, energy: old @energy - result.energy })

  calf = Body.new(@energy / 2)
  @energy -= calf.energy
  calf
}
