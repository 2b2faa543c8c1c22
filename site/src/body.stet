// What one deer feels, and what it decides. A Body knows nothing of the weather, the flies or the
// other deer, so its own hunger and the bites that it has had are all that it can weigh.

pub const full = 10_000
pub const starving = 1_000
pub const sting_per_bite = 500

// A deer that's grazing puts up with this much more sting than it has hunger.
pub const patience = 600

pub type Energy = Int where 0 <= it <= full
pub type Urge = graze | shelter

// `sting` is the memory of recent bites, on the same scale as hunger. `bites` and `blood_lost`
// count a whole life.
pub type Body {
  pub readonly energy: Energy,
  pub readonly sting: Energy = 0,
  pub readonly urge: Urge = :graze,
  pub readonly bites: Int = 0,
  pub readonly blood_lost: Int = 0,
}
  // No deer feels more than the bites that it has really had, or hides before its first one.
  claim @sting <= @bites * sting_per_bite
  claim @urge == :graze or @bites > 0

pub fn Body.new(energy: Energy) -> Body {
  claim result.energy == energy and result.bites == 0 and result.blood_lost == 0

  Body { energy }
}

pub fn Body.hunger(self) -> Energy { full - @energy }

// It takes more to drive a deer off its food than to keep it away, so that it doesn't dither.
pub fn Body.decide(edit self) {
  spec hunger = full - old @energy
  spec is_tormented = match old @urge {
    :graze => old @sting > hunger + patience
    :shelter => old @sting * 2 > hunger
  }

  claim (@urge == :shelter) == (is_tormented and @energy > starving)
  claim identical(self, Body { ..old self, urge: @urge })

  // No deer hides until it starves, or from bites that it no longer feels.
  claim if @energy <= starving or @sting == 0 { @urge == :graze }

  bearable = if @urge == :graze { @hunger() + patience } else { @hunger() / 2 }
  @urge = if @sting > bearable and @energy > starving { :shelter } else { :graze }
}

pub fn Body.suffer_bite(edit self, blood: Energy) {
  require blood <= @energy
  claim @energy == old @energy - blood and @blood_lost == old @blood_lost + blood
  claim @bites == old @bites + 1 and @sting == min(old @sting + sting_per_bite, full)

  @energy -= blood
  @blood_lost += blood
  @bites += 1
  @sting = min(@sting + sting_per_bite, full)
}

// A moment of life, in which the deer eats, works and forgets a little of its sting.
pub fn Body.live(edit self, food: Energy, effort: Energy) {
  require food <= full - @energy, effort <= @energy + food
  claim @energy == old @energy + food - effort
  claim @bites == old @bites and @blood_lost == old @blood_lost
  claim @sting < old @sting or @sting == 0

  @energy += food - effort
  @sting = max(@sting - @sting / 30 - 1, 0)
}
