// Where each deer goes. Its Body has chosen food or shelter, and this finds it some.
import random { Rng }
import shading { Vec2, direction, vec2 }
import ../body { Body }
import ../deer { Activity, Deer, middle_of }
import ../ground { Ground }
import ./survey { Survey, pasture_radius }

// A calf that's on snow this close to its mother has reached her.
const beside_mother: F32 = 6

pub data Plan { activity: Activity, goal: Vec2 }

fn Plan.to_eat(goal: Vec2) -> Plan { Plan { activity: :foraging, goal } }

// All that a deer can go by, besides its own body. `living` has ids.
pub data Outlook { members: [Deer], living: [Int], survey: read Survey, ground: read Ground }

// These are all of the rules, and the first that fits is taken. A starving deer that finds no good
// grazing goes by the later ones, as if it were only hungry.
pub fn Outlook.plan_for(self, id: Int, body: Body, edit rng: Rng) -> Plan {
  deer = @members[id]
  urgent_food = if body.is_starving() { @food_for_starving(deer) } else { none }
  match (urgent_food, deer.mother_to_follow(@members), body.urge) {
    (some(food), _, _) => Plan.to_eat(food)
    (none, some(mother), :graze) => Plan.to_eat(@food_for_calf(id, mother, edit rng))
    (none, some(mother), :shelter) => @shelter_for_calf(id, mother)
    (none, none, :graze) => Plan.to_eat(@food_with_herd(deer, edit rng))
    (none, none, :shelter) => @shelter_with_herd(deer, body)
  }
}

// ## A starving deer

// It looks at the squares within two of its own. It aims at a square's middle, since a place that
// moved with it would have it turn back and forth.
fn Outlook.food_for_starving(self, deer: Deer) -> Vec2? {
  middle = @ground.squares.center(@ground.squares.index_at(deer.at))
  around = List.filled_by(25, k => middle + vec2(F32(k % 5 - 2), F32(k / 5 - 2)))
  @good_grazing(around, deer.at)
}

// ## A calf that has its mother

// Whether a deer is a calf, and another is its own living mother. No other deer keeps with another.
pub spec fn is_calf_of(members: [Deer], id: Int, mother: Int) -> Bool {
  members[id].kind == :calf
    and members[id].mother == mother
    and 0 <= mother < members.size
    and members[mother].is_alive()
}

// It tries a few places beside her. If she's sheltering where there's little to eat, it would
// starve there, so then it insists on good grazing, if the valley has any.
fn Outlook.food_for_calf(self, id: Int, mother_id: Int, edit rng: Rng) -> Vec2 {
  proved require 0 <= id < @members.size, is_calf_of(@members, id, mother_id)

  mother = @members[mother_id]
  beside = places_around(mother.next_place(), edit rng)
  if mother.activity == :foraging { return @richest(beside) }
  @good_grazing(beside, mother.next_place()) else @richest(beside)
}

// It stops on no snow but hers. If she isn't on any or making for it, it huddles by her.
fn Outlook.shelter_for_calf(self, id: Int, mother_id: Int) -> Plan {
  proved require 0 <= id < @members.size, is_calf_of(@members, id, mother_id)

  (calf, mother) = (@members[id], @members[mother_id])
  has_reached_her = mother.activity != :fleeing and (mother.at - calf.at).length() < beside_mother
  activity: Activity = if has_reached_her and @ground.is_white(calf.at) {
    :cooling
  } else if mother.is_away() {
    :fleeing
  } else {
    :huddling
  }

  Plan { activity, goal: mother.place_for(calf) }
}

// ## Any other deer

// One that's far from the pasture heads for it. Once there it tries a few places ahead of it.
fn Outlook.food_with_herd(self, deer: Deer, edit rng: Rng) -> Vec2 {
  pasture = @survey.pasture
  is_barren = @ground.squares.at(deer.at).food() < 0.1
  if (deer.at - pasture).length() > pasture_radius + (if is_barren { -6 } else { 4 }) {
    return pasture + direction(deer.quirk * 90) * (pasture_radius * 0.5)
  }

  ahead = deer.at + deer.facing * 2
  places_around(ahead, edit rng).max_by(at => {
    @ground.squares.at(at).food() - max((at - pasture).length() - pasture_radius, 0) * 0.2
  }) else ahead
}

// The worse the sting, and the more of the others that have gone, the farther a deer will run for
// snow. With none in reach, it presses into the middle of the herd.
fn Outlook.shelter_with_herd(self, deer: Deer, body: Body) -> Plan {
  if @ground.is_white(deer.at) and deer.is_away() and @ground.is_refuge(deer.goal) {
    return Plan { activity: :cooling, goal: deer.goal }
  }

  leaders = @living.filter(other => @members[other].is_away()).map(other => @members[other])
  gone = F32(leaders.size) / F32(@living.size)
  resolve: F32 = if deer.is_away() { 35 } else { 2 }
  reach = resolve + F32(body.sting) / 150 + gone * 38
  if @refuge_for(deer, leaders) is some(refuge) and (refuge - deer.at).length() < reach {
    Plan { activity: :fleeing, goal: refuge }
  } else {
    Plan { activity: :huddling, goal: @survey.center }
  }
}

// Deer like snow that's near both them and any who have gone before. Each has its own tastes too,
// which spreads them over a patch.
fn Outlook.refuge_for(self, deer: Deer, leaders: [Deer]) -> Vec2? {
  company = if leaders.is_empty() { deer.at } else { middle_of(leaders) }
  best = try @survey.refuges.min_by(refuge => {
    taste =
      shading.random((refuge.at.x * 131 + refuge.at.y * 17 + deer.quirk * 90_000).to_int_clamped())
    (refuge.at - deer.at).length() * 0.6
      + (refuge.at - company).length() * 0.45
      + taste * 26
      - refuge.appeal
  })

  best.at
}

// ## Looking for food

// The richest of some places that are near `from`, if that's good grazing, and else the nearest
// meadow.
fn Outlook.good_grazing(self, nearby: [Vec2], from: Vec2) -> Vec2? {
  best = @richest(nearby)
  if @ground.is_meadow(best) { return best }
  @survey.meadows.min_by(at => (at - from).length_squared())
}

fn Outlook.richest(self, places: [Vec2]) -> Vec2 {
  places.max_by(at => @ground.squares.at(at).food()) else panic("there's no place to choose")
}

fn places_around(middle: Vec2, edit rng: Rng) -> List<Vec2> {
  List.filled_by(4, _ => middle + direction(F32(rng.float()) * 7) * 2.5)
}
