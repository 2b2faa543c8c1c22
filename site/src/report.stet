// The world summed up in a few figures, for the page to show.
import ./body { Body }
import ./book { Year }
import ./deer { Deer, Kind }
import ./season { Season, Stage }
import ./world { World }

// `grazing` deer are eating. `roaming` ones are running for food, and `fleeing` ones for the snow.
pub data HerdCount { grazing: Int, huddling: Int, fleeing: Int, cooling: Int, roaming: Int }

pub fn HerdCount.running(self) -> Int { @fleeing + @roaming }

// `hunting` and `fed` flies are in the air, and the others are on the ground.
pub data FlyCount { hunting: Int, fed: Int, waiting: Int, chilled: Int }

// What a deer is seen to do, which says more than its Activity. A calf that huddles by a mother who
// wants food is `keeping_close`.
pub type Doing = grazing | roaming | huddling | keeping_close | fleeing | cooling

// `mother` is an id, and `died_in` is a year.
pub data Portrait {
  id: Int,
  kind: Kind,
  doing: Doing,
  body: Body,
  mother: Int?,
  is_in_calf: Bool,
  died_in: Int?,
}

// `celsius` is the average of the air that the deer stand in, if there are any.
pub data Report {
  year: Int,
  stage: Stage,
  celsius: Int?,
  snow_percent: Int,
  deer: Int,
  starving: Int,
  herd: HerdCount,
  flies: FlyCount,
  blood_lost: Int,
  blood_drunk: Int,
  years: List<Year>,
  followed: Portrait?,
}

pub fn Report.of(world: World, followed: Int?) -> Report {
  // The almanac's four figures leave out no living deer, and count none twice.
  claim result.herd.grazing + result.herd.huddling + result.herd.running() + result.herd.cooling
    == world.herd.members.count(deer => deer.is_alive())

  living = world.herd.living()
  warmth = living.sum(deer => world.air.warmth_at(deer.at))
  Report {
    year: world.season.year,
    stage: world.season.stage(),
    celsius: if living.is_empty() { none } else { (warmth / living.size + 5).floor_div(10) },
    snow_percent: (world.ground.snow_cover() * 100).round().to_int_clamped(),
    deer: living.size,
    starving: world.ledger.deer.count(deer => deer.is_alive() and deer.is_starving()),
    herd: count_herd(living),
    flies: count_flies(world),
    blood_lost: world.ledger.deer.sum(deer => deer.blood_lost),
    blood_drunk: world.ledger.flies.sum(fly => fly.blood_drunk),
    years: world.years(),
    followed: followed.map(id => portrait(world, id)),
  }
}

fn count_herd(members: [Deer]) -> HerdCount {
  HerdCount {
    grazing: members.count(deer => deer.is_grazing()),
    huddling: members.count(deer => deer.activity == :huddling),
    fleeing: members.count(deer => deer.activity == :fleeing),
    cooling: members.count(deer => deer.activity == :cooling),
    roaming: members.count(deer => deer.is_roaming()),
  }
}

fn count_flies(world: World) -> FlyCount {
  flies = world.swarm.flies
  FlyCount {
    hunting: flies.count(fly => fly.errand == :hunting and not fly.is_chilled()),
    fed: flies.count(fly => fly.errand is :sated | :laying and not fly.is_chilled()),
    waiting: flies.count(fly => fly.errand == :waiting),
    chilled: flies.count(fly => fly.is_chilled()),
  }
}

fn portrait(world: World, id: Int) -> Portrait {
  deer = world.herd.members[id]
  Portrait {
    id,
    kind: deer.kind,
    doing: doing_of(deer, world.herd.members),
    body: world.ledger.deer[id],
    mother: deer.mother,
    is_in_calf: deer.is_in_calf,
    died_in: deer.died_at.map(time => Season.at(time).year),
  }
}

fn doing_of(deer: Deer, members: [Deer]) -> Doing {
  mother_activity = deer.mother_to_follow(members).map(id => members[id].activity)
  match deer.activity {
    :foraging => if deer.is_grazing() { :grazing } else { :roaming }
    :huddling => if mother_activity == :foraging { :keeping_close } else { :huddling }
    :fleeing => :fleeing
    :cooling => :cooling
  }
}

data Share { deer: Int, in_every: Int }

// What some deer do is news once they're over such a share of the herd, whatever its size.
const a_good_few = Share { deer: 15, in_every: 84 }
const a_great_many = Share { deer: 30, in_every: 84 }

// The most notable thing that's happening, in a sentence.
pub fn Report.headline(self) -> Str {
  claim if @deer > 0 {
    (result == "Hunger is thinning the herd.") == (@starving * 100 >= @deer * 20)
  }

  claim (result == "The herd is gone. Reload to begin again.") == (@deer == 0)

  // It never says that the herd is eating while most of it is running for food, or the reverse.
  claim result != "Few flies can take off, so the herd eats while it can."
    or @herd.roaming * 2 <= @deer
  claim result != "The herd moves on to fresh pasture." or @herd.roaming * 2 > @deer

  if @deer == 0 { return "The herd is gone. Reload to begin again." }
  if @starving * 5 >= @deer { return "Hunger is thinning the herd." }
  is_quiet = @flies.hunting < 500
  if @stage == :winter {
    return "Winter kills the flies, and seals this summer's marks in the snow."
  }

  if @is_over(@herd.fleeing, a_good_few) {
    return "The bites are too much. The herd breaks for the snow."
  }

  if @is_over(@herd.huddling, a_good_few) {
    return "Bitten deer press into the middle of the herd."
  }

  if @is_over(@herd.cooling, a_great_many) and is_quiet {
    return "The flies are down, and hunger draws the deer off the snow."
  }

  if @is_over(@herd.cooling, a_great_many) {
    return "The deer go hungry on the snow, while flies wait along its edge."
  }

  if @stage == :thaw {
    return "The islands come out of the snow again, and new flies hatch by the water."
  }

  if is_quiet and @herd.roaming * 2 > @deer { return "The herd moves on to fresh pasture." }
  if is_quiet {
    return "Few flies can take off, so the herd eats while it can."
  }

  "The air is warm, and flies are following the herd's breath."
}

// Whether this many deer are more than a share of the living.
fn Report.is_over(self, count: Int, share: Share) -> Bool {
  count * share.in_every > share.deer * @deer
}

pub fn Portrait.verdict(self) -> Text {
  if @died_in is some(year) { return "Starved in year {year}." }
  if @body.is_starving() { return "Too hungry to care about bites." }
  match @doing {
    :grazing if @body.was_just_bitten() => "Still putting up with the bites, to eat."
    :grazing => "Grazing in peace."
    :roaming => "On the move, looking for food."
    :keeping_close => "The bites win. Keeping close to its mother."
    :huddling => "The bites win. Pressing into the herd."
    :fleeing => "The bites win. Running for the snow."
    :cooling => "Waiting on the snow for the sting to fade."
  }
}

// What else there is to say of it.
pub fn Portrait.notes(self) -> List<Text> {
  var notes = List<Text>()
  if @kind == :calf and @mother is some(mother) { notes.push("Calf of Cow {mother + 1}") }
  if @is_in_calf { notes.push("In calf") }
  if @died_in is none and @body.is_starving() {
    notes.push("Starving: {@body.seconds_left()} s left")
  }

  notes
}
