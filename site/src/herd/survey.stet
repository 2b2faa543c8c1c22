// What the herd knows of the valley and of itself. It's too much for each deer to work out on each
// turn, so they all share one that's brought up to date every second.
import shading { Vec2 }
import ../deer { Deer, middle_of }
import ../field
import ../ground { Ground }

pub const pasture_radius: F32 = 18

// `center` is the middle of the deer that aren't on snow or making for it, and `heart` is the
// middle of the biggest band, wherever that is. `refuges` are places that are well inside the snow,
// and `meadows` are those with good grazing.
pub type Survey {
  pub readonly center: Vec2,
  pub readonly heart: Vec2,
  pub readonly pasture: Vec2,
  pub readonly refuges: List<Refuge> = [],
  pub readonly meadows: List<Vec2> = [],
}

// Deep snow has more appeal than thin, and an empty place more than a crowded one.
pub data Refuge { at: Vec2, appeal: F32 }

pub fn Survey.new(pasture: Vec2) -> Survey { Survey { center: pasture, heart: pasture, pasture } }

pub fn Survey.update(edit self, living: [Deer], ground: Ground) {
  @find_refuges(living, ground)
  @meadows = ground.meadows()
  @find_middles(living)
  @choose_pasture(living, ground)
}

fn Survey.find_refuges(edit self, living: [Deer], ground: Ground) {
  away = living.filter(deer => deer.is_away())
  @refuges = ground.refuges().map(at => {
    occupants = away.count(deer => (deer.goal - at).length_squared() < 25)
    Refuge { at, appeal: min(ground.squares.at(at).layers(), 3) * 2 - F32(occupants) * 1.3 }
  })
}

fn Survey.find_middles(edit self, living: [Deer]) {
  bands = living.map(deer => living.filter(other => (other.at - deer.at).length() < 25))
  if bands.max_by(band => band.size) is some(biggest) { @heart = middle_of(biggest) }
  staying = living.filter(deer => not deer.is_away())
  if not staying.is_empty() { @center = middle_of(staying) }
}

// The herd keeps to its pasture until another is clearly better.
fn Survey.choose_pasture(edit self, living: [Deer], ground: Ground) {
  if living.is_empty() { return }
  from = middle_of(living)
  pastures = ground.landmarks().filter(at => field.inside(at, pasture_radius) == at)
  best = pastures.max_by(at => pasture_worth(at, from, ground)) else return
  if pasture_worth(best, from, ground) > pasture_worth(@pasture, from, ground) + 0.1 {
    @pasture = best
  }
}

fn pasture_worth(at: Vec2, from: Vec2, ground: Ground) -> F32 {
  var food: F32 = 0
  for k in 0..12 {
    food += ground.squares.at(at + field.sunflower(k, 12) * pasture_radius).food()
  }

  food / 12 - (at - from).length() * 0.0015 - (at - field.size / 2).length() * 0.004
}
