// One reindeer: where it is, and how it moves. What it feels is in its Body, in the ledger.
import math
import shading { Vec2, direction, mix, saturate, smoothstep }
import ./body { Body }
import ./field

pub table Kind | title: Str | size: F32 {
  bull         | "Bull"     | 1.28
  cow          | "Cow"      | 1.08
  calf         | "Calf"     | 0.72
}

// A deer that's `foraging` wants food, and may be grazing or still roaming. One that's `fleeing` is
// on its way to snow, and one that's `cooling` has got there.
pub type Activity = foraging | huddling | fleeing | cooling

// `crowd` counts the neighbors that are pressed close. `stride` is the angle that the legs have
// reached in their cycle. `head_down`, `lying` and `flinch` run from 0 to 1, and so does `quirk`,
// which is fixed at birth and keeps the deer from all looking and acting alike. `mother` is an id,
// which the grown deer of the first herd lack. `died_at` is the world's time.
pub data Deer {
  kind: Kind,
  quirk: F32,
  at: Vec2,
  goal: Vec2,
  facing: Vec2,
  velocity: Vec2 = Vec2.zero(),
  activity: Activity = :foraging,
  crowd: F32 = 0,
  stride: F32 = 0,
  head_down: F32 = 0,
  lying: F32 = 0,
  flinch: F32 = 0,
  seconds_still: F32 = 0,
  mother: Int? = none,
  is_in_calf: Bool = false,
  died_at: F64? = none,
}

// What a deer senses of those around it. `flow` is their average velocity.
pub data Neighbors { push: Vec2, flow: Vec2, crowd: F32 }

const sight: F32 = 7

// A deer gets food at up to the first of these speeds. The second is only for the picture. It's the
// lower since a head takes a moment to come up, so one that breaks into a run is already raising
// it.
const fastest_eating: F32 = 2
const fastest_with_head_down: F32 = 1.6

pub fn Deer.new(kind: Kind, quirk: F32, at: Vec2, mother: Int? = none) -> Deer {
  Deer { kind, quirk, at, goal: at, facing: direction(quirk * 40), head_down: 1, mother }
}

pub fn Deer.is_alive(self) -> Bool { @died_at is none }

pub fn Deer.die(edit self, time: F64) {
  (@died_at, @velocity, @is_in_calf) = (time, Vec2.zero(), false)
}

// The id of a calf's mother, while she's alive.
pub fn Deer.mother_to_follow(self, herd: [Deer]) -> Int? {
  if @kind != :calf { return none }
  mother = try @mother
  if herd[mother].is_alive() { mother } else { none }
}

pub fn middle_of(group: [Deer]) -> Vec2 {
  var sum = Vec2.zero()
  for deer in group { sum += deer.at }
  sum / F32(group.size)
}

table personal_space(activity: Activity) -> F32 {
  :foraging => 4.4
  :huddling => 2.2
  :fleeing  => 2.8
  :cooling  => 3.1
}

// It moves away from a deer that's any closer than this.
fn Deer.space_from(self, other: Deer) -> F32 {
  personal_space(@activity) * (@kind.size + other.kind.size) / 2
}

// `living` has the places in the herd that count.
pub fn Deer.sense(self, herd: [Deer], living: [Int]) -> Neighbors {
  var push = Vec2.zero(), flow = @velocity, seen: F32 = 1, crowd: F32 = 0
  for id in living {
    other = herd[id]
    away = @at - other.at
    if away.length_squared() > sight * sight or away.length_squared() == 0 { continue }
    distance = away.length()
    push += away * (saturate(1 - distance / @space_from(other)) / distance)
    crowd += smoothstep(3.6, 2.3, distance)
    if other.activity == @activity {
      flow += other.velocity
      seen += 1
    }
  }

  Neighbors { push, flow: flow / seen, crowd }
}

// The share of its hide that flies can get at. In the middle of a press, that's very little.
pub fn Deer.exposure(self) -> F32 { mix(1, 0.06, smoothstep(0.5, 4.5, @crowd)) }

// Whether it has left the pasture for the snow.
pub fn Deer.is_away(self) -> Bool { @activity is :fleeing | :cooling }

pub fn Deer.speed(self) -> F32 { @velocity.length() }
pub fn Deer.is_too_fast_to_eat(self) -> Bool { @speed() > fastest_eating }

// A deer that wants food is either eating it, or still running for it.
pub fn Deer.is_grazing(self) -> Bool { @activity == :foraging and not @is_too_fast_to_eat() }
pub fn Deer.is_roaming(self) -> Bool { @activity == :foraging and @is_too_fast_to_eat() }

// Where it will be in a second, if it keeps on. A calf makes for there, so that it doesn't trail.
pub fn Deer.next_place(self) -> Vec2 { @at + @velocity }

// Where her calf can shelter. It leaves her room while she forages, or it would drive her along.
pub fn Deer.place_for(self, calf: Deer) -> Vec2 {
  if @activity != :foraging { return @next_place() }
  @next_place() + (calf.at - @at).normalize_or_zero() * @space_from(calf)
}

// A deer ambles to a goal that's near, and runs to one that's far.
fn Deer.pace(self, distance: F32) -> F32 {
  match @activity {
    :foraging => min(distance * 0.5, 0.7) + smoothstep(4, 12, distance) * 4.5
    :huddling => min(distance * 0.7, 4.5)
    :fleeing => min(distance * 2, 7.2)
    :cooling => smoothstep(2.5, 8, distance) * 3.5
  }
}

pub fn Deer.walk(edit self, body: Body, neighbors: Neighbors, seconds: F32) {
  to_goal = @goal - @at
  intent = to_goal.normalize_or_zero() * (@pace(to_goal.length()) * (0.9 + @quirk * 0.2))
  wanted = if body.is_starving() { neighbors.jostle(intent) } else { neighbors.sweep(intent) }
  @velocity = @velocity.mix(wanted * (1 - @lying), 2.5 * seconds)
  @at = field.inside(@at + @velocity * seconds, 3)
  @crowd = neighbors.crowd
  @pose(wanted.length(), seconds)
}

// A deer mostly falls in with those around it, and makes room for them.
fn Neighbors.sweep(self, intent: Vec2) -> Vec2 { intent.mix(@flow, 0.25) + @push * 5 }

// A starving deer isn't swept along, and gives way more slowly than it ambles, so the others can't
// keep it from its food.
fn Neighbors.jostle(self, intent: Vec2) -> Vec2 {
  intent + @push.normalize_or_zero() * min(@push.length() * 5, 0.4)
}

fn Deer.pose(edit self, urgency: F32, seconds: F32) {
  speed = @speed()
  turn = @facing.cross(@velocity).atan2(@facing.dot(@velocity))
  @facing = @facing.rotate(direction(turn * min(speed * 1.4, 6) * seconds)).normalize_or_zero()
  @stride = shading.modulo(@stride + speed.sqrt() * 4.2 / @kind.size * seconds, math.tau)
  @seconds_still = if urgency < 1.2 { @seconds_still + seconds } else { 0 }
  @flinch = max(@flinch - seconds * 1.6, 0)

  lowers_head = @activity == :foraging and speed < fastest_with_head_down and @flinch == 0
  is_resting = @activity == :cooling and @seconds_still > 1.5 + @quirk * 14
  @head_down = mix(@head_down, if lowers_head { 1 } else { 0 }, 3.5 * seconds)
  @lying = saturate(@lying + (if is_resting { 0.9 } else { -2.2 }) * seconds)
}
