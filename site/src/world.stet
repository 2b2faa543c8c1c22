// The whole valley, which moves on in steps of equal length.
import shading { vec2 }
import ./air { Air }
import ./body
import ./book { Book, Year }
import ./energy { Ledger }
import ./ground { Ground }
import ./herd { Herd }
import ./season { Season }
import ./swarm { Swarm }
import ./tempo { step_seconds }
import ./touch { Touch }
import ./tracks { Tracks }
import ./wings

// The air, the ground and the tracks change slowly, so they take turns, and each moves once in this
// many steps.
const slow_steps = 3
const first_pasture = vec2(84, 50)

pub type World {
  pub readonly time: F64,
  pub readonly season: Season,
  pub readonly ground: Ground,
  pub readonly air: Air,
  pub readonly ledger: Ledger,
  pub readonly herd: Herd,
  pub readonly swarm: Swarm,
  pub readonly tracks: Tracks = Tracks.new(),
  book: Book = Book.new(),
  steps: Int = 0,
}
  claim herd.matches(@herd.members, @ledger.deer)
  claim herd.count_living(@herd.members) <= 140
  // A deer is foraging just when that's what it last chose.
  claim every id, deer in @herd.members { herd.obeys(deer, @ledger.deer[id]) }
  // No tool feeds, starves or stings an animal by itself.
  claim every method except [step] { identical(@ledger, old @ledger) }
  // A finished year never changes.
  claim every method { book.keeps_rows(old @book.finished, @book.finished) }
  // Whatever happens, no fly's limit changes, and none takes off from air that's below it.
  claim every method {
    every id, was in old @swarm.flies {
      wings.keeps_limit(was.wings, @swarm.flies[id].wings, @air.warmth_at(was.at))
    }
  }

pub fn World.new(seed: Int) -> World {
  claim result.ledger.deer.size == 84 and result.book.finished.is_empty()

  time = season.opening_time
  (now, ground) = (Season.at(time), Ground.new())
  air = Air.new(ground, now)
  var ledger = Ledger.new(swarm.places)
  herd = Herd.new(edit ledger, first_pasture, seed)
  flies = Swarm.new(edit ledger, ground, air, seed)
  World { time, season: now, ground, air, ledger, herd, swarm: flies }
}

pub fn World.step(edit self) {
  claim @ledger.deer.size >= old @ledger.deer.size

  // A deer whose turn it is forgets a little and chooses, and then any deer may be bitten. That's
  // all that ever changes a sting or a choice.
  claim every id, was in old @ledger.deer {
    now = @ledger.deer[id]
    is_turn = now.is_alive() and herd.has_turn(id, @steps)
    remembered = if is_turn { body.faded(was.sting) } else { was.sting }
    energy_before_bites = now.energy + (now.blood_lost - was.blood_lost)
    choice = if is_turn {
      body.right_choice(energy_before_bites, remembered, was.urge)
    } else {
      was.urge
    }

    now.bites >= was.bites
      and now.sting == body.stung(remembered, now.bites - was.bites)
      and now.urge == choice
  }

  // A deer dies of 30 seconds on end at 1,000 energy or less, and of nothing else. Its count starts
  // over if it has had more at any time in the step, and from its death nothing bites it.
  claim every id, was in old @ledger.deer {
    now = @ledger.deer[id]
    energy_before_bites = now.energy + (now.blood_lost - was.blood_lost)
    is_still_starving = was.energy <= 1_000 and energy_before_bites <= 1_000
    now.steps_starved == (if is_still_starving { min(was.steps_starved + 1, 900) } else { 0 })
      and now.is_alive() == (was.steps_starved < 899)
      and (now.is_alive() or (now.energy == 0 and body.has_same_past(was, now)))
  }

  // Calves come only as early summer begins. Each has felt just its own bites, and none on snow.
  claim @ledger.deer.size == old @ledger.deer.size or @season.begins(:early_summer, old @season)
  claim every id in (old @ledger.deer.size)..@ledger.deer.size {
    calf = @ledger.deer[id]
    calf.sting == body.stung(0, calf.bites)
      and calf.urge == :graze
      and (calf.bites == 0 or not @ground.is_white(@herd.members[id].at))
  }

  // A row is finished just when the almanac's year turns, and as it then stood.
  claim @book.finished
    == if @season.year != old @season.year { old @years() } else { old @book.finished }

  claim @steps == old @steps + 1

  // A living fly gains energy only by biting, and one that's down neither bites nor moves.
  claim every id, was in old @ledger.flies { energy.gains_only_blood(was, @ledger.flies[id]) }
  claim every id, was in old @ledger.flies {
    if id < swarm.places and not @swarm.flies[id].wings.is_aloft {
      @ledger.flies[id].blood_drunk == was.blood_drunk
    }
  }

  claim every id, was in old @swarm.flies {
    now = @swarm.flies[id]
    if was.errand != :unhatched and not now.wings.is_aloft { identical(now.at, was.at) }
  }

  // The snow is a refuge.
  claim every id, was in old @ledger.deer {
    if @ground.is_white(@herd.members[id].at) {
      @ledger.deer[id].bites == was.bites and @ledger.deer[id].blood_lost == was.blood_lost
    }
  }

  @steps += 1
  @time += step_seconds
  last = replace(edit @season, Season.at(@time))
  if @season.year != last.year { @book.finish_year(@ledger.census()) }
  @herd.pass_step(edit @ledger, edit @ground, @time)
  if @season.begins(:winter, last) { @herd.conceive(@ledger) }
  if @season.begins(:early_summer, last) {
    @herd.grow_up()
    @herd.calve(edit @ledger)
  }

  @air.move_clouds(@season, F32(step_seconds))
  slow_seconds = F32(step_seconds) * slow_steps
  if @steps % slow_steps == 0 { @air.step(@ground, @season, slow_seconds) }
  if @steps % slow_steps == 1 { @ground.step(@air, @season, slow_seconds) }
  if @steps % slow_steps == 2 { @tracks.step(@herd.members, @ground, slow_seconds) }
  @herd.step(edit @ledger, edit @ground, edit @air, @steps, F32(step_seconds))
  @swarm.step(edit @ledger, edit @herd, @ground, @air, @steps, F32(step_seconds))
}

// Every year since the opening, with the current one last.
pub fn World.years(self) -> List<Year> {
  claim book.adds_up(result) and book.keeps_rows(@book.finished, result)
  claim result.last()?.deer == @ledger.deer.count(deer => deer.is_alive())
  claim result.sum(year => year.bites) == @ledger.deer.sum(deer => deer.bites)
  claim result.sum(year => year.died) == @ledger.deer.count(deer => not deer.is_alive())
  claim result.sum(year => year.born) == @ledger.deer.size - 84

  @book.years(@ledger.census())
}

// Applies a tool for the length of one step.
pub fn World.touch(edit self, touch: Touch) {
  radius = touch.tool.radius
  for at in touch.dabs() {
    match touch.tool {
      :snow => @ground.heap_snow(at, radius, 0.2)
      :breeze => @air.blow(at, radius, touch.heading, 0.3)
      :sun => @air.part_clouds(at, radius, 0.12)
    }
  }
}
