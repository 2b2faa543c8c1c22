// What lies on the land and grows from it.
import shading { Vec2, direction, noise, saturate, smoothstep, vec2 }
import ./air { Air, Weather }
import ./field { Field }
import ./land
import ./season { Season }
import ./snow { Column, Depth }

// `forage` is the food that's standing, which grows up to `fertility`. `stain` is dirt that has
// washed out of the snow. Those three run from 0 to 1. `drift` is how many layers the coming winter
// will heap here, and `roughness` gives painted snow a ragged edge.
pub data Square {
  elevation: F32,
  shore: F32,
  fertility: F32,
  snow: Column,
  roughness: F32,
  forage: F32,
  stain: F32 = 0,
  drift: F32 = 0,
}

// A dead bull's antler. `square` is the index of the one at its middle, and `lowest` is the least
// depth of snow there since it fell. It lies at that depth, and all that's above it is new.
pub data Antler { at: Vec2, turn: Vec2, square: Int, lowest: Depth }

const most_antlers = 30

// `antlers` has the oldest first. `drift_year` is the year that the squares' drifts were worked out
// for.
pub type Ground {
  pub readonly squares: Field<Square>,
  pub readonly antlers: List<Antler> = [],
  drift_year: Int = 0,
}
  // Neither the weather, the deer nor the viewer can change the marks in a buried layer. What has
  // melted out sinks with the surface, and nothing else moves it up or down.
  claim every method { keeps_records(old @squares.cells, @squares.cells) }
  // An antler is never above the surface. It sinks with that, and doesn't otherwise move or go,
  // until a newer one takes its place.
  claim @antlers.size <= 30
  claim every antler in @antlers {
    0 <= antler.square < @squares.cells.size
      and antler.lowest <= @squares.cells[antler.square].snow.depth
  }
  claim every method except [drop_antler] {
    @antlers.size == old @antlers.size and every k, was in old @antlers {
      surface = @squares.cells[was.square].snow.depth
      identical(@antlers[k], Antler { ..was, lowest: min(was.lowest, surface) })
    }
  }

spec fn keeps_records(was: [Square], now: [Square]) -> Bool {
  now.size == was.size and every index, square in was {
    column = now[index].snow
    snow.keeps_record(square.snow, column)
      and column.lowest == min(square.snow.lowest, column.depth)
  }
}

// These many layers have already melted when the world opens.
const spring_melt: F32 = 1.1

pub fn Ground.new() -> Ground {
  squares = Field.filled_by(1, at => {
    fertility = land.fertility(at)
    Square {
      elevation: land.elevation(at),
      shore: land.shore(at),
      fertility,
      roughness: noise(at * vec2(0.17, 0.26) + 13),
      snow: old_snow(at, land.drift(at, Vec2.zero()) - spring_melt),
      forage: fertility,
    }
  })

  Ground { squares }
}

// Snow from before the world opens, with the marks of the herds of those summers.
fn old_snow(at: Vec2, layers: F32) -> Column {
  var column = Column.bare()
  for layer in 0..snow.layer_count {
    if layers <= F32(layer) { break }
    column.cover(depth_of(min(layers - F32(layer), 1)))
    visits = smoothstep(0.15, 0.85, noise(at * 0.07 + F32(layer) * 17.3))
    column.soil(u16((visits * (900 - F32(layer) * 125)).to_int_clamped(0, snow.black)))
  }

  column.aged()
}

fn depth_of(layers: F32) -> Depth { (layers * snow.layer_depth).to_int_clamped(0, snow.deepest) }

pub fn Square.layers(self) -> F32 { F32(@snow.depth) / snow.layer_depth }

// How much of the square is white, from 0 to 1.
pub fn Square.whiteness(self) -> F32 { saturate(@layers() * 4) }

// Whether a place is wholly under snow, which takes a quarter of a layer.
pub fn Ground.is_white(self, at: Vec2) -> Bool { @squares.at(at).whiteness() == 1 }

// How deep an animal sinks at a place, in meters. Snow or ice on the water bears it up.
pub fn Ground.wading_depth(self, at: Vec2) -> F32 {
  shore =
    @squares.sample(at, (a, b, t) => Square { ..a, shore: shading.mix(a.shore, b.shore, t) }).shore
  saturate(-shore * 0.45) * (1 - @squares.at(at).whiteness()) * 1.3
}

// The forage that a deer can get at. It can dig through a little snow, but not through a drift.
pub fn Square.food(self) -> F32 { @forage * saturate(1 - @layers() * 1.7) }

// Eats a share of the food around a place, and returns how much that was.
pub fn Ground.crop(edit self, at: Vec2, share: F32) -> F32 {
  var eaten: F32 = 0
  @squares.brush(at, 2, (edit square, strength) => {
    mouthful = square.food() * share * strength
    square.forage -= mouthful
    eaten += mouthful
  })

  eaten
}

pub fn Ground.soil(edit self, at: Vec2) {
  @squares.brush(at, 3, (edit square, strength) => {
    invariant keeps_records(old @squares.cells, @squares.cells)

    square.snow.soil(u16((strength * 10).to_int_clamped(0, snow.black)))
  })
}

pub fn Ground.drop_antler(edit self, at: Vec2, turn: Vec2) {
  // It lies on the surface, and the latest 29 of the others stay as they are.
  claim @antlers.last() is some(new)
    and identical(new.at, at)
    and new.lowest == @squares.cells[new.square].snow.depth
  claim identical(@antlers[..@antlers.size - 1], (old @antlers)[max(old @antlers.size - 29, 0)..])

  if @antlers.size == most_antlers { @antlers.remove(0) }
  square = @squares.index_at(at)
  @antlers.push(Antler { at, turn, square, lowest: @squares.cells[square].snow.depth })
}

// Places all over the map, close enough together that a deer needn't consider any others.
pub fn Ground.landmarks(self) -> List<Vec2> { Field.filled_by(4, at => at).cells }

pub fn Ground.refuges(self) -> List<Vec2> { @landmarks().filter(at => @is_refuge(at)) }

// Whether there's snow at a place, and all around it.
pub fn Ground.is_refuge(self, at: Vec2) -> Bool {
  @is_white(at) and every k in 0..4 {
    @squares.at(at + direction(F32(k) * 1.57) * 2.5).whiteness() > 0.5
  }
}

pub fn Ground.meadows(self) -> List<Vec2> { @landmarks().filter(at => @is_meadow(at)) }

// Whether there's enough food at a place for a deer to fatten on.
pub fn Ground.is_meadow(self, at: Vec2) -> Bool { @squares.at(at).food() >= 0.25 }

// The share of the valley that's under snow.
pub fn Ground.snow_cover(self) -> F32 {
  F32(@squares.cells.count(square => square.whiteness() > 0.5)) / F32(@squares.cells.size)
}

pub fn Ground.heap_snow(edit self, at: Vec2, radius: F32, layers: F32) {
  @squares.brush(
    at,
    radius,
    (edit square, strength) => square.snow.cover(
      depth_of(layers * max(strength - square.roughness * 0.45, 0) * 1.3)
    ),
  )
}

pub fn Ground.step(edit self, air: Air, season: Season, seconds: F32) {
  if season.snowfall > 0 and @drift_year != season.year { @plan_drifts(season) }
  for index in 0..@squares.cells.size {
    weather = air.weather.at(@squares.center(index))
    edit square = @squares.cells[index]
    if season.snowfall > 0 { square.gather_snow(season.snowfall * seconds) }
    if square.snow.depth > 0 { square.melt(weather, season, seconds) } else { square.grow(seconds) }
  }

  for edit antler in @antlers {
    antler.lowest = min(antler.lowest, @squares.cells[antler.square].snow.depth)
  }
}

fn Ground.plan_drifts(edit self, season: Season) {
  @drift_year = season.year
  for index in 0..@squares.cells.size {
    at = @squares.center(index)
    ridges = (at + F32(season.year % 100) * 51).rotate(direction(0.5)) * vec2(0.06, 0.13)
    blanket =
      0.22 + (noise(ridges) * 0.7 + noise(ridges.rotate(vec2(2.3, 1.1))) * 0.3).powi(2) * 0.9
    edit square = @squares.cells[index]
    square.drift = max(land.drift(at, season.lee()) * 0.8 + blanket, square.layers_to_seal())
  }
}

// Marks are only hidden once the layer above them is well begun.
fn Square.layers_to_seal(self) -> F32 {
  if @snow.top() is some(top) and @snow.dirt[top] > 0 { F32(top) + 1.2 } else { 0 }
}

// Even a drift that's already deep gets a little.
fn Square.gather_snow(edit self, amount: F32) {
  @snow.cover(depth_of((max(@drift - @layers(), 0) * 0.1 + min(@layers(), 3) * 0.01) * amount))
}

// Snow goes faster where it's thin, dirty or afloat, and much faster in a sunbeam.
fn Square.melt(edit self, weather: Weather, season: Season, seconds: F32) {
  heat = max(season.celsius + weather.sunshine * 4, 0) * 0.001 + weather.sunbeam * 0.35
  dirt = F32(@snow.top().map(top => @snow.dirt[top]) else 0) / snow.black
  haste = (1 + dirt * 0.3 + smoothstep(0.7, 0.2, @layers())) * (if @shore < 0 { 3 } else { 1 })
  washed_out = @snow.melt(min(depth_of(heat * haste * seconds), snow.layer_depth))
  @stain = saturate(@stain + F32(washed_out) / snow.black * 0.6)
}

fn Square.grow(edit self, seconds: F32) {
  @forage += (@fertility - @forage) * 0.007 * seconds
  @stain *= 1 - 0.012 * seconds
}
