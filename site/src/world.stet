// The whole valley, which moves on in steps of equal length.
import ./ground { Ground }
import ./season { Season }

pub const step_seconds = 1.0 / 30.0

pub type World { pub readonly time: F64, pub readonly season: Season, pub readonly ground: Ground }

pub fn World.new() -> World {
  World { time: season.opening_time, season: Season.at(season.opening_time), ground: Ground.new() }
}

pub fn World.step(edit self) {
  @time += step_seconds
  @season = Season.at(@time)
}
