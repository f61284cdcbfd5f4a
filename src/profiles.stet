// Turns one mark's readings into its profile, which is a level for each height.
import ./inlets { Height }
import ./samples { Co2, Level }
import ./site { Pressure }
import ./statistics

// The heights and the pressure are the site's settings when the mark was closed.
pub data Profile { levels: List<Level>, pressure: Pressure } where not levels.is_empty()

pub fn Profile.heights(self) -> List<Height> { @levels.map(level => level.height) }

pub type MarkOutcome = complete(Profile) | lacking

pub fn calculate(readings: [Level], heights: [Height], pressure: Pressure) -> MarkOutcome {
  // **Levels.** A mark has a profile exactly if there are heights, and each of them has a reading.
  claim (result is :complete(_))
    == (heights.size > 0 and every height in heights { values_at(readings, height).size > 0 })

  // Each level is the median of all of its own height's readings.
  claim if result is :complete(profile) {
    profile.pressure == pressure
      and profile.levels.size == heights.size
      and every index, level in profile.levels {
        level.height == heights[index] and is_median_of(level, readings)
      }
  }

  if heights.is_empty() { return :lacking }

  var levels = List<Level>()
  for height in heights {
    values = readings.filter(it => it.height == height).map(it => F64(it.co2))
    if values.is_empty() { return :lacking }
    levels.push(Level { height, co2: Co2(statistics.median(values)) })
  }

  :complete(Profile { levels, pressure })
}

spec fn values_at(readings: [Level], height: Height) -> [F64] {
  readings.filter(it => it.height == height).map(it => F64(it.co2))
}

spec fn is_median_of(level: Level, readings: [Level]) -> Bool {
  values = values_at(readings, level.height)
  values.size > 0 and identical(F64(level.co2), statistics.median(values))
}
