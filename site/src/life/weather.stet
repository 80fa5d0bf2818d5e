// The weather, which depends on nothing but the clock. Times are in whole seconds since the first
// day's sunrise.
import ../rules/tally { ShowerId }
import ./day

// Each day's showers begin this long after its sunrise.
pub const shower_starts = [150, 360]
pub const seconds_of_graying = 10
pub const seconds_of_rain = 60
pub const seconds_of_rainbow = 20

pub type Weather = fair | graying | rain(ShowerId) | rainbow(ShowerId)

pub fn Weather.at(second: Size) -> Weather {
  spec today = second % 600
  claim (result is :graying) == (140 <= today < 150 or 350 <= today < 360)
  claim (result is :rain(_)) == (150 <= today < 210 or 360 <= today < 420)
  claim (result is :rainbow(_)) == (210 <= today < 230 or 420 <= today < 440)

  // One shower falls in each half of a day, and its rainbow has its number.
  claim if result is :rain(shower) | :rainbow(shower) { shower == second / 300 }

  for k, start in shower_starts {
    (shower, since) = (second / day.length * shower_starts.size + k, second % day.length - start)
    if -seconds_of_graying <= since < 0 { return :graying }
    if 0 <= since < seconds_of_rain { return :rain(shower) }
    if 0 <= since - seconds_of_rain < seconds_of_rainbow { return :rainbow(shower) }
  }

  :fair
}
