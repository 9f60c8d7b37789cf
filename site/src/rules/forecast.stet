// The day's expected traffic. The same day is taken to repeat, so a run may pass midnight.
import json { Json }
import ./minutes { Minute, MinuteOfDay, minutes_a_day, of_day }

// Bid requests a second, whether offered as traffic or served as capacity.
pub type Rate = Int where 0 <= it <= 1_000_000_000

pub data Point { minute: MinuteOfDay, rate: Rate }

pub type Forecast { by_minute: List<Rate> } where by_minute.size == minutes_a_day
pub Forecast is Json

// Joins the points with straight lines, rounding up. The last is joined to the next day's first.
pub fn Forecast.through(points: [Point]) -> Forecast {
  require not points.is_empty()

  sorted = points.sorted_by(point => point.minute)
  var by_minute: List<Rate> = List.filled(minutes_a_day, 0)
  for i, from in sorted {
    to = sorted[(i + 1) % sorted.size]
    length = minutes_between(from, to)
    for passed in 0..length {
      weighted = from.rate * (length - passed) + to.rate * passed
      by_minute[of_day(from.minute + passed)] = weighted.ceil_div(length)
    }
  }

  Forecast { by_minute }
}

// Counts forward round the clock, so from a point to itself is a whole day.
pub fn minutes_between(from: Point, to: Point) -> Int { of_day(to.minute - from.minute - 1) + 1 }

pub fn Forecast.at(self, minute: Minute) -> Rate { @by_minute[of_day(minute)] }

// The earliest minute from `from` through `to` that has the most traffic.
pub fn Forecast.busiest(self, from: Minute, to: Minute) -> Minute {
  var busiest = from
  for minute in from..=to {
    if @at(minute) > @at(busiest) { busiest = minute }
  }

  busiest
}
