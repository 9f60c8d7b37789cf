// The day's expected traffic. The same day is taken to repeat, so a run may pass midnight.
import json { Json }
import ./minutes { Minute, MinuteOfDay, minutes_a_day, of_day }

// Bid requests a second, whether offered as traffic or served as capacity.
pub type Rate = Int where 0 <= it <= 1_000_000_000

pub data Point { minute: MinuteOfDay, rate: Rate }

pub type Forecast { by_minute: List<Rate> } where by_minute.size == minutes_a_day
pub Forecast is Json

pub spec fn has_no_time_twice(points: [Point]) -> Bool {
  every later in 0..points.size {
    every earlier in 0..later { points[earlier].minute != points[later].minute }
  }
}

// These two count round the clock. At a point's own minute, it's a whole day until it comes again.
spec fn since(point: Point, minute: Int) -> Int {
  if point.minute <= minute { minute - point.minute } else { minute - point.minute + minutes_a_day }
}

spec fn until(point: Point, minute: Int) -> Int { minutes_a_day - since(point, minute) }

// Whether this is the height at `minute` of the straight line between two points, rounded up.
spec fn is_on_line(from: Point, to: Point, minute: Int, rate: Int) -> Bool {
  length = since(from, minute) + until(to, minute)
  (rate - 1) * length
    < from.rate * until(to, minute) + to.rate * since(from, minute)
    <= rate * length
}

// A minute's traffic is on the line from the latest point to the one that comes round next.
spec fn is_traffic_at(points: [Point], minute: Int, rate: Int) -> Bool {
  every from in points {
    every to in points {
      if every other in points {
        since(from, minute) <= since(other, minute) <= since(to, minute)
      } {
        is_on_line(from, to, minute, rate)
      }
    }
  }
}

pub spec fn joins(forecast: Forecast, points: [Point]) -> Bool {
  every minute in 0..minutes_a_day { is_traffic_at(points, minute, forecast.by_minute[minute]) }
}

spec fn is_in_order(points: [Point]) -> Bool {
  every later in 0..points.size {
    every earlier in 0..later { points[earlier].minute < points[later].minute }
  }
}

// Joins the points with straight lines, rounding up. The last is joined to the next day's first.
pub fn Forecast.through(points: [Point]) -> Forecast {
  require not points.is_empty()
  claim if has_no_time_twice(points) { joins(result, points) }

  // The harm to rule out is planning for less traffic than the operator gave.
  claim if has_no_time_twice(points) {
    every point in points { result.at(point.minute) == point.rate }
  }

  sorted = points.sorted_by(point => point.minute)
  Forecast { by_minute: List.filled_by(minutes_a_day, minute => rate_at(sorted, minute)) }
}

fn rate_at(sorted: [Point], minute: MinuteOfDay) -> Rate {
  require not sorted.is_empty()
  claim if is_in_order(sorted) { is_traffic_at(sorted, minute, result) }

  passed = sorted.partition_point(point => point.minute <= minute)
  from = sorted[if passed == 0 { sorted.size - 1 } else { passed - 1 }]
  to = sorted[if passed == sorted.size { 0 } else { passed }]
  height(from, to, minute)
}

fn height(from: Point, to: Point, minute: MinuteOfDay) -> Rate {
  claim is_on_line(from, to, minute, result)

  (behind, ahead) = (of_day(minute - from.minute), minutes_a_day - of_day(minute - to.minute))
  (from.rate * ahead + to.rate * behind).ceil_div(behind + ahead)
}

// Counts forward round the clock, so from a point to itself is a whole day.
pub fn minutes_between(from: Point, to: Point) -> Int { of_day(to.minute - from.minute - 1) + 1 }

pub fn Forecast.at(self, minute: Minute) -> Rate {
  claim result == @by_minute[minute.floor_mod(minutes_a_day)]

  @by_minute[of_day(minute)]
}

// The earliest minute from `from` through `to` that has the most traffic.
pub fn Forecast.busiest(self, from: Minute, to: Minute) -> Minute {
  var busiest = from
  for minute in from..=to {
    if @at(minute) > @at(busiest) { busiest = minute }
  }

  busiest
}
