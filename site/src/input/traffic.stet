// Reads the pasted traffic forecast.
import ../rules/forecast { Forecast, Point, has_no_time_twice, joins, minutes_between }
import ../rules/minutes { MinuteOfDay, clock_text, minutes_a_day, of_day }
import ./rows { Problem, Row }

const headings: List<Text> = ["time", "hour", "when"]
const long_gap_minutes = 180

// The points are in order of time.
pub type Traffic { pub readonly points: List<Point>, pub readonly problems: List<Problem> }
  claim has_no_time_twice(@points)

// Each point is from a row, and each row has a point at its time that's at least as high.
pub spec fn has_every_row(text: Str, points: [Point]) -> Bool {
  pasted = rows.split(text, headings)
  (every point in points {
    any row in pasted { is_read_from(row, point) }
  })
    and every row in pasted {
      any point in points { covers(point, row) }
    }
}

spec fn is_at_time_of(row: Row, point: Point) -> Bool {
  row.cells.size == 2 and read_time(row.cells[0]) == point.minute
}

spec fn is_read_from(row: Row, point: Point) -> Bool {
  is_at_time_of(row, point) and rows.read_rate(row.cells[1]) == point.rate
}

spec fn covers(point: Point, row: Row) -> Bool {
  is_at_time_of(row, point) and rows.read_rate(row.cells[1]) is some(rate) and rate <= point.rate
}

pub fn read(text: Str) -> Traffic {
  claim if result.problems.is_empty() { has_every_row(text, result.points) }

  var highest = Map<MinuteOfDay, Point>(), given = Set<(MinuteOfDay, Bool)>()
  spec var accepted = List<Row>()
  pasted = rows.split(text, headings)
  problems = rows.read_each(pasted, row => {
    invariant every minute, kept in highest {
      kept.minute == minute and any source in pasted { is_read_from(source, kept) }
    }

    invariant every earlier in accepted {
      earlier.cells.size == 2
        and read_time(earlier.cells[0]) is some(minute)
        and highest.get(minute) is some(kept)
        and covers(kept, earlier)
    }

    point = read_point(row)

    // Two figures for one time may be two regions that should be added up, so that's refused. But a
    // day often has both 00:00 and 24:00, and there the higher is kept.
    if not given.add((point.minute, row.cells[0].starts_with("24"))) {
      fail Problem { line: row.line, message: "{clock_text(point.minute)} is given twice." }
    }

    if point.rate >= (highest.get(point.minute)?.rate else 0) { highest[point.minute] = point }
    spec accepted += [row]
  })

  prove if problems.is_empty() { accepted == pasted }
  Traffic { points: highest.values().sorted_by(point => point.minute), problems }
}

pub fn Traffic.forecast(self) -> Forecast? {
  claim (result is none) == (@points.is_empty() or not @problems.is_empty())
  claim if result is some(joined) { joins(joined, @points) }

  if @points.is_empty() or not @problems.is_empty() { return none }
  Forecast.through(@points)
}

// Warns of a stretch so long that a straight line across it could hide a peak.
pub fn Traffic.gap_warning(self) -> Text? {
  for i, from in @points {
    to = @points[(i + 1) % @points.size]
    if minutes_between(from, to) > long_gap_minutes {
      return "There are no figures between {clock_text(from.minute)} and {clock_text(to.minute)}, so a straight line is assumed."
    }
  }

  none
}

fn read_point(row: Row) -> Point {
  claim if succeeds { is_read_from(row, result) }

  line = row.line
  [time, amount] = row.cells else fail Problem { line, message: "Give a time and a rate." }
  minute = read_time(time)
    else fail Problem { line, message: "“{time}” isn't a time, such as 18:30." }
  rate = rows.read_rate(amount)
    else fail Problem { line, message: "“{amount}” isn't a rate, such as 950k or 1.2M." }
  Point { minute, rate }
}

// Reads a time on the 24-hour clock, such as 18:30 or just 18.
pub fn read_time(text: Str) -> MinuteOfDay? {
  (hours_text, rest) = text.cut(':')
  (minutes_text, seconds) = (rest else "00").cut(':')
  hours = try hours_text.parse_digits(10)
  past = try minutes_text.parse_digits(10)
  if hours > 24 or past > 59 or minutes_text.size != 2 or (seconds else "00") != "00" {
    return none
  }

  if hours * 60 + past > minutes_a_day { none } else { of_day(hours * 60 + past) }
}
