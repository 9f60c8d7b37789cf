// Works out what the chart shows. Places are percentages of its width and height.
import ../rules/minutes { Minute, minutes_a_day }
import ../rules/projection { Projection }
import ../session/session { Session }

const most_points = 1500

// There's no capacity for the minutes before the run began.
pub data Reading { minute: Minute, traffic: Int, needed: Int, capacity: Int? }

pub type BlockKind = past | current | planned
pub data Block { start: Minute, end: Minute, size: Size, kind: BlockKind }

pub data Timeline {
  from: Minute,
  to: Minute,
  now: Minute,
  readings: List<Reading>,
  levels: List<Int>,
  blocks: List<Block>,
  pauses: List<projection.Pause>,
}

pub fn Timeline.new(session: Session, plan: Projection) -> Timeline {
  now = plan.start
  from = (session.started.clamp(now - minutes_a_day / 2, now) - 15).floor_div(60) * 60
  last = if plan.ending is :strands(_) { max(plan.end(), now + minutes_a_day) } else { plan.end() }
  to = max((last + 30).ceil_div(60) * 60, from + 180)
  var readings = List<Reading>()
  stride = (to - from).ceil_div(most_points)
  for i in 0..=(to - from) / stride { readings.push(reading_at(session, plan, from + i * stride)) }

  pauses = plan.pauses.filter(pause => pause.peak is not none)
  Timeline {
    from,
    to,
    now,
    levels: levels_for(readings),
    readings,
    blocks: blocks_of(session, plan),
    pauses,
  }
}

fn reading_at(session: Session, plan: Projection, minute: Minute) -> Reading {
  run = session.run
  capacity: Int? = if minute <= plan.start {
    session.trail.at(run, minute)
  } else {
    plan.capacity_at(minute)
  }

  Reading { minute, traffic: run.forecast.at(minute), needed: run.needed_at(minute), capacity }
}

fn blocks_of(session: Session, plan: Projection) -> List<Block> {
  begun = session.batches.map(batch => Block {
    start: batch.start,
    end: batch.end else plan.batch_end,
    size: batch.positions.size,
    kind: if batch.end is none { :current } else { :past },
  })

  begun + plan.batches.map(batch => Block {
    start: batch.start,
    end: batch.end,
    size: batch.size,
    kind: :planned,
  })
}

// Round figures for the grid lines, from below the lowest reading to above the highest.
fn levels_for(readings: [Reading]) -> List<Int> {
  lowest = readings.map(it => min(it.traffic, it.capacity else it.traffic)).min() else 0
  highest = readings.map(it => max(it.needed, it.capacity else 0)).max() else 0
  step = round_step((highest - lowest).ceil_div(6))
  first = lowest / step
  List.filled_by(highest / step - first + 2, i => (first + i) * step)
}

fn round_step(at_least: Int) -> Int {
  var power = 1
  loop {
    if [power, 2 * power, 5 * power].first_where(step => step >= at_least) is some(step) {
      return step
    }

    power *= 10
  }
}

pub fn Timeline.hours(self) -> List<Minute> {
  step = 60 * ([1, 2, 3, 6, 12, 24].first_where(hours => @to - @from <= hours * 60 * 8) else 48)
  first = @from.ceil_div(step)
  List.filled_by(@to.floor_div(step) - first + 1, i => (first + i) * step)
}

pub fn Timeline.x(self, minute: Minute) -> F64 {
  100.0 * F64(minute.clamp(@from, @to) - @from) / F64(@to - @from)
}

pub fn Timeline.y(self, rate: Int) -> F64 {
  (bottom, top) = (@levels[0], @levels[@levels.size - 1])
  100.0 * F64(top - rate) / F64(top - bottom)
}

pub fn Timeline.reading_near(self, share_of_width: F64) -> Reading {
  last = @readings.size - 1
  @readings[(share_of_width * F64(last)).round().to_int_clamped(0, last)]
}

// The reading that's this many on from a minute's own, stopping at the chart's edges.
pub fn Timeline.reading_from(self, minute: Minute, offset: Int) -> Reading {
  place = @readings.partition_point(reading => reading.minute < minute)
  @readings[(place + offset).clamp(0, @readings.size - 1)]
}

// The points of a polyline through the readings that have this figure.
pub fn Timeline.line(self, figure: fn(Reading) -> Int?) -> Text {
  points = @readings.filter_map(reading => {
    some("{@x(reading.minute).to_fixed(2)},{@y(try figure(reading)).to_fixed(2)}")
  })

  points.join(" ")
}
