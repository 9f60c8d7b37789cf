// Plays the rest of a run forward, supposing that every step takes its expected time, that every
// offer is taken and a trial approved at once, and that no stuck or unknown server comes back.
import ./cover
import ./minutes { Minute, minutes_a_day }
import ./policy { Speed }
import ./run { Run }
import ./trial

const horizon = 7 * minutes_a_day

pub data Batch { start: Minute, end: Minute, size: Size, capacity: Int }

// A pause has a `peak` if traffic causes it. Otherwise it only waits for a trial to be watched, or
// for servers to warm.
pub data Pause { start: Minute, end: Minute, peak: Minute?, is_for_trial: Bool = false }

pub type Ending = finishes(Minute) | strands(Size) | over_a_week | halted

// `capacities` has one figure for each minute from `start`, until the capacity stops changing.
pub data Projection {
  start: Minute,
  batch_end: Minute,  // When the batch that's out now is back, or is called off.
  batches: List<Batch> = [],
  pauses: List<Pause> = [],
  capacities: List<Int> = [],
  ending: Ending = :over_a_week,
}

pub fn project(take run: Run, now: Minute) -> Projection {
  var projection = Projection { start: now, batch_end: now }
  var minute = projection.end_current_batch(edit run, now)
  projection.batch_end = minute
  while minute < now + horizon {
    if run.shown_halt() is not none {
      projection.ending = :halted
      break
    }

    minute = projection.see_trial_through(edit run, minute)
    opening = next_opening(run, minute) else {
      stranded = run.servers.count(server => server.is_waiting())
      projection.ending = if stranded > 0 {
        :strands(stranded)
      } else {
        :finishes(run.warm_at() else now)
      }

      break
    }

    start = opening.start
    if start > minute { projection.pauses.push(pause_before(run, minute, opening)) }
    projection.record_until(run, start)
    batch = run.begin_batch(start)
    minute = projection.see_batch_through(edit run, start)
    capacity = batch.sum(position => run.servers[position].machine.capacity)
    projection.batches.push(Batch { start, end: minute, size: batch.size, capacity })
  }

  projection.record_until(run, max(minute, run.warm_at() else now) + 1)
  projection
}

// Calls the batch off if it's held when its drain is due, or now if that's past. No later batch can
// be held, since each drains on time, and its offer covered the rest of its duration.
fn Projection.end_current_batch(edit self, edit run: Run, now: Minute) -> Minute {
  drained = max(now, run.due_at(:drain))
  if cover.hold(run, drained) is none { return @see_batch_through(edit run, now) }
  @record_until(run, drained)
  run.call_off(drained)
  drained
}

// Returns the minute at which the batch is back.
fn Projection.see_batch_through(edit self, edit run: Run, now: Minute) -> Minute {
  back = run.back_at(now)
  @record_until(run, back)
  while run.step() is not none { run.finish_step(back) }

  back
}

// Returns the minute from which the trial keeps nothing back.
fn Projection.see_trial_through(edit self, edit run: Run, now: Minute) -> Minute {
  end = max(now, trial.awaited_from(run) else return now)
  if end > now {
    @pauses.push(Pause { start: now, end, peak: none, is_for_trial: true })
  }

  run.approve(end)
  end
}

fn Projection.record_until(edit self, run: Run, end: Minute) {
  for minute in @start + @capacities.size..end { @capacities.push(run.capacity_at(minute)) }
}

// From `start`, a server of this capacity can be spared for `length` minutes.
data Opening { start: Minute, length: Int, capacity: Int }

// The capacity of the smallest waiting server, for each duration that a batch could have.
fn smallest_waiting(run: Run) -> Map<Int, Int> {
  var smallest = Map<Int, Int>()
  for speed in Speed.all {
    capacities = run.servers.filter_map(server => {
      is_wanted = server.is_waiting() and server.speed(run.policy) == speed
      if is_wanted { server.machine.capacity } else { none }
    })

    capacity = capacities.min() else continue
    length = run.policy.batch_minutes(speed)
    smallest[length] = min(capacity, smallest.get(length) else capacity)
  }

  smallest
}

// The first minute at which a batch would be offered. Once every server is warm each day is like
// the last, so there's no use in looking further than a day past that.
fn next_opening(run: Run, from: Minute) -> Opening? {
  var openings =
    smallest_waiting(run).map((length, capacity) => Opening { start: from, length, capacity })
  longest = try openings.map(opening => opening.length).max()
  for minute in from..=max(from, run.warm_at() else from) + minutes_a_day + longest {
    spare = run.spare_at(minute)
    for edit opening in openings {
      if spare < opening.capacity and minute <= opening.start + opening.length {
        opening.start = minute + 1
      }
    }

    // A short opening may be certain while a longer one that starts before it is still in doubt.
    first = try openings.min_by(opening => (opening.start, opening.capacity))
    if minute >= first.start + first.length { return first }
  }

  none
}

fn pause_before(run: Run, start: Minute, opening: Opening) -> Pause {
  end = opening.start
  peak = run.forecast.busiest(start, end - 1)
  spare_when_warm = run.capacity_at(run.warm_at() else start) - run.needed_at(peak)
  Pause { start, end, peak: if spare_when_warm < opening.capacity { peak } else { none } }
}

// The pause that's under way, if there is one.
pub fn Projection.pause_now(self) -> Pause? { @pauses.first_where(pause => pause.start == @start) }

pub fn Projection.end(self) -> Minute { @start + @capacities.size - 1 }

pub fn Projection.capacity_at(self, minute: Minute) -> Int {
  @capacities[min(minute, @end()) - @start]
}
