// The capacity that was credited in each minute so far. A run only knows its present state, so this
// is brought up to date before each change.
import json { Json }
import ../rules/minutes { Minute }
import ../rules/run { Run }

// A figure holds until the next sample, so a run that's left open for days stays small.
data Sample { minute: Minute, capacity: Int }
Sample is Json

pub type Trail { samples: List<Sample>, pub readonly until: Minute }
pub Trail is Json

pub fn Trail.new(start: Minute) -> Trail { Trail { samples: [], until: start } }

pub fn Trail.catch_up(edit self, run: Run, now: Minute) {
  steady_from = max(@until, run.warm_at() else @until)
  for minute in @until..min(now, steady_from + 1) {
    capacity = run.capacity_at(minute)
    if @samples.last()?.capacity != capacity { @samples.push(Sample { minute, capacity }) }
  }

  @until = max(@until, now)
}

// Gives none for a minute before the run began.
pub fn Trail.at(self, run: Run, minute: Minute) -> Int? {
  if minute >= @until { return run.capacity_at(minute) }
  @samples.get(@samples.partition_point(sample => sample.minute <= minute) - 1)?.capacity
}
