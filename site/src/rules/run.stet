// A whole rolling restart. Servers are known by their positions, which never change.
import json { Json }
import ./forecast { Forecast }
import ./minutes { Minute }
import ./offer
import ./policy { Policy, Step }
import ./server { Report, Server, may_become }

pub type Run {
  pub readonly servers: List<Server>,
  pub forecast: Forecast,
  pub policy: Policy,
  pub readonly step_began: Minute = 0,
}

pub Run is Json

pub fn Run.new(servers: List<Server>, forecast: Forecast, policy: Policy) -> Run {
  Run { servers, forecast, policy }
}

// The step that the batch is at. There's none between batches, or once all of its servers are
// stuck.
pub fn Run.step(self) -> Step? {
  for server in @servers {
    if server.stage is :in_batch(step) { return step }
  }

  none
}

// What can be counted on at a minute, if nothing happens meanwhile but warming.
pub fn Run.capacity_at(self, minute: Minute) -> Int {
  @servers.sum(server => server.credit(minute, @policy.warm_minutes))
}

pub fn Run.needed_at(self, minute: Minute) -> Int { @policy.with_reserve(@forecast.at(minute)) }

pub fn Run.spare_at(self, minute: Minute) -> Int { @capacity_at(minute) - @needed_at(minute) }

pub fn Run.due_at(self, step: Step) -> Minute { @step_began + @policy.minutes_for(step) }

// When the batch should be back in service. A step that's overdue is taken to end now.
pub fn Run.back_at(self, now: Minute) -> Minute {
  step = @step() else return now
  later_steps = Step.all.filter(other => Int(other) > Int(step))
  max(now, @due_at(step)) + later_steps.sum(later => @policy.minutes_for(later))
}

// When the last of the servers that have been restarted is fully warm.
pub fn Run.warm_at(self) -> Minute? {
  checks =
    @servers.filter_map(server => if server.stage is :returned(checked) { checked } else { none })
  (try checks.max()) + 1 + @policy.warm_minutes
}

// Whether there's nothing left for the operator to do.
pub fn Run.is_settled(self) -> Bool {
  claim result == every server in @servers {
    (server.stage is :returned(_) and server.restarts == 1)
      or server.stage is :skipped | :written_off(_)
  }

  not @servers.any(server => server.is_waiting() or server.is_in_batch() or server.is_troubled())
}

// No change adds or drops a server, or restarts one a second time.
spec fn follows(before: [Server], after: [Server]) -> Bool {
  after.size == before.size and every i in 0..before.size { may_become(before[i], after[i]) }
}

// Starts to drain the batch that's on offer, if there is one. Nothing else puts a server in a
// batch.
pub fn Run.begin_batch(edit self, now: Minute) -> ignorable List<Size> {
  claim follows(old @servers, @servers)
  claim every i in 0..@servers.size {
    if result.has(i) {
      @servers[i].stage == :in_batch(:drain)
    } else {
      @servers[i] == old @servers[i]
    }
  }

  // The harm to rule out is that following the page leaves auctions with nothing to serve them.
  claim result.is_empty() or every minute: Minute {
    if now <= minute <= now + @policy.batch_minutes() {
      offer.remaining(self, [], minute) >= @forecast.at(minute)
    }
  }

  batch = offer.next_batch(self, now)
  for position, edit server in @servers {
    if batch.has(position) { server.join_batch() }
  }

  if not batch.is_empty() { @step_began = now }

  batch
}

pub fn Run.finish_step(edit self, now: Minute) {
  claim follows(old @servers, @servers)

  for edit server in @servers { server.finish_step(now) }

  @step_began = now
}

pub fn Run.hear(edit self, position: Size, report: Report, now: Minute) -> ignorable Bool {
  claim follows(old @servers, @servers)

  position < @servers.size and @servers[position].hear(report, now)
}
