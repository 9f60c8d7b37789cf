// A whole rolling restart. Servers are known by their positions, which never change.
import json { Json }
import ./forecast { Forecast }
import ./minutes { Minute }
import ./offer
import ./policy { Policy, Step }
import ./round { Halt, Round, Safeguards, unguarded }
import ./server { Report, Server, is_as_reported, is_step_on, makes_sense, may_become }
import ./trial

pub type Run {
  pub readonly servers: List<Server>,
  pub forecast: Forecast,
  pub policy: Policy,
  pub readonly step_began: Minute = 0,
  pub readonly safeguards: Safeguards = unguarded,  // An earlier release's run has none.
  pub readonly round: Round = Round {},
}
  // One button confirms a step for the whole batch, so its servers are never at different steps.
  claim not (has_step(@servers, :drain) and has_step(@servers, :restart))
  claim not (has_step(@servers, :drain) and has_step(@servers, :check))
  claim not (has_step(@servers, :restart) and has_step(@servers, :check))
  claim every method { follows(old @servers, @servers) }
  claim every i in @round.servers { i < @servers.size and @servers[i].restarts == 1 }
  // A trial that isn't approved has room for every server that's about to join it.
  claim if @safeguards.trial_size > 0 and not @round.is_approved {
    @round.servers.size + @servers.count(server => server.stage == :in_batch(:drain))
      <= @safeguards.trial_size
  }
  claim every i in @round.failures { i < @servers.size }
  // No run goes on at its limit, or with a trial that has gone wrong.
  claim if 0 < @safeguards.failure_limit <= @round.failures.size { @round.halt is not none }
  claim if @safeguards.trial_size > 0 and not @round.is_approved and @round.halt is none {
    every i in @round.servers { @servers[i].stage is :in_batch(_) | :returned(_) }
  }

pub Run is Json

spec fn has_step(servers: [Server], step: Step) -> Bool {
  any server in servers { server.stage is :in_batch(reached) and reached == step }
}

// No change adds or drops a server, or restarts one a second time.
pub spec fn follows(before: [Server], after: [Server]) -> Bool {
  after.size == before.size and every i in 0..before.size { may_become(before[i], after[i]) }
}

pub spec fn has_same_plan(before: Run, after: Run) -> Bool {
  after.policy == before.policy
    and after.forecast == before.forecast
    and after.safeguards == before.safeguards
}

pub fn Run.new(
  servers: List<Server>,
  forecast: Forecast,
  policy: Policy,
  safeguards: Safeguards = unguarded,
) -> Run {
  require every server in servers { not server.is_in_batch() }
  claim result.servers == servers and result.forecast == forecast and result.policy == policy
  claim result.safeguards == safeguards and result.round == Round {}

  Run { servers, forecast, policy, safeguards }
}

// The step that the batch is at. There's none between batches, or once all of its servers are
// stuck.
pub fn Run.step(self) -> Step? {
  claim every step: Step { (result == step) == has_step(@servers, step) }

  for server in @servers {
    if server.stage is :in_batch(step) { return step }
  }

  none
}

// What can be counted on at a minute, if nothing happens meanwhile but warming.
pub fn Run.capacity_at(self, minute: Minute) -> Int {
  @servers.sum(server => server.credit(minute, @policy))
}

pub fn Run.needed_at(self, minute: Minute) -> Int { @policy.with_reserve(@forecast.at(minute)) }

pub fn Run.spare_at(self, minute: Minute) -> Int { @capacity_at(minute) - @needed_at(minute) }

pub fn Run.due_at(self, step: Step) -> Minute { @step_began + @policy.minutes_for(step) }

// When the batch should be back in service. A step that's overdue is taken to end now.
pub fn Run.back_at(self, now: Minute) -> Minute {
  step = @step() else return now
  later_steps = Step.all.filter(other => Int(other) > Int(step))
  max(now, @due_at(step)) + later_steps.sum(later => @policy.minutes_for(later))
}

// When the last of the servers that have come back is fully warm.
pub fn Run.warm_at(self) -> Minute? { @servers.filter_map(server => server.warm_at(@policy)).max() }

// The names of the servers that were given up on.
pub fn Run.given_up(self) -> List<Text> {
  claim every name: Text {
    result.has(name)
      == any server in @servers { server.stage is :given_up(_) and server.machine.name == name }
  }

  @servers.filter(server => server.is_given_up()).map(server => server.machine.name)
}

pub fn Run.is_on_trial(self) -> Bool { @safeguards.trial_size > 0 and not @round.is_approved }

pub fn Run.is_halted(self) -> Bool { @round.halt is not none }

pub fn Run.has_more_to_restart(self) -> Bool {
  claim result == any server in @servers { server.stage is :waiting | :in_batch(:drain) }

  @servers.any(server => server.is_waiting() or server.is_draining())
}

// A halt is only shown while it keeps a server back. It stands all the same, in case one is queued
// again.
pub fn Run.shown_halt(self) -> Halt? {
  if @has_more_to_restart() { @round.halt } else { none }
}

// The names of the servers at these positions, in the order of the fleet.
pub fn Run.names_of(self, positions: [Size]) -> Text {
  positions.sorted().map(position => @servers[position].machine.name).join(", ")
}

// Whether there's nothing left for the operator to do.
pub fn Run.is_settled(self) -> Bool {
  claim result == every server in @servers {
    (server.stage is :returned(_) and server.restarts == 1)
      or server.stage is :skipped | :resumed(_) | :given_up(_)
  }

  not @servers.any(server => server.is_waiting() or server.is_in_batch() or server.is_troubled())
}

// Whether there's nothing left to wait for either.
pub fn Run.is_complete(self, now: Minute) -> Bool { @is_settled() and (@warm_at() else now) <= now }

// The batch is draining, and every other server is as it was.
pub spec fn has_begun(before: Run, after: Run, batch: [Size]) -> Bool {
  after.servers.size == before.servers.size and every i in 0..before.servers.size {
    if batch.has(i) {
      after.servers[i].stage == :in_batch(:drain)
    } else {
      after.servers[i] == before.servers[i]
    }
  }
}

// Starts to drain the batch that's on offer, if there is one.
pub fn Run.begin_batch(edit self, now: Minute) -> ignorable List<Size> {
  claim result == offer.next_batch(old self, now)
  claim has_begun(old self, self, result) and has_same_plan(old self, self)
  claim @round == old @round
  claim @step_began == if result.is_empty() { old @step_began } else { now }

  // The harm to rule out is that following the page leaves too little in service.
  claim result.is_empty() or offer.is_covered(self, [], now)

  batch = offer.next_batch(self, now)
  if batch.is_empty() { return batch }
  for position, edit server in @servers {
    invariant @servers.count(it => it.stage == :in_batch(:drain)) <= batch.count(i => i < position)

    if batch.has(position) { server.join_batch() }
  }

  @step_began = now
  batch
}

pub spec fn has_stepped(before: Run, after: Run, now: Minute) -> Bool {
  after.servers.size == before.servers.size
    and every i in 0..before.servers.size { is_step_on(before.servers[i], after.servers[i], now) }
}

// The servers that were draining have joined the round, which is otherwise as it was.
pub spec fn has_enrolled(before: Run, after: Run) -> Bool {
  (was, round) = (before.round, after.round)
  round.failures == was.failures
    and round.is_approved == was.is_approved
    and round.halt == was.halt
    and round.servers.size
      == was.servers.size + before.servers.count(server => server.stage == :in_batch(:drain))
    and every i in 0..before.servers.size {
      round.servers.has(i) == (was.servers.has(i) or before.servers[i].stage == :in_batch(:drain))
    }
}

pub fn Run.finish_step(edit self, now: Minute) {
  claim has_stepped(old self, self, now) and has_same_plan(old self, self) and @step_began == now
  claim has_enrolled(old self, self)

  for position, edit server in @servers {
    if server.is_draining() { @round.servers.push(position) }
    server.finish_step(now)
  }

  @step_began = now
}

spec fn is_called_off(before: Server, after: Server) -> Bool {
  if before.stage is :in_batch(_) { after.stage == :waiting } else { after == before }
}

pub spec fn has_called_off(before: Run, after: Run) -> Bool {
  after.servers.size == before.servers.size
    and every i in 0..before.servers.size { is_called_off(before.servers[i], after.servers[i]) }
}

pub fn Run.call_off(edit self, now: Minute) {
  require @step() == Step.drain
  claim has_called_off(old self, self) and has_same_plan(old self, self) and @round == old @round

  for edit server in @servers {
    if server.is_in_batch() { server.hear(:requeue, now) }
  }
}

// The report has changed the server that it names, and no other.
pub spec fn has_heard(
  before: Run,
  after: Run,
  position: Size,
  report: Report,
  now: Minute,
) -> Bool {
  after.servers.size == before.servers.size and every i in 0..before.servers.size {
    if i == position {
      is_as_reported(before.servers[i], after.servers[i], report, now)
    } else {
      after.servers[i] == before.servers[i]
    }
  }
}

// The halt that a round should have, given the one that it had, and whether its trial just failed.
pub spec fn has_right_halt(before: Run, after: Run, is_trial_failed: Bool) -> Bool {
  limit = after.safeguards.failure_limit
  if before.round.halt is not none { return after.round.halt == before.round.halt }
  if is_trial_failed { return after.round.halt is some(:failed_trial) }
  if limit > 0 and after.round.failures.size >= limit {
    after.round.halt is some(:reached_limit(reached)) and reached == limit
  } else {
    after.round.halt is none
  }
}

// A server fails if it's reported stuck or unknown after its restart was counted. It counts once.
pub spec fn has_counted(before: Run, after: Run, position: Size, report: Report) -> Bool {
  (was, round) = (before.round, after.round)
  is_failure = report is :stuck | :unknown and before.servers[position].restarts == 1
  is_in_trial =
    before.safeguards.trial_size > 0 and not was.is_approved and was.servers.has(position)
  round.servers == was.servers
    and round.is_approved == was.is_approved
    and has_right_halt(before, after, is_failure and is_in_trial)
    and if is_failure and not was.failures.has(position) {
      round.failures == was.failures + [position]
    } else {
      round.failures == was.failures
    }
}

pub fn Run.hear(edit self, position: Size, report: Report, now: Minute) -> ignorable Bool {
  claim result == old (position < @servers.size and makes_sense(@servers[position], report))
  claim if result { has_heard(old self, self, position, report, now) } else { self == old self }
  claim if result { has_counted(old self, self, position, report) }
  claim has_same_plan(old self, self) and @step_began == old @step_began

  is_on_trial = @is_on_trial()
  if position >= @servers.size or not @servers[position].hear(report, now) { return false }
  if report is :stuck | :unknown and @servers[position].restarts > 0 {
    if not @round.failures.has(position) { @round.failures.push(position) }
    if is_on_trial and @round.servers.has(position) { @round.stop(:failed_trial) }
    @round.apply_limit(@safeguards.failure_limit)
  }

  true
}

// The trial size can't be changed.
pub fn Run.adjust(
  edit self,
  policy: Policy,
  forecast: Forecast,
  safeguards: Safeguards,
) -> ignorable Bool {
  if safeguards.trial_size != @safeguards.trial_size { return false }
  @policy = policy
  @forecast = forecast
  @safeguards = safeguards
  @round.apply_limit(safeguards.failure_limit)
  true
}

pub fn Run.approve(edit self, now: Minute) -> ignorable Bool {
  claim result == trial.may_approve(old self, now)

  if now < (trial.approval_from(self) else return false) { return false }
  @round.is_approved = true
  true
}

pub fn Run.halt(edit self) { @round.stop(:by_hand) }

pub fn Run.resume(edit self) -> ignorable Bool {
  if not @is_halted() or @step() is not none { return false }
  @round = Round {}
  true
}
