// A run together with the record of what has been done in it.
import json { Json }
import unicode
import ../rules/cover
import ../rules/forecast { Forecast }
import ../rules/minutes { Minute, length_text }
import ../rules/offer
import ../rules/policy { Policy, Step }
import ../rules/round { Safeguards }
import ../rules/run { Run, follows }
import ../rules/server { Report }
import ./moves { Move }
import ./trail { Trail }

// `step_minutes` has how long each step took, for those that were finished.
pub data PastBatch {
  start: Minute,
  end: Minute? = none,
  positions: List<Size>,
  step_minutes: List<Int> = [],
}

pub PastBatch is Json

// An adjustment, an approval, a halt or a resumption changes no server, so it's never a run's end.
pub data Entry { minute: Minute, text: Text, changed_no_server: Bool = false }
pub Entry is Json { changed_no_server as "is_adjustment" }

pub type Session {
  pub readonly run: Run,
  pub readonly started: Minute,
  pub readonly trail: Trail,
  pub readonly batches: List<PastBatch> = [],
  pub readonly log: List<Entry> = [],
}
  claim every pub method { follows(old @run.servers, @run.servers) }

pub Session is Json

pub fn Session.new(run: Run, now: Minute) -> Session {
  claim result.run == run

  text = "The run began, with {run.servers.size.with_noun("server", "servers")}."
  Session { run, started: now, trail: Trail(now), log: [Entry { minute: now, text }] }
}

// Whether this batch is out, and at this step. Batches count from 1.
pub fn Session.is_at(self, batch_number: Size, step: Step) -> Bool {
  batch_number == @batches.size and @run.step() == step
}

pub fn Session.make(edit self, move: Move, now: Minute) -> ignorable Bool {
  claim result == moves.is_allowed(old @run, old @batches.size, move, now)
  claim if result { moves.is_made(old @run, @run, move, now) } else { @run == old @run }
  claim @batches.size == old @batches.size + if result and move is :begin(_) { 1 } else { 0 }
  claim moves.drains_safely(old @run, @run, now)
  claim moves.restarts_safely(old @run, @run, now)
  claim moves.warms_gradually(old @run, @run, now)
  claim moves.heeds_halt(old @run, @run, move)
  claim moves.heeds_trial(old @run, @run, move, now)

  @trail.catch_up(@run, now)
  was_halted = @run.is_halted()
  happened = match move {
    :begin(batch) => @begin(batch, now)
    :finish_step(batch_number, step) => @finish_step(batch_number, step, now)
    :call_off(batch_number) => @call_off(batch_number, now)
    :report(position, report) => @hear(position, report, now)
    :adjust(policy, forecast, safeguards) => @adjust(policy, forecast, safeguards)
    :wind_up => @wind_up(now)
    :approve => @approve(now)
    :halt => @halt()
    :resume(reason) => @resume(reason)
  }

  text = happened else return false
  changed_no_server = move is :adjust(_, _, _) | :approve | :halt | :resume(_)
  @log.push(Entry { minute: now, text, changed_no_server })
  if not was_halted and move is not :halt and @run.is_halted() {
    @log.push(Entry { minute: now, text: halt_news(@run), changed_no_server: true })
  }

  if @run.step() is none and edit @batches.last() is some(batch) and batch.end is none {
    batch.end = now
  }

  true
}

// Each of these returns its line for the log, or none if it did nothing.

fn Session.begin(edit self, batch: [Size], now: Minute) -> Text? {
  if batch.is_empty() or offer.next_batch(@run, now) != batch { return none }
  positions = @run.begin_batch(now).sorted()
  @batches.push(PastBatch { start: now, positions })
  "Batch {@batches.size} began: {@run.names_of(positions)}."
}

fn Session.finish_step(edit self, batch_number: Size, step: Step, now: Minute) -> Text? {
  if not @is_at(batch_number, step) or cover.hold(@run, now) is not none { return none }
  if edit @batches.last() is some(batch) { batch.step_minutes.push(now - @run.step_began) }
  @run.finish_step(now)
  "Batch {@batches.size} {step_news(step)}."
}

fn Session.call_off(edit self, batch_number: Size, now: Minute) -> Text? {
  claim if result is not none { moves.is_made(old @run, @run, :call_off(batch_number), now) }

  if not @is_at(batch_number, :drain) { return none }
  @run.call_off(now)
  "Batch {@batches.size} was called off."
}

fn Session.hear(edit self, position: Size, report: Report, now: Minute) -> Text? {
  if not @run.hear(position, report, now) { return none }
  "{@run.servers[position].machine.name} {report_news(report)}."
}

fn Session.adjust(edit self, policy: Policy, forecast: Forecast, safeguards: Safeguards) -> Text? {
  if not @run.adjust(policy, forecast, safeguards) { return none }
  news = "The plan was adjusted. The reserve is {policy.reserve_percent}%, and a batch is expected to last {policy.batch_minutes(:usual)} minutes."
  if policy.slow_racks.is_empty() { return news }
  "{news} One with a server from a slow rack ({policy.slow_racks.join(", ")}) is expected to last {policy.batch_minutes(:slow)}."
}

// Lists every server that isn't done as an exception.
fn Session.wind_up(edit self, now: Minute) -> Text? {
  claim if old @run.step() is none { @run.is_settled() }
  claim if result is not none { moves.is_made(old @run, @run, :wind_up, now) }

  if @run.step() is not none or @run.is_settled() { return none }
  spec before = @run.servers
  for position in 0..@run.servers.size {
    invariant every i in 0..position { moves.is_wound_up(before[i], @run.servers[i]) }
    invariant every i in position..before.size { @run.servers[i] == before[i] }

    @run.hear(position, if @run.servers[position].is_waiting() { :skip } else { :give_up }, now)
  }

  "The servers that were left were listed as exceptions."
}

fn Session.approve(edit self, now: Minute) -> Text? {
  if not @run.approve(now) { return none }
  watch = length_text(@run.safeguards.watch_minutes)
  "The trial of {@run.names_of(@run.round.servers)} was approved, after its warm-up and a watch of {watch}."
}

fn Session.halt(edit self) -> Text? {
  if @run.is_halted() { return none }
  @run.halt()
  halt_news(@run)
}

fn Session.resume(edit self, reason: Str) -> Text? {
  trimmed = unicode.trim(reason)
  if trimmed.is_empty() or not @run.resume() { return none }
  "The run was resumed: {trimmed}"
}

// Says why a run is halted, and names the round's failures.
pub fn halt_news(run: Run) -> Text {
  why: Text = match run.round.halt else panic("the run should be halted") {
    :by_hand => "The run was halted by hand."
    :failed_trial => "The run halted when a server of its trial failed."
    :reached_limit(limit) =>
      "The run halted at its limit of {limit.with_noun("failure", "failures")}."
  }

  if run.round.failures.is_empty() { return why }
  "{why} Failed in this round: {run.names_of(run.round.failures)}."
}

table step_news(step: Step) -> Str {
  :drain   => "was drained"
  :restart => "was restarted"
  :check   => "passed its checks"
}

table report_news(report: Report) -> Str {
  :stuck     => "got stuck"
  :unknown   => "was marked unknown"
  :requeue   => "went back in the queue"
  :restarted => "came back restarted"
  :skip      => "was listed as an exception, and left serving"
  :give_up   => "was listed as an exception, out of service"
}

// When a settled run ended, which is at the last change to a server or once they were all warm.
pub fn Session.ended(self) -> Minute {
  last_change = @log.last_where(entry => not entry.changed_no_server)
  max(last_change?.minute else @started, @run.warm_at() else @started)
}

// A policy with longer steps, if the last three batches suggest one. It goes by each step's middle
// time, so that one coffee break isn't taken for the pace.
pub fn Session.slower_policy(self) -> Policy? {
  finished = @batches.filter(batch => batch.step_minutes.size == Step.all.size)
  if finished.size < 3 { return none }
  lengths = Step.all.map(step => {
    middle = finished[finished.size - 3..].map(batch => batch.step_minutes[Int(step)]).sorted()[1]
    middle.clamp(@run.policy.minutes_for(step), policy.longest_step)
  })

  slower = Policy {
    ..@run.policy,
    drain_minutes: lengths[0],
    restart_minutes: lengths[1],
    check_minutes: lengths[2],
  }

  if slower.out_minutes() > @run.policy.out_minutes() + 1 { slower } else { none }
}
