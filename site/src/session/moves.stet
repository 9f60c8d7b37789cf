// What the operator can do, when she may, and what it does to the run.
import unicode
import ../rules/cover
import ../rules/forecast { Forecast }
import ../rules/minutes { Minute }
import ../rules/offer
import ../rules/policy { Policy, Step }
import ../rules/round { Round, Safeguards }
import ../rules/run {
  Run, has_begun, has_called_off, has_counted, has_enrolled, has_heard, has_right_halt,
  has_same_plan, has_stepped,
}
import ../rules/server { Report, Server, makes_sense }
import ../rules/trial

// A move names the batch and the step that the operator was looking at. It's refused if that's out
// of date, as it may be when the minute has just turned or another tab has gone ahead.
pub type Move =
  | begin(List<Size>)
  | finish_step(batch_number: Size, step: Step)
  | call_off(batch_number: Size)
  | report(position: Size, report: Report)
  | adjust(policy: Policy, forecast: Forecast, safeguards: Safeguards)
  | wind_up
  | approve
  | halt
  | resume(reason: Text)

pub spec fn is_allowed(run: Run, batches_begun: Int, move: Move, now: Minute) -> Bool {
  match move {
    :begin(batch) => not batch.is_empty() and batch == offer.next_batch(run, now)
    :finish_step(batch_number, step) =>
      batch_number == batches_begun and run.step() == step and not cover.is_held(run, now)
    :call_off(batch_number) => batch_number == batches_begun and run.step() == Step.drain
    :report(position, report) =>
      position < run.servers.size and makes_sense(run.servers[position], report)
    :adjust(_, _, safeguards) => safeguards.trial_size == run.safeguards.trial_size
    :wind_up => run.step() is none and not run.is_settled()
    :approve => trial.may_approve(run, now)
    :halt => run.round.halt is none
    :resume(reason) =>
      run.round.halt is not none and run.step() is none and not unicode.trim(reason).is_empty()
  }
}

pub spec fn is_made(before: Run, after: Run, move: Move, now: Minute) -> Bool {
  (move is :adjust(_, _, _) or has_same_plan(before, after))
    and is_round_after(before, after, move)
    and match move {
      :begin(batch) => has_begun(before, after, batch)
      :finish_step(_, _) => has_stepped(before, after, now)
      :call_off(_) => has_called_off(before, after)
      :report(position, report) => has_heard(before, after, position, report, now)
      :adjust(policy, forecast, safeguards) => after.servers == before.servers
        and after.policy == policy
        and after.forecast == forecast
        and after.safeguards == safeguards
      :wind_up => after.servers.size == before.servers.size
        and every i in 0..before.servers.size { is_wound_up(before.servers[i], after.servers[i]) }
      :approve | :halt | :resume(_) => after.servers == before.servers
    }
}

spec fn is_round_after(before: Run, after: Run, move: Move) -> Bool {
  was = before.round
  match move {
    :begin(_) | :call_off(_) | :wind_up => after.round == was
    :finish_step(_, _) => has_enrolled(before, after)
    :report(position, report) => has_counted(before, after, position, report)
    :adjust(_, _, _) => after.round == Round { ..was, halt: after.round.halt }
      and has_right_halt(before, after, false)
    :approve => after.round == Round { ..was, is_approved: true }
    :halt => after.round == Round { ..was, halt: :by_hand }
    :resume(_) => after.round == Round {}
  }
}

// A server that was in trouble stays out of service.
pub spec fn is_wound_up(before: Server, after: Server) -> Bool {
  after.restarts == before.restarts and match before.stage {
    :waiting => after.stage == :skipped
    :troubled(trouble) => after.stage == :given_up(trouble)
    else => after == before
  }
}

// The harm that no move may do, even one that's added later: to take a server out for a batch, and
// leave too little to cover the traffic and the reserve.
pub spec fn drains_safely(before: Run, after: Run, now: Minute) -> Bool {
  offer.is_covered(after, [], now) or every i in 0..min(before.servers.size, after.servers.size) {
    if after.servers[i].stage is :in_batch(_) { before.servers[i].stage is :in_batch(_) }
  }
}

// Nor may any move bring a server to its restart, from which there's no going back, without cover.
pub spec fn restarts_safely(before: Run, after: Run, now: Minute) -> Bool {
  cover.covers_restart(after, now) or every i in 0..min(before.servers.size, after.servers.size) {
    if after.servers[i].stage == :in_batch(:restart) {
      before.servers[i].stage == :in_batch(:restart)
    }
  }
}

// Nor may any move add to the credit of a server that could be cold. Only time does that. Both
// sides use the same warm-ups, since the operator may change her estimate of them.
pub spec fn warms_gradually(before: Run, after: Run, now: Minute) -> Bool {
  every i in 0..min(before.servers.size, after.servers.size) {
    after.servers[i].restarts == 0
      or after.servers[i].credit(now, after.policy) <= before.servers[i].credit(now, after.policy)
  }
}

// Nor may any move take a server further toward its restart during a halt, which lasts until the
// operator resumes.
pub spec fn heeds_halt(before: Run, after: Run, move: Move) -> Bool {
  if before.round.halt is none { return true }
  (move is :resume(_) or after.round.halt == before.round.halt)
    and every i in 0..min(before.servers.size, after.servers.size) {
      after.servers[i].stage == before.servers[i].stage
        or after.servers[i].stage is not :in_batch(:drain) | :in_batch(:restart)
    }
}

// Nor may any move give the release to more servers than the trial has room for, until the operator
// approves, by when each of them has to have been warm for the whole watch.
pub spec fn heeds_trial(before: Run, after: Run, move: Move, now: Minute) -> Bool {
  trial_size = before.safeguards.trial_size
  after.safeguards.trial_size == trial_size
    and (trial_size == 0 or after.round.is_approved or after.round.servers.size <= trial_size)
    and (move is :resume(_) or every i in before.round.servers { after.round.servers.has(i) })
    and (every i in 0..min(before.servers.size, after.servers.size) {
      after.servers[i].stage != :in_batch(:restart)
        or before.servers[i].stage == :in_batch(:restart)
        or after.round.servers.has(i)
    })
    and if after.round.is_approved and not before.round.is_approved {
      move is :approve and every i in before.round.servers {
        before.servers[i].stage is :returned(checked)
          and now - checked
            > before.servers[i].warm_up(before.policy) + before.safeguards.watch_minutes
      }
    } else {
      true
    }
}
