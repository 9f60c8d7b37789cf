// How large a batch a round has earned, and when its trial may be approved.
import ./minutes { Minute }
import ./run { Run }

pub spec fn allows(run: Run, batch_size: Int) -> Bool {
  trial_size = run.safeguards.trial_size
  back = run.round.servers.count(i => run.servers[i].stage is :returned(_))
  trial_size == 0
    or if run.round.is_approved {
      batch_size <= 2 * back or batch_size <= trial_size
    } else {
      run.round.servers.size + batch_size <= trial_size
    }
}

// The most servers that the round allows in an offer. There's no cap if there's no trial.
pub fn cap(run: Run) -> Int? {
  claim every size: Size { allows(run, size) == (size <= (result else size)) }

  trial_size = run.safeguards.trial_size
  if trial_size == 0 { return none }
  if not run.round.is_approved { return trial_size - run.round.servers.size }
  max(trial_size, 2 * run.round.servers.count(position => run.servers[position].is_restarted()))
}

// The trial is full, and each of its servers has been warm for as long as it's to be watched.
pub spec fn may_approve(run: Run, now: Minute) -> Bool {
  not run.round.is_approved
    and run.round.halt is none
    and 0 < run.safeguards.trial_size == run.round.servers.size
    and every i in run.round.servers {
      run.servers[i].stage is :returned(checked)
        and checked + 1 + run.servers[i].warm_up(run.policy) + run.safeguards.watch_minutes <= now
    }
}

// The first minute at which the trial may be approved, once it's full and back in service.
pub fn approval_from(run: Run) -> Minute? {
  claim every now: Minute {
    may_approve(run, now) == (result is some(first) and first <= now)
  }

  if not run.is_on_trial() or run.is_halted() { return none }
  if run.round.servers.size < run.safeguards.trial_size { return none }
  var last: Minute? = none
  for position in run.round.servers {
    invariant if last is some(latest) {
      any i in run.round.servers { run.servers[i].warm_at(run.policy) == latest }
    }

    if not run.servers[position].is_restarted() { return none }
    warm = try run.servers[position].warm_at(run.policy)
    last = max(warm, last else warm)
  }

  (try last) + run.safeguards.watch_minutes
}

// The same, but only if there's a server for the trial to keep back.
pub fn awaited_from(run: Run) -> Minute? {
  if run.has_more_to_restart() { approval_from(run) } else { none }
}
