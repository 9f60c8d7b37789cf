// Finds where capacity falls short of traffic and the reserve.
import ./minutes { Minute }
import ./policy { Step }
import ./run { Run }

pub data Shortage { minute: Minute, amount: Int }

// The least whole number of requests that `capacity` lacks. It's 0 or less if there's cover.
spec fn lack(run: Run, capacity: Int, minute: Minute) -> Int {
  (run.forecast.at(minute) * (100 + run.policy.reserve_percent) + 99) / 100 - capacity
}

spec fn lack_without_batch(run: Run, minute: Minute) -> Int {
  others = run.servers.sum(server => {
    if server.stage is :in_batch(_) { 0 } else { server.credit(minute, run.policy.warm_minutes) }
  })

  lack(run, others, minute)
}

// The other servers cover every minute until a batch that restarts now should be warm.
pub spec fn covers_restart(run: Run, now: Minute) -> Bool {
  warm = now + run.policy.restart_minutes + run.policy.check_minutes + run.policy.warm_minutes
  every minute in now..=warm { lack_without_batch(run, minute) <= 0 }
}

pub spec fn is_held(run: Run, now: Minute) -> Bool {
  run.step() == Step.drain and not covers_restart(run, now)
}

// The first short minute that keeps a draining batch from its restart, if there is one.
pub fn hold(run: Run, now: Minute) -> Shortage? {
  claim (result is not none) == is_held(run, now)
  claim if result is some(first) {
    first.minute >= now
      and first.amount == lack_without_batch(run, first.minute)
      and first.amount > 0
      and every minute in now..first.minute { lack_without_batch(run, minute) <= 0 }
  }

  if run.step() != Step.drain { return none }
  first_shortage(run, now, now + run.policy.batch_minutes() - run.policy.drain_minutes)
}

// The first short minute within one batch's duration, even if the batch that's out goes ahead. The
// projection wouldn't show it, since that counts on the operator to call a held batch off.
pub fn next_shortfall(take run: Run, now: Minute) -> Minute? {
  back = run.back_at(now)
  while run.step() is not none { run.finish_step(back) }

  first_shortage(run, now, now + run.policy.batch_minutes())?.minute
}

// This supposes that nothing happens meanwhile but warming.
fn first_shortage(run: Run, from: Minute, to: Minute) -> Shortage? {
  for minute in from..=to {
    spare = run.spare_at(minute)
    if spare < 0 { return Shortage { minute, amount: -spare } }
  }

  none
}
