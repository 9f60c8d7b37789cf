// Finds where capacity falls short of traffic and the reserve.
import ./minutes { Minute, minutes_a_day }
import ./offer
import ./policy { Step, slow_if }
import ./run { Run }

pub data Shortage { minute: Minute, amount: Int }

// The least whole number of requests that `capacity` lacks. It's 0 or less if there's cover.
spec fn lack(run: Run, capacity: Int, minute: Minute) -> Int {
  (run.forecast.at(minute) * (100 + run.policy.reserve_percent) + 99) / 100 - capacity
}

spec fn lack_without_batch(run: Run, minute: Minute) -> Int {
  others = run.servers.sum(server => {
    if server.stage is :in_batch(_) { 0 } else { server.credit(minute, run.policy) }
  })

  lack(run, others, minute)
}

// The other servers cover every minute until a batch that restarts now should be warm.
pub spec fn covers_restart(run: Run, now: Minute) -> Bool {
  back = now + run.policy.restart_minutes + run.policy.check_minutes
  warm = back + run.policy.warm_up(offer.speed_of(run, []))
  every minute: Minute {
    if now <= minute <= warm { lack_without_batch(run, minute) <= 0 }
  }
}

pub spec fn is_held(run: Run, now: Minute) -> Bool {
  run.step() == Step.drain and (run.round.halt is not none or not covers_restart(run, now))
}

pub type Hold = short(Shortage) | halted

// What keeps a draining batch from its restart: the first short minute, or failing that, a halt.
pub fn hold(run: Run, now: Minute) -> Hold? {
  claim (result is not none) == is_held(run, now)
  claim if result is some(:halted) { covers_restart(run, now) }
  claim if result is some(:short(first)) {
    first.minute >= now
      and first.amount == lack_without_batch(run, first.minute)
      and first.amount > 0
      and every minute in now..first.minute { lack_without_batch(run, minute) <= 0 }
  }

  if run.step() != Step.drain { return none }
  speed = slow_if(run.servers.any(server => server.is_in_batch() and server.is_slow(run.policy)))
  warm = now + run.policy.batch_minutes(speed) - run.policy.drain_minutes
  if first_shortage(run, now, warm) is some(shortage) { return :short(shortage) }
  if run.is_halted() { :halted } else { none }
}

// The first short minute within one batch's duration, even if the batch that's out goes ahead. The
// projection wouldn't show it, since that counts on the operator to call a held batch off. It looks
// as far as a slow batch lasts while a slow server is out or warming.
pub fn next_shortfall(take run: Run, now: Minute) -> Minute? {
  back = run.back_at(now)
  while run.step() is not none { run.finish_step(back) }

  is_slow_one_cold = run.servers.any(server => {
    server.is_slow(run.policy) and (server.warm_at(run.policy) else now) > now
  })

  first_shortage(run, now, now + run.policy.batch_minutes(slow_if(is_slow_one_cold)))?.minute
}

// This supposes that nothing happens meanwhile but warming.
fn first_shortage(run: Run, from: Minute, to: Minute) -> Shortage? {
  for minute in from..=to {
    spare = run.spare_at(minute)
    if spare < 0 { return Shortage { minute, amount: -spare } }
  }

  none
}

// A shortage that no amount of waiting or warming would mend.
pub data ShortPeak { from: Minute, worst: Shortage }

spec fn lack_at_best(run: Run, minute: Minute) -> Int {
  best = run.servers.sum(server => {
    if server.stage is :troubled(_) | :given_up(_) { 0 } else { server.machine.capacity }
  })

  lack(run, best, minute)
}

// Looks 24 hours ahead, and takes each server that isn't stuck, unknown or given up on in full.
pub fn short_peak(run: Run, now: Minute) -> ShortPeak? {
  claim (result is none) == every minute in now..=now + 24 * 60 { lack_at_best(run, minute) <= 0 }
  claim if result is some(peak) {
    now <= peak.from <= peak.worst.minute <= now + 24 * 60
      and lack_at_best(run, peak.from) > 0
      and peak.worst.amount == lack_at_best(run, peak.worst.minute)
      and (every minute in now..peak.from { lack_at_best(run, minute) <= 0 })
      and (every minute in now..peak.worst.minute { lack_at_best(run, minute) < peak.worst.amount })
      and every minute in now..=now + 24 * 60 { lack_at_best(run, minute) <= peak.worst.amount }
  }

  capacity = run.servers.sum(server => {
    if server.is_troubled() or server.is_given_up() { 0 } else { server.machine.capacity }
  })

  var peak: ShortPeak? = none
  for minute in now..=now + minutes_a_day {
    invariant every earlier in now..minute {
      lack_at_best(run, earlier) <= (peak?.worst.amount else 0)
    }

    invariant if peak is some(found) {
      every earlier in now..found.worst.minute { lack_at_best(run, earlier) < found.worst.amount }
    }

    amount = run.needed_at(minute) - capacity
    if amount > (peak?.worst.amount else 0) {
      peak = ShortPeak { from: peak?.from else minute, worst: Shortage { minute, amount } }
    }
  }

  peak
}
