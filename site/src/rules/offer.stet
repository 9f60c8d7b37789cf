// Chooses the next batch.
import ./minutes { Minute }
import ./policy { Speed }
import ./run { Run }
import ./server { Server }
import ./trial

// What the servers outside a batch can be counted on for.
pub spec fn remaining(run: Run, batch: [Size], minute: Minute) -> Int {
  range_list(0, run.servers.size).sum(i => {
    if batch.has(i) { 0 } else { run.servers[i].credit(minute, run.policy) }
  })
}

// It's slow if a slow rack has a server in this batch, or in the one that's out.
pub spec fn speed_of(run: Run, batch: [Size]) -> Speed {
  has_slow_server = any i in 0..run.servers.size {
    (batch.has(i) or run.servers[i].stage is :in_batch(_))
      and run.policy.slow_racks.has(run.servers[i].machine.rack)
  }

  if has_slow_server { :slow } else { :usual }
}

// The brief's first rule. The batch itself gets no credit, so it holds even if none of it comes
// back.
pub spec fn is_covered(run: Run, batch: [Size], now: Minute) -> Bool {
  every minute: Minute {
    if now <= minute <= now + run.policy.batch_minutes(speed_of(run, batch)) {
      remaining(run, batch, minute) * 100
        >= run.forecast.at(minute) * (100 + run.policy.reserve_percent)
    }
  }
}

spec fn is_spread_out(run: Run, batch: [Size]) -> Bool {
  every rack: Text {
    batch.count(i => i < run.servers.size and run.servers[i].machine.rack == rack)
      <= run.policy.rack_limit
  }
}

pub spec fn may_offer(run: Run, batch: [Size], now: Minute) -> Bool {
  is_covered(run, batch, now)
    and run.step() is none
    and batch.size <= run.policy.batch_limit
    and run.round.halt is none
    and trial.allows(run, batch.size)
    and is_spread_out(run, batch)
    and every i in batch { i < run.servers.size and run.servers[i].stage == :waiting }
}

spec fn is_room(run: Run, now: Minute, speed: Speed, spare: Int) -> Bool {
  end = now + run.policy.batch_minutes(speed)
  (every minute: Minute {
    if now <= minute <= end { spare <= remaining(run, [], minute) - run.needed_at(minute) }
  })
    and any minute: Minute {
      now <= minute <= end and spare == remaining(run, [], minute) - run.needed_at(minute)
    }
}

// The most capacity that could go now, and stay away for a batch's whole expected duration.
pub fn room(run: Run, now: Minute, speed: Speed) -> Int {
  spec end = now + run.policy.batch_minutes(speed)
  claim every minute in now..=end { result <= run.spare_at(minute) }
  claim any minute in now..=end { result == run.spare_at(minute) }
  claim is_room(run, now, speed, result)

  proof nothing_taken(run)
  var least = run.spare_at(now)
  for minute in now + 1..=now + run.policy.batch_minutes(speed) {
    invariant every earlier in now..minute {
      least <= remaining(run, [], earlier) - run.needed_at(earlier)
    }

    invariant any earlier in now..minute {
      least == remaining(run, [], earlier) - run.needed_at(earlier)
    }

    least = min(least, run.spare_at(minute))
  }

  least
}

// The positions of the servers to restart next. It's empty if none can safely go.
pub fn next_batch(run: Run, now: Minute) -> List<Size> {
  claim result.is_empty() or may_offer(run, result, now)

  // There's no needless pause: with no batch out, any one server that could go gets an offer,
  // unless a halt or a trial keeps it back.
  claim if result.is_empty()
      and run.step() is none
      and run.round.halt is none
      and trial.allows(run, 1) {
    every i in 0..run.servers.size {
      run.servers[i].stage != :waiting or not is_covered(run, [i], now)
    }
  }

  var batch = List<Size>()
  if run.step() is not none or run.is_halted() { return batch }
  limit = min(run.policy.batch_limit, trial.cap(run) else run.policy.batch_limit)
  usual_room = room(run, now, :usual)
  slow_room = if run.policy.slow_racks.is_empty() { usual_room } else { room(run, now, :slow) }
  var taken = 0, is_slow = false
  order = queue(run.servers)
  for tried, position in order {
    invariant every minute: Minute {
      remaining(run, batch, minute) >= remaining(run, [], minute) - taken
    }

    invariant is_slow == (speed_of(run, batch) is :slow)
    invariant every i in batch { i < run.servers.size and run.servers[i].is_waiting() }
    invariant batch.is_empty() or taken <= if is_slow { slow_room } else { usual_room }
    invariant if batch.is_empty() {
      taken == 0 and every i in order[..tried] {
        run.servers[i].machine.capacity
          > if run.servers[i].is_slow(run.policy) { slow_room } else { usual_room }
      }
    }

    machine = run.servers[position].machine
    if batch.size == limit { break }
    neighbors = batch.count(other => run.servers[other].machine.rack == machine.rack)

    // One slow server makes the whole batch last longer, so all of it has to fit that room.
    would_be_slow = is_slow or run.policy.is_slow(machine.rack)
    left = (if would_be_slow { slow_room } else { usual_room }) - taken
    if machine.capacity <= left and neighbors < run.policy.rack_limit {
      prove every minute: Minute {
        remaining(run, batch + [position], minute)
          >= remaining(run, batch, minute) - machine.capacity
      } by {
        one_more_taken(run, batch, position, minute)
      }

      batch.push(position)
      taken += machine.capacity
      is_slow = would_be_slow
    }
  }

  // A server that's larger than its room would leave the tightest minute short.
  prove every i in 0..run.servers.size {
    server = run.servers[i]
    if server.is_waiting()
        and server.machine.capacity
          > (if server.is_slow(run.policy) { slow_room } else { usual_room }) {
      not is_covered(run, [i], now)
    }
  } by {
    if run.servers[i].is_slow(run.policy) {
      too_large(run, i, now, :slow, slow_room)
    } else {
      too_large(run, i, now, :usual, usual_room)
    }
  }

  if not batch.is_empty() {
    proof small_enough(run, batch, now, if is_slow { slow_room } else { usual_room })
  }

  batch
}

// The waiting servers, in the order to try them. The racks with the most left to do come first, or
// the run would end with a trickle from one rack. In a rack the largest comes first, since small
// ones are easier to fit in when room is short.
fn queue(servers: [Server]) -> List<Size> {
  claim every i in result { i < servers.size and servers[i].is_waiting() }
  claim every i in 0..servers.size {
    if servers[i].is_waiting() { result.has(i) }
  }

  var waiting = List<Size>()
  for position, server in servers {
    if server.is_waiting() { waiting.push(position) }
  }

  waiting.sort_by(position => -servers[position].machine.capacity)
  backlogs = rack_backlogs(servers, waiting)
  waiting.sort_by(position => -backlogs[position])
  waiting
}

// For each server in `order`, how many from its rack are still to go when its turn comes.
fn rack_backlogs(servers: [Server], order: [Size]) -> List<Int> {
  var backlogs = List.filled(servers.size, 0), counts = Map<Text, Int>()
  for position in reverse order {
    edit count = counts.get_or_insert(servers[position].machine.rack, 0)
    count += 1
    backlogs[position] = count
  }

  backlogs
}

// These lemmas tie the running total in `next_batch` to the sum in `remaining`.
proof fn nothing_taken(run: Run) {
  claim every minute: Minute { remaining(run, [], minute) == run.capacity_at(minute) }
}

proof fn one_more_taken(run: Run, batch: [Size], position: Size, minute: Minute) {
  require position < run.servers.size
  claim remaining(run, batch + [position], minute)
    >= remaining(run, batch, minute) - run.servers[position].machine.capacity
}

proof fn only_one_taken(run: Run, position: Size, minute: Minute) {
  require position < run.servers.size
  claim remaining(run, [position], minute)
    == remaining(run, [], minute) - run.servers[position].credit(minute, run.policy)
}

proof fn small_enough(run: Run, batch: [Size], now: Minute, spare: Int) {
  require is_room(run, now, speed_of(run, batch), spare)
  require every minute: Minute {
    remaining(run, batch, minute) >= remaining(run, [], minute) - spare
  }

  claim is_covered(run, batch, now)
}

proof fn too_large(run: Run, position: Size, now: Minute, speed: Speed, spare: Int) {
  require position < run.servers.size and speed == run.servers[position].speed(run.policy)
  require is_room(run, now, speed, spare)
  claim if run.servers[position].is_waiting() and run.servers[position].machine.capacity > spare {
    not is_covered(run, [position], now)
  }

  prove every minute: Minute {
    remaining(run, [position], minute)
      == remaining(run, [], minute) - run.servers[position].credit(minute, run.policy)
  } by {
    only_one_taken(run, position, minute)
  }
}
