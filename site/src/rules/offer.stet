// Chooses the next batch.
import ./minutes { Minute }
import ./policy { Speed }
import ./run { Run }
import ./server { Server }
import ./trial

// What the servers outside a batch can be counted on for.
pub spec fn remaining(run: Run, batch: [Size], minute: Minute) -> Int {
  range_list(0, run.servers.size).sum(i => {
    if batch.has(i) { 0 } else { run.servers[i].credit(minute, run.policy) }
  })
}

// It's slow if a slow rack has a server in this batch, or in the one that's out.
pub spec fn speed_of(run: Run, batch: [Size]) -> Speed {
  has_slow_server = any i in 0..run.servers.size {
    (batch.has(i) or run.servers[i].stage is :in_batch(_))
      and run.policy.slow_racks.has(run.servers[i].machine.rack)
  }

  if has_slow_server { :slow } else { :usual }
}

// The brief's first rule. The batch itself gets no credit, so it holds even if none of it comes
// back.
pub spec fn is_covered(run: Run, batch: [Size], now: Minute) -> Bool {
  every minute: Minute {
    if now <= minute <= now + run.policy.batch_minutes(speed_of(run, batch)) {
      remaining(run, batch, minute) * 100
        >= run.forecast.at(minute) * (100 + run.policy.reserve_percent)
    }
  }
}

spec fn is_spread_out(run: Run, batch: [Size]) -> Bool {
  every rack: Text {
    batch.count(i => i < run.servers.size and run.servers[i].machine.rack == rack)
      <= run.policy.rack_limit
  }
}

pub spec fn may_offer(run: Run, batch: [Size], now: Minute) -> Bool {
  is_covered(run, batch, now)
    and run.step() is none
    and batch.size <= run.policy.batch_limit
    and run.round.halt is none
    and trial.allows(run, batch.size)
    and is_spread_out(run, batch)
    and every i in batch { i < run.servers.size and run.servers[i].stage == :waiting }
}

spec fn is_room(run: Run, now: Minute, speed: Speed, spare: Int) -> Bool {
  end = now + run.policy.batch_minutes(speed)
  (every minute: Minute {
    if now <= minute <= end { spare <= remaining(run, [], minute) - run.needed_at(minute) }
  })
    and any minute: Minute {
      now <= minute <= end and spare == remaining(run, [], minute) - run.needed_at(minute)
    }
}

// The most capacity that could go now, and stay away for a batch's whole expected duration.
pub fn room(run: Run, now: Minute, speed: Speed) -> Int {
  spec end = now + run.policy.batch_minutes(speed)
  claim every minute in now..=end { result <= run.spare_at(minute) }
  claim any minute in now..=end { result == run.spare_at(minute) }
  claim is_room(run, now, speed, result)

  proof nothing_taken(run)
  var least = run.spare_at(now)
  for minute in now + 1..=now + run.policy.batch_minutes(speed) {
    invariant every earlier in now..minute {
      least <= remaining(run, [], earlier) - run.needed_at(earlier)
    }

    invariant any earlier in now..minute {
      least == remaining(run, [], earlier) - run.needed_at(earlier)
    }

    least = min(least, run.spare_at(minute))
  }

  least
}

// The room for a batch of each speed.
data Rooms { usual: Int, slow: Int }

fn Rooms.at(self, speed: Speed) -> Int {
  if speed is :slow { @slow } else { @usual }
}

spec fn are_rooms(run: Run, now: Minute, rooms: Rooms) -> Bool {
  is_room(run, now, :usual, rooms.usual)
    and (run.policy.slow_racks.is_empty() or is_room(run, now, :slow, rooms.slow))
}

// Finding a room is costly, and with no slow racks the slow one is never used.
fn rooms_at(run: Run, now: Minute) -> Rooms {
  claim are_rooms(run, now, result)

  usual = room(run, now, :usual)
  slow = if run.policy.slow_racks.is_empty() { usual } else { room(run, now, :slow) }
  Rooms { usual, slow }
}

// The positions of the servers to restart next. It's empty if none can safely go.
pub fn next_batch(run: Run, now: Minute) -> List<Size> {
  claim result.is_empty() or may_offer(run, result, now)

  // There's no needless pause: with no batch out, any one server that could go gets an offer,
  // unless a halt or a trial keeps it back.
  claim if result.is_empty()
      and run.step() is none
      and run.round.halt is none
      and trial.allows(run, 1) {
    every i in 0..run.servers.size {
      run.servers[i].stage != :waiting or not is_covered(run, [i], now)
    }
  }

  if run.step() is not none or run.is_halted() { return [] }
  limit = min(run.policy.batch_limit, trial.cap(run) else run.policy.batch_limit)
  rooms = rooms_at(run, now)
  batch = fill(run, rooms, limit)
  proof covered_if_it_fits(run, batch, now, rooms)
  prove every i, server in run.servers {
    if server.is_waiting() and is_too_large(run, server, rooms) { not is_covered(run, [i], now) }
  } by {
    not_covered_if_too_large(run, i, now, rooms)
  }

  batch
}

// Takes each waiting server in its turn, and passes over any that the batch has no room for.
fn fill(run: Run, rooms: Rooms, limit: Size) -> List<Size> {
  proved require run.step() is none
  claim result.size <= limit and is_spread_out(run, result) and are_waiting(run, result)
  claim result.is_empty() or fits(run, result, rooms)
  claim if result.is_empty() and limit > 0 {
    every server in run.servers { not server.is_waiting() or is_too_large(run, server, rooms) }
  }

  var batch = List<Size>(), taken = 0, speed = Speed.usual
  order = queue(run.servers)
  for tried, position in order {
    invariant taken == capacity_of(run, batch) and speed == speed_of(run, batch)
    invariant batch.is_empty() or taken <= rooms.at(speed)
    invariant if batch.is_empty() {
      every i in order[..tried] { is_too_large(run, run.servers[i], rooms) }
    }

    if batch.size == limit { break }
    server = run.servers[position]
    neighbors = batch.count(other => run.servers[other].machine.rack == server.machine.rack)

    // One slow server makes the whole batch last longer, so all of it has to fit that room.
    new_speed = if server.is_slow(run.policy) { Speed.slow } else { speed }
    has_room = taken + server.machine.capacity <= rooms.at(new_speed)
    if has_room and neighbors < run.policy.rack_limit {
      batch.push(position)
      taken += server.machine.capacity
      speed = new_speed
    }
  }

  batch
}

// The waiting servers, in the order to try them. The racks with the most left to do come first, or
// the run would end with a trickle from one rack. In a rack the largest comes first, since small
// ones are easier to fit in when room is short.
fn queue(servers: [Server]) -> List<Size> {
  claim every i in result { i < servers.size and servers[i].is_waiting() }
  claim every i in 0..servers.size {
    if servers[i].is_waiting() { result.has(i) }
  }

  var waiting = List<Size>()
  for position, server in servers {
    if server.is_waiting() { waiting.push(position) }
  }

  waiting.sort_by(position => -servers[position].machine.capacity)
  backlogs = rack_backlogs(servers, waiting)
  waiting.sort_by(position => -backlogs[position])
  waiting
}

// For each server in `order`, how many from its rack are still to go when its turn comes.
fn rack_backlogs(servers: [Server], order: [Size]) -> List<Int> {
  var backlogs = List.filled(servers.size, 0), counts = Map<Text, Int>()
  for position in reverse order {
    edit count = counts.get_or_insert(servers[position].machine.rack, 0)
    count += 1
    backlogs[position] = count
  }

  backlogs
}

// The rest is proof. It ties the capacities that `fill` adds up to the cover that an offer claims.

spec fn are_waiting(run: Run, batch: [Size]) -> Bool {
  every i in batch { i < run.servers.size and run.servers[i].is_waiting() }
}

spec fn capacity_of(run: Run, batch: [Size]) -> Int {
  batch.sum(i => run.servers[i].machine.capacity)
}

spec fn fits(run: Run, batch: [Size], rooms: Rooms) -> Bool {
  capacity_of(run, batch) <= rooms.at(speed_of(run, batch))
}

spec fn is_too_large(run: Run, server: Server, rooms: Rooms) -> Bool {
  server.machine.capacity > rooms.at(server.speed(run.policy))
}

proof fn covered_if_it_fits(run: Run, batch: [Size], now: Minute, rooms: Rooms) {
  require are_rooms(run, now, rooms) and are_waiting(run, batch)
  claim if fits(run, batch, rooms) { is_covered(run, batch, now) }

  prove every minute: Minute {
    remaining(run, batch, minute) >= remaining(run, [], minute) - capacity_of(run, batch)
  } by {
    all_taken(run, batch, minute)
  }
}

// A server that's larger than its room would leave the tightest minute short.
proof fn not_covered_if_too_large(run: Run, position: Size, now: Minute, rooms: Rooms) {
  require position < run.servers.size and are_rooms(run, now, rooms) and run.step() is none

  spec server = run.servers[position]
  claim if server.is_waiting() and is_too_large(run, server, rooms) {
    not is_covered(run, [position], now)
  }

  prove every minute: Minute {
    remaining(run, [position], minute)
      == remaining(run, [], minute) - server.credit(minute, run.policy)
  } by {
    only_one_taken(run, position, minute)
  }
}

proof fn all_taken(run: Run, batch: [Size], minute: Minute) {
  require every i in batch { i < run.servers.size }
  claim remaining(run, batch, minute) >= remaining(run, [], minute) - capacity_of(run, batch)

  if batch.last() is some(last) {
    all_taken(run, batch[..batch.size - 1], minute)
    one_more_taken(run, batch[..batch.size - 1], last, minute)
  }
}

proof fn nothing_taken(run: Run) {
  claim every minute: Minute { remaining(run, [], minute) == run.capacity_at(minute) }
}

proof fn one_more_taken(run: Run, batch: [Size], position: Size, minute: Minute) {
  require position < run.servers.size
  claim remaining(run, batch + [position], minute)
    >= remaining(run, batch, minute) - run.servers[position].machine.capacity
}

proof fn only_one_taken(run: Run, position: Size, minute: Minute) {
  require position < run.servers.size
  claim remaining(run, [position], minute)
    == remaining(run, [], minute) - run.servers[position].credit(minute, run.policy)
}
