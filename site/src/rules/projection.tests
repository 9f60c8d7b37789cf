import ./fixtures { Uneven, do_batch, draining_before_spike, guarded, ten_servers }
import ./forecast { Rate }
import ./minutes { MinuteOfDay }
import ./policy { Length }
import ./round { Safeguards, Watch }
import ./server { Machine, Server }

test "an easy run goes batch after batch, and finishes when the last is warm" {
  var run = ten_servers([(0, 0)])
  run.policy.batch_limit = 4
  plan = project(run, 100)
  expect plan.batches.map(batch => (batch.start, batch.size)) == [(100, 4), (110, 4), (120, 2)]
  expect plan.pauses.is_empty() and plan.ending == :finishes(151) and plan.end() == 151
  expect [0, 9, 10, 12, 20, 51].map(i => plan.capacities[i]) == [600, 600, 200, 220, 180, 1000]
}

test "a peak brings a pause, which is told from a wait for warming" {
  plan = project(ten_servers([(0, 480), (99, 480), (100, 790), (101, 480)]), 80)
  expect plan.pause_now() == Pause { start: 80, end: 101, peak: 100 }
  expect plan.pauses[1] == Pause { start: 111, end: 117, peak: none }
}

test "a step that overruns moves the finish" {
  var run = ten_servers([(0, 0)])
  run.begin_batch(0)
  endings = [0, 3, 10].map(now => project(run, now).ending)
  expect endings == [:finishes(31), :finishes(31), :finishes(38)]
}

test "a batch that's held when its drain is due, or now if that's past, is called off" {
  (now, due, batch_end, back_in_full) =
    each((72, 3, 79, false), (73, 3, 73, true), (10, 73, 73, true), (80, 101, 108, false))
  var run = draining_before_spike()
  run.policy.drain_minutes = due
  run.policy.batch_limit = 1
  plan = project(run, now)
  expect plan.batch_end == batch_end
  expect plan.batches.size == if back_in_full { 10 } else { 5 }
  expect plan.capacity_at(batch_end) == if back_in_full { 900 } else { 500 }
}

test "a trial is approved at the first minute allowed, or now if that's past" {
  var run = guarded(Safeguards {})
  do_batch(edit run, 0)
  (now, second) = each((10, 41), (41, 41), (60, 60))
  plan = project(run, now)
  expect plan.batches.map(batch => (batch.start, batch.size)) == [(second, 4), (second + 10, 4)]
  expect plan.pauses.size == if now < 41 { 1 } else { 0 }
}

test "the wait for a trial isn't a pause for traffic, though the wait after it may be" {
  run = ten_servers([(34, 400), (35, 790), (60, 790), (61, 400)], safeguards: Safeguards {})
  expect project(run, 0).pauses[..2] == [
    Pause { start: 10, end: 41, peak: none, is_for_trial: true },
    Pause { start: 41, end: 61, peak: 41 },
  ]
}

test "a trial that keeps no server back doesn't delay the finish" {
  plan = project(guarded(Safeguards { trial_size: each(10, 11) }), 0)
  expect plan.ending == :finishes(31) and plan.pauses.is_empty() and plan.end() == 31
}

test "a halt calls off a draining batch when it's due, and lets a later step go on" {
  var run = guarded(Safeguards {})
  run.begin_batch(0)
  is_draining = each(true, false)
  if not is_draining { run.finish_step(3) }
  run.halt()
  plan = project(run, 3)
  expect plan.ending == :halted and plan.batches.is_empty() and plan.pauses.is_empty()
  expect plan.batch_end == if is_draining { 3 } else { 10 }
}

test "servers that can never be spared are counted" {
  expect project(ten_servers([(0, 721)]), 0).ending == :strands(10)
}

test "a run that manages one server a day isn't followed to its end" {
  run = ten_servers([(0, 790), (1, 720), (35, 720), (36, 790)])
  expect project(run, 0).ending == :over_a_week
}

// There's a server of 50 in a slow rack, one of 200 in another, and 750 that stay in service.
fn small_slow_and_large(traffic: [(MinuteOfDay, Rate)]) -> Run {
  machines: List<(Text, u16)> = [("slow", 50), ("usual", 200), ("kept", 750)]
  usual = ten_servers(traffic)
  var run = Run(
    machines.map(((rack, capacity)) => Server(Machine { name: rack, rack, capacity })),
    usual.forecast,
    policy.Policy { ..usual.policy, slow_racks: ["slow"] },
  )
  run.hear(2, :skip, 0)
  run
}

test "a slow server that fits first goes first, though a later opening is certain sooner" {
  plan = project(small_slow_and_large([(0, 720), (4, 720), (5, 400), (1000, 400)]), 0)
  expect plan.batches.map(batch => (batch.start, batch.capacity)) == [(0, 50), (10, 200)]
}

test "a pause is for traffic, though it has room for a slow server that a later peak keeps back" {
  run = small_slow_and_large([
    (0, 720), (4, 720), (5, 400), (44, 400), (45, 790), (46, 400), (1000, 400),
  ])
  expect project(run, 0).pauses
    == [Pause { start: 0, end: 5, peak: 0 }, Pause { start: 15, end: 46, peak: 45 }]
}

test "slow racks that never have a long enough opening are left, and the others go" {
  var run = ten_servers([(0, 790), (1, 0), (45, 0), (46, 790)])
  run.policy.slow_racks = ["r4"]
  plan = project(run, 0)
  expect plan.ending == :strands(2) and plan.batches.map(batch => batch.size) == [8]
}

test "if every server warms alike, the plan is that of one warm-up" (
  uneven: Uneven,
  now: MinuteOfDay,
) {
  var run = uneven.run(now, safeguards: Safeguards {})
  var plain = run
  plain.policy.slow_racks = []
  if each(false, true) {
    run.policy.slow_racks = ["r1", "r2", "r3"]
    plain.policy.warm_minutes = max(run.policy.warm_minutes, run.policy.slow_minutes)
  } else {
    run.policy.slow_minutes = min(run.policy.warm_minutes, run.policy.slow_minutes)
  }

  expect project(run, now) == project(plain, now)
}

type Gap = Int where 1 <= it <= 60

test "the projection holds between sharp peaks, which slow and usual batches fit differently" (
  uneven: Uneven,
  peaks: [(Gap, u8); 6],
) {
  var run = uneven.run(0), points: List<(MinuteOfDay, Rate)> = [(0, 100)], minute = 0
  for (gap, height) in peaks {
    minute += gap + 2
    points.extend([(minute - 1, 100), (minute, 3 * Int(height)), (minute + 1, 100)])
  }

  run.forecast = ten_servers(points).forecast
  expect_as_projected(run, 0)
}

test "the projection is what happens to someone who asks every minute" (
  traffic: [u8; 4],
  now: MinuteOfDay,
) {
  points: List<(MinuteOfDay, Rate)> = List.filled_by(4, i => (i * 360, 780 - Int(traffic[i])))
  expect_as_projected(ten_servers(points), now)
}

test "the projection holds from mid-batch, with unequal, stuck and unknown servers" (
  uneven: Uneven,
  now: MinuteOfDay,
) {
  expect_as_projected(uneven.run(now), now)
}

type TrialSize = Int where 1 <= it <= 9

test "the projection holds through a trial or a halt" (
  uneven: Uneven,
  trial_size: TrialSize,
  watch_minutes: Watch,
  now: MinuteOfDay,
) {
  var run = uneven.run(now, safeguards: Safeguards { trial_size, watch_minutes })
  expect_as_projected(run, now)
}

test "the projection holds from a drain that's late, or that has lost its cover" (
  traffic: [u8; 4],
  drain_minutes: Length,
  is_slow: Bool,
  now: u8,
) {
  var run = ten_servers([(0, 400)])
  run.begin_batch(0)
  run.forecast = ten_servers(List.filled_by(4, i => (i * 90, 250 + Int(traffic[i])))).forecast
  run.policy.drain_minutes = drain_minutes
  if is_slow { run.policy.slow_racks = ["r0"] }
  expect_as_projected(run, now)
}

// The rule for a restart, worked out without the planner's.
fn is_restart_covered(run: Run, now: Minute) -> Bool {
  policy = run.policy
  var warm = policy.warm_minutes
  for server in run.servers {
    if server.is_in_batch() and policy.slow_racks.has(server.machine.rack) {
      warm = max(warm, policy.slow_minutes)
    }
  }

  for minute in now..=now + policy.restart_minutes + policy.check_minutes + warm {
    if run.capacity_at(minute) * 100 < run.forecast.at(minute) * (100 + policy.reserve_percent) {
      return false
    }
  }

  true
}

fn expect_as_projected(take run: Run, now: Minute) {
  plan = project(run, now)
  var begun = List<(Minute, Size)>()
  last = if plan.ending is :over_a_week {
    plan.batches.last()?.start else now
  } else {
    plan.end() + 1440
  }

  for minute in now..=last {
    if run.step() is some(step) and minute >= run.step_began + run.policy.minutes_for(step) {
      if step == :drain and (run.is_halted() or not is_restart_covered(run, minute)) {
        run.call_off(minute)
      } else {
        run.finish_step(minute)
      }
    }

    run.approve(minute)
    batch = run.begin_batch(minute)
    if not batch.is_empty() { begun.push((minute, batch.size)) }
    expect run.capacity_at(minute) == plan.capacities[min(minute, plan.end()) - now]
  }

  expect begun == plan.batches.map(batch => (batch.start, batch.size))
  waiting = run.servers.count(server => server.is_waiting())
  match plan.ending {
    :finishes(finish) => {
      expect waiting == 0 and run.capacity_at(finish) == run.capacity_at(last)
      expect finish == now or run.capacity_at(finish - 1) < run.capacity_at(finish)
    }
    :strands(count) => expect count == waiting and waiting > 0
    :halted => expect run.is_halted() and waiting > 0
    :over_a_week => {}
  }
}
