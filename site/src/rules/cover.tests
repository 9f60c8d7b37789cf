import ./fixtures { draining_before_spike, ten_servers }

test "a hold looks from now until the batch should be warm, and includes both ends" {
  run = draining_before_spike()
  spike = Hold.short(Shortage { minute: 100, amount: 200 })
  expect [72, 73, 100, 101].map(now => hold(run, now)) == [none, spike, spike, none]
}

test "a hold looks further while a slow server is in the batch" {
  var run = draining_before_spike()
  run.policy.slow_racks = ["r0"]
  expect hold(run, 52) is none and hold(run, 53) is some(:short(_))
  run.hear(0, :stuck, 53)
  expect hold(run, 72) is none and hold(run, 73) is some(:short(_))
}

test "the warning of a shortfall looks further while a slow server is out or warming" {
  var run = ten_servers([(0, 400), (99, 400), (100, 900), (101, 400)])
  run.policy.slow_racks = ["r0"]
  expect [69, 70].map(now => next_shortfall(run, now)) == [none, 100]
  run.begin_batch(20)
  expect [49, 50].map(now => next_shortfall(run, now)) == [none, 100]
  for _ in 0..3 { run.finish_step(20) }

  expect [49, 50, 60, 61, 70].map(now => next_shortfall(run, now)) == [none, 100, 100, none, 100]
}

test "a hold credits the servers that are warming, minute by minute" {
  var run = draining_before_spike()
  run.hear(9, :unknown, 0)
  run.hear(9, :restarted, 10)
  (now, amount) = each((10, 100), (21, 50), (30, 5))
  expect hold(run, now) == Hold.short(Shortage { minute: now, amount }) and hold(run, 31) is none
}

test "a halt holds a drain that's covered, and hides no shortage" {
  var run = draining_before_spike()
  run.halt()
  expect hold(run, 3) == Hold.halted and hold(run, 100) is some(:short(_))
}

test "a batch that's restarting or being checked is never held" {
  var run = draining_before_spike()
  for _ in 0..each(1, 2) { run.finish_step(3) }

  if each(false, true) { run.halt() }
  expect hold(run, 100) is none
}

test "a short peak is found a day ahead, with the first minute of its largest shortage" {
  run = ten_servers([
    (99, 400), (100, 808), (101, 400), (199, 400), (200, 840), (210, 840), (211, 400),
  ])
  found = [0, 101, 205, 211].map(now => {
    short_peak(run, now).map(peak => (peak.from, peak.worst.minute, peak.worst.amount))
  })

  expect found == [(100, 200, 50), (200, 200, 50), (205, 205, 50), (1540, 1640, 50)]
}

test "for a short peak, servers that are draining, cold or skipped count in full" {
  var run = ten_servers([(0, 400)])
  run.begin_batch(0)
  run.forecast = ten_servers([(0, 800)]).forecast
  run.hear(9, :skip, 0)
  for _ in 0..each(0..4) { run.finish_step(0) }

  expect short_peak(run, 0) is none
  run.hear(0, :stuck, 0)
  expect short_peak(run, 0)?.worst == Shortage { minute: 0, amount: 100 }
}
