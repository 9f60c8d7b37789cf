import ./fixtures { draining_before_spike }

test "a hold looks from now until the batch should be warm, and includes both ends" {
  run = draining_before_spike()
  spike = Shortage { minute: 100, amount: 200 }
  expect [72, 73, 100, 101].map(now => hold(run, now)) == [none, spike, spike, none]
}

test "a hold credits the servers that are warming, minute by minute" {
  var run = draining_before_spike()
  run.hear(9, :unknown, 0)
  run.hear(9, :restarted, 10)
  expect [10, 21, 30, 31].map(now => hold(run, now)?.amount) == [100, 50, 5, none]
}

test "a batch that's restarting or being checked is never held" {
  var run = draining_before_spike()
  for _ in 0..each(1, 2) { run.finish_step(3) }

  expect hold(run, 100) is none
}
