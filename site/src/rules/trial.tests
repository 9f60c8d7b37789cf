import ./fixtures { do_batch, guarded }
import ./offer
import ./round { Safeguards }

test "a trial may take several batches, and then nothing is offered" {
  var run = guarded(Safeguards { trial_size: 5 })
  run.policy.batch_limit = 3
  expect do_batch(edit run, 0) == 3 and approval_from(run) is none
  expect do_batch(edit run, 10) == 2 and approval_from(run) == 51
  expect offer.next_batch(run, 1000).is_empty()
}

test "a trial can't be approved while it's out, or before its watch is over" {
  (watch_minutes, first) = each((0, 31), (10, 41), (360, 391))
  var run = guarded(Safeguards { watch_minutes })
  run.begin_batch(0)
  for _ in 0..3 {
    expect not run.approve(1000)
    run.finish_step(10)
  }

  expect not run.approve(first - 1) and run.approve(first) and not run.approve(first)
}

test "a trial is watched from when its last server is warm, even if that one came back first" {
  var run = guarded(Safeguards {})
  run.policy.batch_limit = 1
  (rack, first) = each(("r0", 61), ("r1", 71), ("r2", 51))
  run.policy.slow_racks = [rack]
  for start in [0, 10] { do_batch(edit run, start) }

  expect run.round.servers == [0, 2] and run.warm_at() == first - 10
  expect not run.approve(first - 1) and run.approve(first)
}

test "after approval, an offer is at most twice what the round has back, warm or not" {
  var run = guarded(Safeguards { trial_size: 1 })
  expect do_batch(edit run, 0) == 1 and run.approve(41)
  expect [41, 51, 61].map(now => do_batch(edit run, now)) == [2, 6, 1]
}

test "a server that's out doesn't add to the cap, which is never less than the trial size" {
  var run = guarded(Safeguards { trial_size: 3 })
  expect do_batch(edit run, 0) == 3 and run.approve(41) and cap(run) == 6
  run.hear(0, :stuck, 42)
  expect cap(run) == 4
  run.hear(2, :unknown, 42)
  expect cap(run) == 3
  run.hear(2, :restarted, 43)
  expect cap(run) == 4
}

test "a server that didn't come to the restart step is no part of the trial" {
  var run = guarded(Safeguards {})
  expect run.begin_batch(0) == [0, 2]
  run.hear(0, :stuck, 1)
  for _ in 0..3 { run.finish_step(10) }

  expect do_batch(edit run, 10) == 1
  run.hear(0, :restarted, 30)
  expect run.round.servers == [2, 4] and approval_from(run) == 51
  expect run.approve(51) and cap(run) == 4
}

test "with a trial size of 0 there's no cap, and nothing to approve" {
  var run = guarded(Safeguards { trial_size: 0 })
  expect do_batch(edit run, 0) == 10 and not run.approve(1000)
}
