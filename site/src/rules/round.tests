import ./fixtures { do_batch, guarded }
import ./offer
import ./server { Report }

test "a server of the trial that fails halts the run, at any step from its restart on" {
  var run = guarded(Safeguards {})
  run.begin_batch(0)
  for _ in 0..each(1, 2, 3) { run.finish_step(10) }

  run.hear(2, each(Report.stuck, Report.unknown), 100)
  expect run.round.halt == Halt.failed_trial and run.round.failures == [2]
  run.hear(2, :restarted, 100)
  for _ in 0..2 { run.finish_step(100) }

  expect not run.approve(1000) and offer.next_batch(run, 1000).is_empty()
}

test "a server is no failure before its restart is counted" {
  var run = guarded(Safeguards { failure_limit: 1 })
  run.begin_batch(0)
  run.hear(0, each(Report.stuck, Report.unknown), 1)
  run.hear(9, :unknown, 1)
  run.hear(0, :restarted, 2)
  expect run.round == Round {}
  run.hear(0, :stuck, 3)
  expect run.round.halt == Halt.reached_limit(1)
}

test "after approval, only the limit halts the run, and each server counts once" {
  var run = guarded(Safeguards { failure_limit: 2 })
  do_batch(edit run, 0)
  run.approve(41)
  for report in [Report.stuck, :restarted, :unknown, :restarted] { run.hear(0, report, 50) }

  expect run.round.failures == [0] and not run.is_halted()
  run.hear(2, :unknown, 50)
  expect run.round.halt == Halt.reached_limit(2)
}

test "a lower limit halts the run, a higher one lifts nothing, and the trial size stays" {
  var run = guarded(Safeguards { trial_size: 0, failure_limit: 0 })
  do_batch(edit run, 0)
  for position in 0..6 { run.hear(position, :stuck, 20) }

  (policy, forecast) = (copy run.policy, copy run.forecast)
  halts = [7, 6, 2, 9, 0].map(failure_limit => {
    run.adjust(policy, forecast, Safeguards { trial_size: 0, failure_limit })
    run.is_halted()
  })

  expect halts == [false, true, true, true, true] and run.round.halt == Halt.reached_limit(6)
  expect not run.adjust(policy, forecast, Safeguards { trial_size: 1 })
}

test "a new round needs no batch out, and an earlier round's server fails it only by count" {
  var run = guarded(Safeguards {})
  expect not run.resume()
  run.begin_batch(0)
  run.finish_step(3)
  run.hear(0, :stuck, 4)
  for _ in 0..2 {
    expect not run.resume()
    run.finish_step(10)
  }

  expect run.resume() and run.round == Round {}
  run.hear(0, :restarted, 20)
  run.hear(0, :unknown, 20)
  expect run.round == Round { failures: [0] } and do_batch(edit run, 20) == 2
}

test "a halt with no server waiting isn't shown, but stands if one is queued again" {
  var run = guarded(Safeguards { trial_size: 10 })
  run.hear(9, :skip, 0)
  do_batch(edit run, 0)
  run.hear(0, :stuck, 10)
  expect run.shown_halt() is none
  run.hear(9, :requeue, 10)
  expect run.shown_halt() == Halt.failed_trial
}
