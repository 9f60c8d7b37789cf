import ../rules/fixtures { draining_before_spike, guarded }
import ../rules/policy { Length, Step }
import ../rules/round { Halt, Safeguards }

// The batch is held from minute 73 through minute 100.
fn rehearsal_at(now: Minute, drain_due: Length) -> Job {
  var run = draining_before_spike()
  run.policy.drain_minutes = drain_due
  Job(Session(run, 0), :rehearsal(now), "", Commands {})
}

test "playing calls off a batch that's held when its drain is due, or now if that's past" {
  (from, due, minute, outcome) = each(
    (0, 72, 72, "was drained"),
    (0, 73, 73, "was called off"),
    (80, 3, 80, "was called off"),
    (80, 101, 101, "was drained"),
  )
  var job = rehearsal_at(from, due)
  for _ in from..=minute { job.play_minute(dice: 99) }

  entry = job.session.log[1]
  expect entry.minute == minute and entry.text.contains(outcome)
}

test "a rehearsal's drain is judged when it ends, and can't skip a hold" {
  (from, due, is_made, after) = each((0, 72, true, 72), (0, 73, false, 73), (80, 101, false, 80))
  var job = rehearsal_at(from, due)
  expect job.make(:finish_step(0, :drain), 0) == is_made and job.now(0) == after
  expect job.session.run.step() == if is_made { Step.restart } else { Step.drain }
}

test "playing approves a trial at the first minute allowed, unless it keeps nothing back" {
  (trial_size, approvals, starts) = each((2, [41].list(), [0, 41, 51].list()), (10, [], [0]))
  var job = Job(Session(guarded(Safeguards { trial_size }), 0), :rehearsal(0), "", Commands {})
  for _ in 0..100 { job.play_minute(dice: 99) }

  approved = job.session.log.filter(entry => entry.text.contains("approved"))
  expect approved.map(entry => entry.minute) == approvals
  expect job.session.batches.map(batch => batch.start) == starts
}

test "playing stops at a halt" {
  var job = Job(Session(guarded(Safeguards {}), 0), :rehearsal(0), "", Commands {})
  for _ in 0..100 { job.play_minute(dice: 0) }

  expect job.session.run.round.halt == Halt.failed_trial and job.now(0) == 9
}

test "a rehearsal's clock doesn't move for a drain that a halt holds" {
  var job = rehearsal_at(0, 3)
  expect job.make(:halt, 0) and not job.make(:finish_step(0, :drain), 0) and job.now(0) == 0
}
