import ../rules/fixtures { draining_before_spike, guarded, ten_servers }

fn new_session() -> Session { Session(ten_servers([(0, 560)]), 0) }

// Takes the batch that's on offer through its steps, each of which takes the same time.
fn do_batch(edit session: Session, start: Minute, step_minutes: Int) {
  expect session.make(:begin(offer.next_batch(session.run, start)), start)
  for i, step in Step.all {
    expect session.make(:finish_step(session.batches.size, step), start + (i + 1) * step_minutes)
  }
}

test "an offer that's out of date is refused" {
  var session = new_session()
  seen = offer.next_batch(session.run, 0)
  session.make(:report(9, :unknown), 0)
  expect not session.make(:begin(seen), 0) and session.run.step() is none
}

test "a step can't be finished twice, and a batch can't be called off once it's restarting" {
  var session = new_session()
  session.make(:begin([0, 2, 4]), 0)
  expect session.make(:finish_step(1, :drain), 1)
  expect not session.make(:finish_step(1, :drain), 1) and not session.make(:call_off(1), 1)
}

test "a move that was meant for an earlier batch is refused" {
  var session = new_session()
  do_batch(edit session, 0, 1)
  expect session.make(:begin(offer.next_batch(session.run, 60)), 60)
  expect not session.make(each(Move.finish_step(1, :drain), Move.call_off(1)), 61)
  expect session.is_at(2, :drain)
}

test "a held batch is refused its restart until there's cover again" {
  var session = Session(draining_before_spike(), 0)
  expect not session.make(:finish_step(0, :drain), each(73, 100)) and session.is_at(0, :drain)
  expect session.run.servers.all(server => server.restarts == 0)
  expect session.make(:finish_step(0, :drain), 101)
}

test "the trail remembers what was credited before a later change" {
  var session = new_session()
  do_batch(edit session, 5, 1)
  session.make(:report(0, :unknown), 5000)
  past = [-1, 0, 5, 19, 4999, 5000].map(minute => session.trail.at(session.run, minute))
  expect past == [none, 1000, 700, 850, 1000, 900]
}

test "the trail follows a slow server until it's warm, and keeps its past when that's changed" {
  var run = ten_servers([(0, 560)])
  run.policy.slow_racks = ["r0"]
  var session = Session(run, 0)
  do_batch(edit session, 5, 1)
  session.make(:adjust(Policy { ..run.policy, slow_racks: [] }, run.forecast, run.safeguards), 45)
  expect [29, 39, 44, 45].map(minute => session.trail.at(session.run, minute))
    == [950, 975, 987, 1000]
}

test "a slow pace is noticed, and one long break isn't" {
  var session = new_session()
  for i, step_minutes in [2, 2, 30] { do_batch(edit session, i * 200, step_minutes) }

  expect session.slower_policy() is none
  do_batch(edit session, 600, 4)
  expect session.slower_policy()
    == Policy { reserve_percent: 25, drain_minutes: 4, check_minutes: 4 }
}

test "only a change to a server or the warm-up moves a run's end" (
  policy: Policy,
  position: Position,
  report: Report,
  later: u16,
) {
  var session = new_session()
  do_batch(edit session, 0, 1)
  session.make(:wind_up, 60)
  before = copy session.run
  move =
    each(Move.adjust(policy, before.forecast, before.safeguards), Move.report(position, report))
  session.make(move, 60 + Int(later))
  if session.run.servers != before.servers {
    expect session.ended() >= 60 + Int(later)
  } else {
    expect session.ended() == max(60, 4 + session.run.policy.warm_minutes)
  }
}

test "the log has each approval, halt and resumption, with its reason" {
  var session = Session(guarded(Safeguards { failure_limit: 1 }), 0)
  do_batch(edit session, 0, 1)
  moves: List<Move> = [:approve, :report(2, :stuck), :resume(" Bad disk "), :halt]
  for move in moves { expect session.make(move, 34) }

  expect not session.make(each(Move.halt, :resume(""), :resume(" \t\u{a0}\u{3000}")), 34)
  expect session.log[5..].map(entry => entry.text) == [
    "The trial of s0, s2 was approved, after its warm-up and a watch of 10 min.",
    "s2 got stuck.",
    "The run halted at its limit of 1 failure. Failed in this round: s2.",
    "The run was resumed: Bad disk",
    "The run was halted by hand.",
  ]
}

test "the log of an adjustment names any slow racks, and how long their batches last" {
  var session = new_session()
  run = copy session.run
  for policy in [run.policy, Policy { ..run.policy, slow_racks: ["r1", "r3"] }] {
    session.make(:adjust(policy, run.forecast, run.safeguards), 0)
  }

  usual = "The plan was adjusted. The reserve is 25%, and a batch is expected to last 30 minutes."
  expect session.log[1..].map(entry => entry.text)
    == [usual, "{usual} One with a server from a slow rack (r1, r3) is expected to last 50."]
}

test "a halt that Adjust brings about doesn't move a finished run's end" {
  var session = Session(guarded(Safeguards { trial_size: 0 }), 0)
  do_batch(edit session, 0, 1)
  for report in [Report.stuck, :give_up] { session.make(:report(0, report), 60) }

  (policy, forecast) = (copy session.run.policy, copy session.run.forecast)
  session.make(:adjust(policy, forecast, Safeguards { trial_size: 0, failure_limit: 1 }), 90)
  expect session.run.is_halted() and session.ended() == 60
}

type Position = Size where it < 10
type Whim = go_on | whole_batch | call_off | report(Position, Report) | wait(u8)

test "whatever is done, each server is asked to restart at most once and is accounted for" (
  whims: List<Whim>,
) {
  // With the peak, a drain that's kept waiting is often held.
  var session = Session(ten_servers([(0, 560), (30, 560), (120, each(560, 700)), (240, 560)]), 0)
  var now = 0, asked = [0; 10]
  for whim in whims + [Whim.whole_batch] {
    match whim {
      :go_on => go_on(edit session, now, edit asked)
      :whole_batch => loop {
        go_on(edit session, now, edit asked)
        if cover.hold(session.run, now) is not none {
          expect session.make(:call_off(session.batches.size), now)
        }

        if session.run.step() is none { break }
      }
      :call_off => session.make(:call_off(session.batches.size), now)
      :report(position, report) => session.make(:report(position, report), now)
      :wait(minutes) => now += minutes
    }
  }

  session.make(:wind_up, now)
  expect asked.all(count => count <= 1)
  expect session.run.servers.all(server => server.is_restarted() != server.is_exception())
  expect json.try_decode<Session>(json.encode(session)) == session
}

fn go_on(edit session: Session, now: Minute, edit asked: [Int; 10]) {
  move: Move = if session.run.step() is some(step) {
    :finish_step(session.batches.size, step)
  } else {
    :begin(offer.next_batch(session.run, now))
  }

  session.make(move, now)
  for position, server in session.run.servers {
    if server.stage == :in_batch(:restart) { asked[position] += 1 }
  }
}
