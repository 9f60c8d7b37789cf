// Plays generated runs beside a plain model of the rounds, which follows the rules in README.md.
// It repeats the code on purpose, so share nothing between them.
import json
import ../rules/fixtures { guarded }
import ../rules/offer
import ../rules/round { Safeguards }
import ../rules/server { Report }
import ./moves { Move }
import ./session { Session }

type Few = Int where 0 <= it <= 4
type Position = Size where it < 10

type Whim =
  | go_on(steps: Few)
  | call_off
  | report(Position, Report)
  | wait(u8)
  | adjust(watch: u8, limit: Few)
  | approve
  | halt
  | resume

data Model {
  trial_size: Int,
  watch: Int = 10,
  limit: Int,
  members: Set<Size> = Set(),
  failed: Set<Size> = Set(),
  is_approved: Bool = false,
  is_halted: Bool = false,
}

// There's no traffic, the batch limit is 3, and no rack has more servers than may go at once.
fn Model.offer_size(self, session: Session) -> Int {
  servers = session.run.servers
  if @is_halted or servers.any(server => server.is_in_batch()) { return 0 }
  usual = min(3, servers.count(server => server.is_waiting()))
  if @trial_size == 0 { return usual }
  if not @is_approved { return min(usual, @trial_size - @members.size) }
  var back = 0
  for position in @members {
    if servers[position].stage is :returned(_) { back += 1 }
  }

  min(usual, max(2 * back, @trial_size))
}

fn Model.may_approve(self, session: Session, now: Int) -> Bool {
  if @is_halted or @is_approved or @trial_size == 0 or @members.size < @trial_size { return false }
  for position in @members {
    if session.run.servers[position].credit(now - @watch, session.run.policy) < 100 { return false }
  }

  true
}

fn Model.go_on(edit self, edit session: Session, now: Int) {
  step = session.run.step() else {
    session.make(:begin(offer.next_batch(session.run, now)), now)
    return
  }

  expect session.make(:finish_step(session.batches.size, step), now)
    == (step != :drain or not @is_halted)
  for position, server in session.run.servers {
    if server.stage == :in_batch(:restart) { @members.add(position) }
  }
}

fn Model.report(edit self, edit session: Session, position: Size, report: Report, now: Int) {
  was_counted = session.run.servers[position].restarts == 1
  if session.make(:report(position, report), now) and was_counted and report is :stuck | :unknown {
    @failed.add(position)
    if @trial_size > 0 and not @is_approved and @members.has(position) { @is_halted = true }
  }
}

test "offers, approvals, halts and failures are those of a plain model" (
  trial_size: Few,
  limit: Few,
  is_one_rack_slow: Bool,
  whims: List<Whim>,
) {
  var run = guarded(Safeguards { trial_size, failure_limit: limit })
  run.policy.batch_limit = 3
  if is_one_rack_slow { run.policy.slow_racks = ["r1"] }
  var session = Session(run, 0), model = Model { trial_size, limit }, now = 0

  // Few generated runs would get past their trial without this start.
  start: List<Whim> = [:go_on(4), :wait(30), :approve, :wait(1), :approve, :go_on(2)]
  for whim in start[..each(0, 3, 6)].list() + whims {
    match whim {
      :go_on(steps) => for _ in 0..steps { model.go_on(edit session, now) }
      :call_off => session.make(:call_off(session.batches.size), now)
      :report(position, report) => model.report(edit session, position, report, now)
      :wait(minutes) => now += minutes
      :adjust(watch_minutes, failure_limit) => {
        safeguards = Safeguards { trial_size, watch_minutes, failure_limit }
        expect session.make(Move.adjust(run.policy, run.forecast, safeguards), now)
        model = Model { ..model, watch: watch_minutes, limit: failure_limit }
      }
      :approve => {
        is_allowed = model.may_approve(session, now)
        expect session.make(:approve, now) == is_allowed
        if is_allowed { model.is_approved = true }
      }
      :halt => {
        expect session.make(:halt, now) != model.is_halted
        model.is_halted = true
      }
      :resume => {
        is_allowed = model.is_halted and session.run.step() is none
        expect session.make(:resume("Mended"), now) == is_allowed
        if is_allowed {
          model = Model { trial_size, watch: model.watch, limit: model.limit }
        }
      }
    }

    if model.limit > 0 and model.failed.size >= model.limit { model.is_halted = true }
    expect session.run.is_halted() == model.is_halted
    expect session.run.round.failures.size == model.failed.size
    expect offer.next_batch(session.run, now).size == model.offer_size(session)
  }

  expect json.try_decode<Session>(json.encode(session)) == session
}
