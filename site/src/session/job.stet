// Everything that's saved about the run in hand.
import json { Json }
import ../rules/cover
import ../rules/minutes { Minute }
import ../rules/offer
import ../rules/run { follows }
import ../rules/trial
import ./commands { Commands }
import ./moves { Move }
import ./session { Session }

// A live run keeps the offset from UTC that it began with, so a clock change can't warm a server.
// A rehearsal has a clock of its own, which only moves when it's told to.
pub type Timekeeping = real(utc_offset: Int) | rehearsal(Minute)
pub Timekeeping is Json

pub type Job {
  pub readonly session: Session,
  pub readonly timekeeping: Timekeeping,
  pub readonly traffic_text: Text,
  pub readonly commands: Commands,
  pub readonly notes: Map<Text, Text> = Map(),
}
  claim every method { goes_on(old self, self) }

pub Job is Json

// It's still the same run. A live one keeps its clock, and a rehearsal never turns live.
pub spec fn goes_on(before: Job, after: Job) -> Bool {
  follows(before.session.run.servers, after.session.run.servers) and match before.timekeeping {
    :real(_) => after.timekeeping == before.timekeeping
    :rehearsal(earlier) => after.timekeeping is :rehearsal(later) and later >= earlier
  }
}

pub fn Job.new(
  session: Session,
  timekeeping: Timekeeping,
  traffic_text: Str,
  commands: Commands,
) -> Job {
  claim result.session.run == session.run and result.timekeeping == timekeeping

  Job { session, timekeeping, traffic_text, commands }
}

pub fn Job.now(self, utc_minute: Int) -> Minute {
  claim if @timekeeping is :real(utc_offset) { result == utc_minute + utc_offset }

  match @timekeeping {
    :real(utc_offset) => utc_minute + utc_offset
    :rehearsal(minute) => minute
  }
}

pub fn Job.is_rehearsal(self) -> Bool { @timekeeping is :rehearsal(_) }

pub fn Job.can_close(self, now: Minute) -> Bool { @is_rehearsal() or @session.run.is_complete(now) }

pub fn Job.skip_to(edit self, minute: Minute) {
  claim old @is_rehearsal() or identical(self, old self)

  if @timekeeping is :rehearsal(now) { @timekeeping = :rehearsal(max(now, minute)) }
}

// Plays the operator's part for one minute of a rehearsal. If a restart is due, and `dice` is the
// place of a server in the batch, that server hangs. A batch that's held when it's due is called
// off, and a trial is approved as soon as it may be. Nothing is played during a halt.
pub fn Job.play_minute(edit self, dice: Size) {
  claim old @is_rehearsal() or identical(self, old self)

  :rehearsal(now) = @timekeeping else return
  if @session.run.shown_halt() is not none { return }
  if @session.run.step() is some(step) and now >= @session.run.due_at(step) {
    if step == :restart
        and @session.batches.last() is some(batch)
        and batch.positions.get(dice) is some(position) {
      @session.make(:report(position, :stuck), now)
    }

    number = @session.batches.size
    is_held = cover.hold(@session.run, now) is not none
    @session.make(if is_held { :call_off(number) } else { :finish_step(number, step) }, now)
  }

  if trial.awaited_from(@session.run) is not none { @session.make(:approve, now) }
  @session.make(:begin(offer.next_batch(@session.run, now)), now)
  @skip_to(now + 1)
}

// A move is made just when it's allowed, by the job's own clock. Otherwise the run is as it was.
pub spec fn has_answered(
  before: Job,
  after: Job,
  move: Move,
  utc_minute: Int,
  is_made: Bool,
) -> Bool {
  (run, now) = (before.session.run, after.now(utc_minute))
  is_made == moves.is_allowed(run, before.session.batches.size, move, now)
    and moves.drains_safely(run, after.session.run, now)
    and moves.restarts_safely(run, after.session.run, now)
    and moves.warms_gradually(run, after.session.run, now)
    and moves.heeds_halt(run, after.session.run, move)
    and moves.heeds_trial(run, after.session.run, move, now)
    and if is_made {
      moves.is_made(run, after.session.run, move, now)
    } else {
      after.session.run == run
    }
}

// In a rehearsal, each step takes at least its expected time. So a batch that's free now may be
// held by the end of its drain, but one that's held now can't be hurried past its hold.
pub fn Job.make(edit self, move: Move, utc_minute: Int) -> Bool {
  claim has_answered(old self, self, move, utc_minute, result)

  if move is :finish_step(batch_number, step)
      and @session.is_at(batch_number, step)
      and cover.hold(@session.run, @now(utc_minute)) is none {
    @skip_to(@session.run.due_at(step))
  }

  @session.make(move, @now(utc_minute))
}

pub fn Job.note(self, server_name: Str) -> Text { @notes.get(server_name) else "" }

pub fn Job.set_note(edit self, server_name: Str, note: Str) { @notes[server_name] = note }

pub fn Job.set_texts(edit self, traffic_text: Str, commands: Commands) {
  @traffic_text = traffic_text
  @commands = commands
}
