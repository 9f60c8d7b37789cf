// Everything that's saved about the run in hand.
import json { Json }
import ../rules/minutes { Minute }
import ../rules/offer
import ./commands { Commands }
import ./moves { Move }
import ./session { Session }

// A live run keeps the offset from UTC that it began with, so a clock change can't warm a server.
// A rehearsal has a clock of its own, which only moves when it's told to.
pub type Timekeeping = real(utc_offset: Int) | rehearsal(Minute)
pub Timekeeping is Json

pub data Job {
  session: Session,
  timekeeping: Timekeeping,
  traffic_text: Text,
  commands: Commands,
  notes: Map<Text, Text> = Map(),
}

pub Job is Json

pub fn Job.now(self, utc_minute: Int) -> Minute {
  match @timekeeping {
    :real(utc_offset) => utc_minute + utc_offset
    :rehearsal(minute) => minute
  }
}

pub fn Job.is_rehearsal(self) -> Bool { @timekeeping is :rehearsal(_) }

pub fn Job.skip_to(edit self, minute: Minute) {
  claim old @is_rehearsal() or identical(self, old self)

  if @timekeeping is :rehearsal(now) { @timekeeping = :rehearsal(max(now, minute)) }
}

// Plays the operator's part for one minute of a rehearsal. If a restart is due, and `dice` is the
// place of a server in the batch, that server hangs.
pub fn Job.play_minute(edit self, dice: Size) {
  claim old @is_rehearsal() or identical(self, old self)

  :rehearsal(now) = @timekeeping else return
  if @session.run.step() is some(step) and now >= @session.run.due_at(step) {
    if step == :restart
        and @session.batches.last() is some(batch)
        and batch.positions.get(dice) is some(position) {
      @session.make(:report(position, :stuck), now)
    }

    @session.make(:finish_step(@session.batches.size, step), now)
  }

  @session.make(:begin(offer.next_batch(@session.run, now)), now)
  @skip_to(now + 1)
}

// In a rehearsal, each step takes at least its expected time.
pub fn Job.make(edit self, move: Move, utc_minute: Int) -> Bool {
  if move is :finish_step(batch_number, step) and @session.is_at(batch_number, step) {
    @skip_to(@session.run.due_at(step))
  }

  @session.make(move, @now(utc_minute))
}

pub fn Job.note(self, server_name: Str) -> Text { @notes.get(server_name) else "" }
