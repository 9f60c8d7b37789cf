// Everything that's saved about the run in hand.
import json { Json }
import ../rules/minutes { Minute }
import ./commands { Commands }
import ./session { Move, Session }

// A live run keeps the offset from UTC that it began with, so a clock change can't warm a server.
pub type Timekeeping = real(utc_offset: Int)
pub Timekeeping is Json

pub data Job {
  session: Session,
  timekeeping: Timekeeping,
  traffic_text: Text,
  commands: Commands,
  notes: Map<Text, Text> = Map(),
}

pub Job is Json

pub fn Job.now(self, utc_minute: Int) -> Minute {
  match @timekeeping {
    :real(utc_offset) => utc_minute + utc_offset
  }
}

pub fn Job.make(edit self, move: Move, utc_minute: Int) -> Bool {
  @session.make(move, @now(utc_minute))
}

pub fn Job.note(self, server_name: Str) -> Text { @notes.get(server_name) else "" }
