// The files to hand over after a run.
import csv
import time
import ../rules/minutes { Minute, clock_text, minutes_a_day }
import ../rules/server { Server }
import ../session/job { Job }
import ./status { describe }

pub fn servers_csv(job: Job) -> Text {
  var out = csv.Writer.for_people(',')
  out.write_row(["server", "rack", "capacity", "outcome", "detail", "note"])
  for server in job.session.run.servers {
    machine = server.machine
    (outcome, detail) = outcome_of(server, job)
    out.write_row([
      machine.name,
      machine.rack,
      "{machine.capacity}",
      outcome,
      detail,
      job.note(machine.name),
    ])
  }

  // Excel needs this mark to read the file as UTF-8.
  "\u{feff}{out.take_text()}"
}

fn outcome_of(server: Server, job: Job) -> (Text, Text) {
  claim (result.0 == "restarted") == (server.stage is :returned(_) and server.restarts == 1)
  claim (result.0 == "exception") == (server.stage is :skipped | :resumed(_) | :given_up(_))

  if server.stage is :returned(checked) { return ("restarted", "Back at {stamp(checked, job)}") }
  (
    if server.is_exception() { "exception" } else { "unfinished" },
    describe(server, job.session.started),
  )
}

pub fn log_text(job: Job) -> Text {
  job.session.log.map(entry => "{stamp(entry.minute, job)}  {entry.text}\n").join("")
}

// A file is read on other days, so it can't say "yesterday".
fn stamp(minute: Minute, job: Job) -> Text {
  if job.is_rehearsal() {
    return "{clock_text(minute)} on rehearsal day {minute / minutes_a_day + 1}"
  }

  moment = Moment.checked_from_ms(minute * 60_000) else panic("this minute came from the clock")
  "{time.date(moment)} {clock_text(minute)}"
}
