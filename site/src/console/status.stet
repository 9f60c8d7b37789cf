// How a server's stage is put to the operator.
import ../rules/minutes { Minute, when_text }
import ../rules/run { Run }
import ../rules/server { Server, Trouble }

pub table Status | label: Str {
  done           | "Done"
  warming        | "Warming"
  working        | "In the batch"
  stuck          | "Stuck"
  unknown        | "Unknown"
  exception      | "Exception"
  waiting        | "Waiting"
}

pub fn status_of(server: Server, run: Run, now: Minute) -> Status {
  match server.stage {
    :waiting => :waiting
    :in_batch(_) => :working
    :returned(_) => if percent_credited(server, run, now) == 100 { :done } else { :warming }
    :troubled(:stuck(_)) => :stuck
    :troubled(:unknown) => :unknown
    :skipped | :resumed(_) | :given_up(_) => :exception
  }
}

pub fn percent_credited(server: Server, run: Run, now: Minute) -> Int {
  100 * server.credit(now, run.policy) / max(server.machine.capacity, 1)
}

pub fn describe(server: Server, now: Minute) -> Text {
  match server.stage {
    :waiting => "Serving, and waiting its turn"
    :in_batch(:drain) => "Draining"
    :in_batch(:restart) => "Restarting"
    :in_batch(:check) => "Being checked"
    :returned(checked) => "Restarted, and back since {when_text(checked, now)}"
    :troubled(trouble) => trouble_text(trouble)
    :skipped if server.restarts == 0 => "Left serving, not restarted"
    // Earlier releases saved a resumed server as skipped.
    :skipped | :resumed(_) => "Left serving, after a restart that didn't take"
    :given_up(trouble) => "{trouble_text(trouble)}, and given up on"
  }
}

table trouble_text(trouble: Trouble) -> Str {
  :stuck(:drain)   => "Stuck while draining"
  :stuck(:restart) => "Stuck while restarting"
  :stuck(:check)   => "Unhealthy after its restart"
  :unknown         => "In an unknown state"
}
