// Holds the one job that the page keeps. Each change that the page saves is a method here.
import json { Json }
import ../input/fleet { host_key }
import ../rules/minutes { Minute }
import ../rules/run { Run }
import ./closing { Closing }
import ./commands { Commands }
import ./job { Job, goes_on, has_answered }
import ./moves { Move }

// The operator may be looking at an old view, in a question that was left open or a tab that slept.
// So each of her decisions names the `revision` that she saw, and is refused if that has passed.
//
// `closing` is from the last live run. It's kept here so that one save both closes a run and names
// the servers that stay out, and no crash or full storage can keep the first without the second.
pub type Shelf {
  pub readonly job: Job? = none,
  pub readonly revision: Int = 0,
  pub readonly closing: Closing = Closing {},
}
  claim every method { hands_over(old self, self) }
  claim every method {
    @revision > old @revision or (@revision == old @revision and has_same_run(old self, self))
  }
  claim every method { keeps_job(old self, self) }
  claim every method except [close] { old @job is none or @job is not none }
  claim every method except [start] { old @job is not none or @job is none }
  // Only the operator's moves change a live run.
  claim every method except [make] {
    if old @job is some(before) and before.timekeeping is :real(_) and @job is some(after) {
      after.session.run == before.session.run
    }
  }

pub Shelf is Json

// A job is never replaced, not even by a tab that hasn't heard of it. A live one is only dropped
// once every server is accounted for.
spec fn keeps_job(before: Shelf, after: Shelf) -> Bool {
  job = before.job else return true
  later = after.job else return job.timekeeping is :rehearsal(_) or job.session.run.is_settled()
  goes_on(job, later)
}

// No live run is dropped without naming the servers that it gave up on, and nothing else names any.
spec fn hands_over(before: Shelf, after: Shelf) -> Bool {
  if before.job is some(job) and not job.is_rehearsal() and after.job is none {
    after.closing.revision == after.revision
      and after.closing.given_up == job.session.run.given_up()
  } else {
    after.closing == before.closing
  }
}

spec fn has_same_run(before: Shelf, after: Shelf) -> Bool {
  job = before.job else return after.job is none
  after.job is some(later) and later.session.run == job.session.run
}

pub fn Shelf.new() -> Shelf { Shelf {} }

// `agreed` names the servers that were given up on, and that the operator has agreed to count.
pub fn Shelf.start(edit self, job: Job, agreed: [Text] = []) {
  spec is_agreed = every name in (old @closing).given_up_but_counted(job.session.run.servers) {
    agreed.has(name)
  }

  claim if old @job is none {
    if job.is_rehearsal() or is_agreed { @job == job } else { identical(self, old self) }
  }

  // The harm to rule out is leaning on a server that may still be dead, without her knowing.
  claim if old @job is none and @job is some(started) and not started.is_rehearsal() {
    every name in @closing.given_up {
      agreed.has(name) or every server in started.session.run.servers {
        host_key(server.machine.name) != host_key(name)
          or every minute: Minute { server.credit(minute, started.session.run.policy) == 0 }
      }
    }
  }

  if @job is not none { return }
  to_agree = @closing.given_up_but_counted(job.session.run.servers)
  if not job.is_rehearsal() and not to_agree.all(name => agreed.has(name)) { return }
  @job = job
  @revision += 1
}

pub fn Shelf.make(edit self, move: Move, seen: Int, utc_minute: Int) -> Bool {
  claim if seen != old @revision { not result and identical(self, old self) }
  claim if seen == old @revision and old @job is some(before) {
    @job is some(after) and has_answered(before, after, move, utc_minute, result)
  }

  is_made = seen == @revision and edit @job is some(job) and job.make(move, utc_minute)
  if is_made { @revision += 1 }
  is_made
}

pub fn Shelf.set_note(edit self, server_name: Str, note: Str) {
  if edit @job is some(job) { job.set_note(server_name, note) }
}

pub fn Shelf.set_texts(edit self, traffic_text: Str, commands: Commands) {
  if edit @job is some(job) { job.set_texts(traffic_text, commands) }
}

pub fn Shelf.skip_to(edit self, minute: Minute) {
  if edit @job is some(job) { job.skip_to(minute) }
}

pub fn Shelf.play_minute(edit self, dice: Size) {
  if edit @job is some(job) and job.is_rehearsal() {
    job.play_minute(dice)
    @revision += 1
  }
}

// The next run will count every server that's in service in full, so by then that has to be true.
spec fn is_safe_to_forget(run: Run, now: Minute) -> Bool {
  run.is_settled() and every server in run.servers {
    server.stage is :given_up(_) or server.credit(now, run.policy) == server.machine.capacity
  }
}

pub fn Shelf.close(edit self, seen: Int, utc_minute: Int) -> ignorable Bool {
  claim if seen != old @revision { identical(self, old self) }
  claim if old @job is some(job) and not job.is_rehearsal() and @job is none {
    is_safe_to_forget(job.session.run, job.now(utc_minute))
  }

  job = @job else return false
  if seen != @revision or not job.can_close(job.now(utc_minute)) { return false }
  @revision += 1
  if not job.is_rehearsal() {
    @closing = Closing { revision: @revision, given_up: job.session.run.given_up() }
  }

  @job = none
  true
}
