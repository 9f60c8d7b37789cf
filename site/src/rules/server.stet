// One server's way through a run, and how much of its capacity can be counted on at each point.
import json { Json }
import ./forecast { Rate }
import ./minutes { Minute }
import ./policy { Length, Policy, Speed, Step, slow_if }

pub type Trouble = stuck(Step) | unknown
pub Trouble is Json

pub type Stage =
  | waiting
  | in_batch(Step)
  | returned(Minute)  // It passed its check during this minute, and has been warming since.
  | troubled(Trouble)
  | skipped            // This exception is still serving.
  | resumed(Minute)    // This one is serving after a restart that hung, so it may be cold.
  | given_up(Trouble)  // This exception is out of service.

pub Stage is Json { given_up as "written_off" }

// What the operator can say about one server.
pub type Report = stuck | unknown | requeue | restarted | skip | give_up

pub data Machine { name: Text, rack: Text, capacity: Rate }
pub Machine is Json

// A restart counts from the moment that it's asked for. If it then hangs, nobody can be sure that
// it didn't happen, so it's never asked for again.
pub type Server {
  pub readonly machine: Machine,
  pub readonly stage: Stage,
  pub readonly restarts: Int,
}
  claim 0 <= @restarts <= 1
  claim if @stage is :waiting | :in_batch(:drain) { @restarts == 0 }
  claim if @stage is :in_batch(:restart) | :in_batch(:check) | :returned(_) { @restarts == 1 }
  claim if @stage is :resumed(_) { @restarts == 1 }
  claim if @stage is :troubled(:stuck(step)) { (@restarts == 0) == (step == :drain) }

pub Server is Json

pub fn Server.new(machine: Machine) -> Server {
  claim result.machine == machine and result.stage == :waiting

  Server { machine, stage: :waiting, restarts: 0 }
}

pub fn Server.is_waiting(self) -> Bool { @stage is :waiting }
pub fn Server.is_in_batch(self) -> Bool { @stage is :in_batch(_) }
pub fn Server.is_draining(self) -> Bool { @stage is :in_batch(:drain) }
pub fn Server.is_troubled(self) -> Bool { @stage is :troubled(_) }
pub fn Server.is_restarted(self) -> Bool { @stage is :returned(_) }
pub fn Server.is_given_up(self) -> Bool { @stage is :given_up(_) }
pub fn Server.is_exception(self) -> Bool { @stage is :skipped | :resumed(_) | :given_up(_) }

pub fn Server.is_slow(self, policy: Policy) -> Bool { policy.is_slow(@machine.rack) }

// A projection asks this millions of times. As calls, this and `slow_if` slow it by about a tenth.
pub inline fn Server.speed(self, policy: Policy) -> Speed { slow_if(@is_slow(policy)) }

pub fn Server.warm_up(self, policy: Policy) -> Length {
  claim result
    == if policy.slow_racks.has(@machine.rack) {
      max(policy.slow_minutes, policy.warm_minutes)
    } else {
      policy.warm_minutes
    }

  policy.warm_up(@speed(policy))
}

// The minute from which it's fully warm, if it came back into service cold.
pub fn Server.warm_at(self, policy: Policy) -> Minute? {
  if @stage is :returned(back) | :resumed(back) { back + 1 + @warm_up(policy) } else { none }
}

// The capacity that can be counted on throughout a minute. Warming is counted from the end of the
// minute in which the check was passed, so that a part of a minute is never taken for a whole one.
pub fn Server.credit(self, minute: Minute, policy: Policy) -> Rate {
  claim result <= @machine.capacity
  claim if @stage is :waiting | :skipped { result == @machine.capacity }
  claim if @stage is :in_batch(_) | :troubled(_) | :given_up(_) { result == 0 }
  claim if @stage is :returned(checked) | :resumed(checked) {
    length = @warm_up(policy)
    result == @machine.capacity * min(max(minute - checked - 1, 0), length) / length
  }

  // The harm to rule out is counting on old hardware too soon, whatever the other settings are.
  claim if policy.slow_racks.has(@machine.rack) and @stage is :returned(back) | :resumed(back) {
    result * policy.slow_minutes <= @machine.capacity * max(minute - back - 1, 0)
  }

  match @stage {
    :waiting | :skipped => @machine.capacity
    :returned(checked) | :resumed(checked) => {
      // A projection asks this millions of times, mostly of servers that would be warm in any rack.
      since = minute.saturating_sub(checked)
      if since > policy.warm_up(:slow) { return @machine.capacity }
      warm_minutes = @warm_up(policy)
      warmed = since.clamp(1, warm_minutes + 1) - 1
      @machine.capacity * warmed / warm_minutes
    }
    else => 0
  }
}

// Every change to a server obeys this. It stays the same machine, its restart is never forgotten,
// and it only comes to the restart step if it has never been restarted.
pub spec fn may_become(before: Server, after: Server) -> Bool {
  after.machine == before.machine
    and after.restarts >= before.restarts
    and (after.stage != :in_batch(:restart) or after.stage == before.stage or before.restarts == 0)
}

spec fn is_asked_at(history: [Server], i: Int) -> Bool {
  0 < i < history.size
    and history[i].stage == :in_batch(:restart)
    and history[i - 1].stage != :in_batch(:restart)
}

// That's enough to rule out the harm: in no history is a server asked to restart a second time.
pub proof fn never_asked_twice(history: [Server], first: Size, later: Size) {
  require every i in 1..history.size { may_become(history[i - 1], history[i]) }
  require first < later < history.size and is_asked_at(history, first)
  claim history[later].restarts == 1 and not is_asked_at(history, later)

  if later > first + 1 { never_asked_twice(history, first, later - 1) }
}

pub fn Server.join_batch(edit self) {
  require @is_waiting()
  claim may_become(old self, self) and @stage == :in_batch(:drain)

  @stage = :in_batch(:drain)
}

// No step is passed over, and warming starts only when the check is passed.
pub spec fn is_step_on(before: Server, after: Server, now: Minute) -> Bool {
  match before.stage {
    :in_batch(:drain) => after.stage == :in_batch(:restart)
    :in_batch(:restart) => after.stage == :in_batch(:check)
    :in_batch(:check) => after.stage is :returned(checked) and checked == now
    else => after == before
  }
}

pub fn Server.finish_step(edit self, now: Minute) {
  claim may_become(old self, self)
  claim is_step_on(old self, self, now)
  claim every policy: Policy { @credit(now, policy) == old @credit(now, policy) }

  match @stage {
    :in_batch(:drain) => {
      @stage = :in_batch(:restart)
      @restarts += 1
    }
    :in_batch(:restart) => @stage = :in_batch(:check)
    :in_batch(:check) => @stage = :returned(now)
    else => {}
  }
}

// Gives none for a report that makes no sense at this stage.
fn Server.stage_after(self, report: Report, now: Minute) -> Stage? {
  match (report, @stage) {
    (:stuck, :in_batch(step)) => :troubled(:stuck(step))
    (:stuck, :returned(_)) => :troubled(:stuck(:check))
    (:unknown, :waiting | :in_batch(_) | :returned(_) | :skipped | :resumed(_)) =>
      :troubled(:unknown)
    (:requeue, :in_batch(_) | :troubled(_) | :skipped | :given_up(_)) if @restarts == 0 => :waiting
    (:restarted, :troubled(_) | :given_up(_)) => :returned(now)
    // One that got as far as its check was restarted, so it can only come back by warming up.
    (:skip, :troubled(:stuck(:check))) => none
    (:skip, :troubled(:unknown)) if @restarts > 0 => none
    (:skip, :troubled(:stuck(:restart))) => :resumed(now)
    (:skip, :waiting | :troubled(_)) => :skipped
    (:give_up, :troubled(trouble)) => :given_up(trouble)
    else => none
  }
}

// The reports that have to be taken. All others are refused.
pub spec fn makes_sense(server: Server, report: Report) -> Bool {
  stage = server.stage
  match report {
    :stuck => stage is :in_batch(_) | :returned(_)
    :unknown => stage is :waiting | :in_batch(_) | :returned(_) | :skipped | :resumed(_)
    :requeue => server.restarts == 0 and stage != :waiting
    :restarted => stage is :troubled(_) | :given_up(_)
    :skip => stage is :waiting | :troubled(:stuck(:drain)) | :troubled(:stuck(:restart))
      or (stage == :troubled(:unknown) and server.restarts == 0)
    :give_up => stage is :troubled(_)
  }
}

// What each report promises the operator.
pub spec fn is_as_reported(before: Server, after: Server, report: Report, now: Minute) -> Bool {
  (report == :restarted or after.restarts == before.restarts) and match report {
    :stuck => after.stage is :troubled(:stuck(step))
      and (before.stage == :in_batch(step) or (before.stage is :returned(_) and step == :check))
    :unknown => after.stage == :troubled(:unknown)
    :requeue => after.stage == :waiting
    :restarted => after.stage is :returned(checked) and checked == now
    :skip if before.restarts == 0 => after.stage == :skipped
    :skip => after.stage is :resumed(back) and back == now
    :give_up => before.stage is :troubled(trouble) and after.stage == :given_up(trouble)
  }
}

pub fn Server.accepts(self, report: Report) -> Bool {
  claim result == makes_sense(self, report)

  @stage_after(report, 0) is not none
}

pub fn Server.hear(edit self, report: Report, now: Minute) -> ignorable Bool {
  claim may_become(old self, self)
  claim result == makes_sense(old self, report)
  claim if result { is_as_reported(old self, self, report, now) } else { self == old self }

  // The harm to rule out is counting on a server that's down or cold. So only "it's serving" leaves
  // one any credit, and only if its restart has never been asked for.
  claim if result and (report is not :requeue | :skip or @restarts > 0) {
    every policy: Policy { @credit(now, policy) == 0 }
  }

  @stage = @stage_after(report, now) else return false
  if report == :restarted { @restarts = 1 }
  true
}
