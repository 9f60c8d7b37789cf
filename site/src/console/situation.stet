// All that the console shows, worked out from the job and the time.
import ../rules/cover { Hold }
import ../rules/minutes { Minute }
import ../rules/offer
import ../rules/projection { Pause, Projection, project }
import ../rules/run { Run }
import ../rules/trial
import ../session/job { Job }

pub type Situation {
  pub readonly job: Job,
  pub readonly now: Minute,
  pub readonly offered: List<Size>,
  pub readonly hold: Hold?,
  pub readonly plan: Projection,
}

pub type Phase =
  | batch  // One is on offer or under way.
  | halted
  | trial(approval_from: Minute)
  | pause(Pause)
  | stranded    // Servers are waiting, and there's never room for one.
  | loose_ends  // Only stuck and unknown servers are left.
  | warming(Minute)
  | finished

pub fn Situation.new(job: Job, now: Minute) -> Situation {
  claim result.job.session.run == job.session.run and result.now == now
  claim result.offered == offer.next_batch(job.session.run, now)
  claim (result.hold is not none) == cover.is_held(job.session.run, now)

  run = job.session.run
  Situation {
    job,
    now,
    offered: offer.next_batch(run, now),
    hold: cover.hold(run, now),
    plan: project(run, now),
  }
}

pub fn Situation.run(self) -> read Run { @job.session.run }

pub fn Situation.phase(self) -> Phase {
  claim (result is :batch) == (@job.session.run.step() is not none or not @offered.is_empty())
  claim if result is :warming(_) | :finished { @job.session.run.is_settled() }

  // A trial or a halt is only shown while there's a server for it to keep back.
  claim if result is :halted | :trial(_) { @job.session.run.has_more_to_restart() }

  // A new run would count every server in full, so this one isn't complete while any is cold.
  claim if result is :finished {
    every server in @job.session.run.servers {
      if server.stage is :returned(checked) | :resumed(checked) {
        checked + server.warm_up(@job.session.run.policy) < @now
      }
    }
  }

  run = @run()
  if run.step() is not none or not @offered.is_empty() { return :batch }
  if run.shown_halt() is not none { return :halted }
  if trial.awaited_from(run) is some(first) { return :trial(first) }
  if @plan.pause_now() is some(pause) { return :pause(pause) }
  if run.servers.any(server => server.is_waiting()) { return :stranded }
  if not run.is_settled() { return :loose_ends }
  if run.warm_at() is some(warm) and warm > @now { :warming(warm) } else { :finished }
}
