// A batch is safe when it's offered, but servers fail and steps overrun. These say when that
// matters.
import ../desk
import ../parts/figures { rate_text }
import ../rules/cover
import ../rules/minutes { clock_text, length_text, when_text }
import ../rules/policy { Step }
import ./situation { Situation }

const pause_notice_minutes = 45

pub view Shortfall(situation: Situation) {
  run = situation.run()
  minute = cover.next_shortfall(run, situation.now) else return

  <p class="alert danger shortfall" role="alert">
    if minute > situation.now {
      "From {when_text(minute, situation.now)}, capacity is set to fall short of traffic and the reserve. "
    } else if run.capacity_at(minute) < run.forecast.at(minute) {
      "Capacity is {rate_text(run.forecast.at(minute) - run.capacity_at(minute))} below the forecast traffic itself. "
    } else {
      "The reserve is {rate_text(-run.spare_at(minute))} short. "
    }
    if run.step() == Step.drain {
      "You can still call this batch off."
    } else if run.servers.any(server => server.is_in_batch() or server.is_troubled()) {
      "Bring back any server that you can."
    }
  </p>
}

pub view ShortPeakAhead(situation: Situation) {
  now = situation.now
  peak = cover.short_peak(situation.run(), now) else return

  <p class="alert warning short-peak" role="alert">
    "Capacity will be short of traffic and the reserve from {when_text(peak.from, now)}, "
    "and by {rate_text(peak.worst.amount)} at {when_text(peak.worst.minute, now)}. "
    "That's with every server at full capacity, except any that's stuck, unknown or given up on."
  </p>
}

// Traffic follows a change to summer time, but not a laptop that travels. Only the operator knows
// which this is.
pub view ClockChange(situation: Situation) {
  shift = desk.local_minute - situation.now

  if shift == 0 or situation.job.is_rehearsal() { return }

  <p class="alert danger clock-change">
    "This device's clock now says {clock_text(desk.local_minute)}, but the run and its forecast keep the clock that they began with. "
    "If your traffic follows the new one, use Adjust to make the forecast's times "
    "{length_text(shift.abs())} {if shift > 0 { "earlier" } else { "later" }}, unless you already have."
  </p>
}

pub view Advice(situation: Situation) {
  run = situation.run()

  if situation.plan.pauses.first_where(it => it.peak is not none) is some(pause)
      and 0 < pause.start - situation.now <= pause_notice_minutes {
    <p class="alert warning peak-ahead">
      "A traffic peak is coming. Expect a pause from {when_text(pause.start, situation.now)} "
      "to {when_text(pause.end, situation.now)}."
    </p>
  }
  if not run.is_settled() and situation.job.session.slower_policy() is some(slower) {
    <div class="alert warning">
      <div class="stack">
        <p class="pace">
          "Steps have been running over. Allowing for that, a batch would be out for "
          "{length_text(slower.out_minutes())}, and not {length_text(run.policy.out_minutes())}."
        </p>
        <button
          class="small"
          on.click={desk.make(:adjust(slower, run.forecast, run.safeguards), desk.revision)}
        >
          "Plan at that pace"
        </button>
      </div>
    </div>
  }
}
