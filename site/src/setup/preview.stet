// Shows how a run would go, before it's started.
import ../chart/chart { Chart }
import ../chart/timeline { Timeline }
import ../rules/minutes { Minute, clock_text, when_text }
import ../rules/projection { Projection, project }
import ../rules/run { Run }
import ../session/session { Session }

pub view Preview(run: Run, start: Minute) {
  live plan = project(run, start)

  <p class="outlook" class.danger={@plan.ending is not :finishes(_)}>
    "From {clock_text(start)}, {outlook(@plan)}"
  </p>
  <Chart timeline={Timeline(Session(run, start), @plan)} now_label="Start"/>
}

pub fn outlook(plan: Projection) -> Text {
  match plan.ending {
    :finishes(_) if plan.batches.is_empty() => "there would be no batch left to begin."
    :finishes(finish) => {
      peaks = plan.pauses.count(pause => pause.peak is not none)
      pauses = if peaks == 0 { "" } else { " and {peaks.with_noun("pause", "pauses")} for traffic" }
      batches = plan.batches.size.with_noun("batch", "batches")
      "it would take {batches}{pauses}, and finish at {when_text(finish, plan.start)}."
    }
    :strands(count) =>
      "{count.with_noun("server", "servers")} couldn't be spared at any time of day."
    :over_a_week => "it would take over a week."
    :halted => "the run would be halted until you resume it."
  }
}
