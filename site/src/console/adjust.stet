// Changes the forecast, the policy or the commands partway through a run.
import widgets/dialog
import ../desk
import ../input/policy_numbers { PolicyNumbers }
import ../input/slow_racks
import ../input/traffic
import ../parts/plan_fields {
  CommandFields, PolicyFields, SafeguardFields, SlowRackFields, TrafficField,
}
import ../rules/forecast { Forecast }
import ../rules/policy { Policy }
import ../rules/projection { project }
import ../rules/round { Safeguards }
import ../session/commands { Commands }
import ../session/job { Job }
import ../session/moves { Move }
import ../setup/preview { outlook }
import ./situation { Situation }

data Settings { traffic_text: Text, policy: Policy, safeguards: Safeguards, commands: Commands }

fn settings_of(job: Job) -> Settings {
  Settings {
    traffic_text: job.traffic_text,
    policy: job.session.run.policy,
    safeguards: job.session.run.safeguards,
    commands: job.commands,
  }
}

pub view AdjustDialog(situation: Situation, on.close) {
  var traffic_text = situation.job.traffic_text
  var numbers = PolicyNumbers.of(situation.run().policy)
  var slow_text = situation.run().policy.slow_racks.join(", ")
  var safeguards = situation.run().safeguards
  var commands = situation.job.commands
  var opened_with = settings_of(situation.job)
  live forecast = traffic.read(@traffic_text).forecast()
  live slow = slow_racks.read(@slow_text, situation.run().servers)
  live policy = @slow.policy_with(@numbers)

  // Applying the form replaces every setting, so it would undo a change that was made meanwhile.
  live is_outdated = settings_of(situation.job) != @opened_with

  fn apply() {
    move = Move.adjust(@policy else return, @forecast else return, @safeguards)
    if not desk.make(move, desk.revision) { return }
    desk.set_texts(@traffic_text, @commands)
    on.close()
  }

  <dialog.AlertDialog class="adjust" aria-label="Adjust the plan" on.close={on.close()}>
    <form on.submit={apply()}>
      <h2>"Margins and timings"</h2>
      <PolicyFields numbers={edit @numbers}/>
      <SlowRackFields
        text={edit @slow_text}
        minutes={edit @numbers.slow_minutes}
        problem={@slow.problem()}
      />
      <SafeguardFields safeguards={edit @safeguards} has_started={true}/>
      <TrafficField text={edit @traffic_text}/>
      <CommandFields commands={edit @commands}/>
      if @is_outdated {
        <p class="alert danger" role="alert">
          "The plan has been changed in another tab. Cancel, and open Adjust again to see it."
        </p>
      } else if @forecast is some(forecast) and @policy is some(policy) {
        <p class="alert outlook">
          "With these figures, {outlook_with(situation, policy, forecast, @safeguards)}"
        </p>
      }
      <footer>
        <button class="primary" disabled={@forecast is none or @policy is none or @is_outdated}>
          "Apply"
        </button>
        <button type="button" on.click={on.close()}>"Cancel"</button>
      </footer>
    </form>
  </dialog.AlertDialog>
}

fn outlook_with(
  situation: Situation,
  policy: Policy,
  forecast: Forecast,
  safeguards: Safeguards,
) -> Text {
  var run = copy situation.run()
  run.adjust(policy, forecast, safeguards)
  outlook(project(run, situation.now))
}
