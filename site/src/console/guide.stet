// Says what to do now.
import icons { Icon }
import unicode
import ../desk
import ../parts/figures { rate_text }
import ../parts/whole_words { WholeWords }
import ../rules/minutes { Minute, length_text, when_text }
import ../rules/policy { Step }
import ../rules/projection { Pause }
import ../session/session { halt_news }
import ./batch { Batch }
import ./ending { Handover }
import ./presses { is_first_click }
import ./situation { Situation }

pub view Guide(situation: Situation) {
  run = situation.run()
  is_halted = run.shown_halt() is not none
  is_at_risk = desk.is_unsaved and not situation.job.is_rehearsal()

  // A reload would forget a step that wasn't saved. Only the check may go on, since it puts servers
  // back in service.
  must_save_first = is_at_risk and situation.phase() is :batch and run.step() != Step.check

  <section class="panel guide" aria-label="What to do now" tabindex="-1">
    if situation.job.is_rehearsal() {
      <p class="alert warning">
        <span>
          <b>"This is a rehearsal."</b> " Its clock is pretend, so leave your servers alone."
        </span>
      </p>
    }
    if is_at_risk and not must_save_first {
      <p class="alert danger" role="alert">
        "The run isn't being saved, so a reload could ask for a restart that you've already done. "
        if is_halted { "It could forget this halt, too. " }
        "Keep this tab open, and free some space for the browser."
      </p>
    }
    if is_halted and run.step() is some(step) and (step != :drain or must_save_first) {
      <p class="alert danger halt" role="alert">
        <span>
          <WholeWords text={halt_news(run)}/>
          if must_save_first {
            " A reload could forget this halt."
          } else {
            " This batch goes on, and you can resume once it's no longer out."
          }
        </span>
      </p>
    }
    match situation.phase() {
      :batch if must_save_first => <Unsaved/>
      :batch => <Batch situation={situation}/>
      :halted => <Halted situation={situation}/>
      :trial(first) => <Trial situation={situation} approval_from={first}/>
      :pause(pause) => <Paused situation={situation} pause={pause}/>
      :stranded => <Notice
        icon={icons.octagon_alert}
        tone="trouble"
        title="No server can be spared"
      >
        "At no time of day could the rest cover traffic and the reserve for a whole batch. "
        "Bring back a server that's out, adjust the plan, or end the run here."
      </Notice>
      :loose_ends => <Notice icon={icons.wrench} tone="trouble" title="Only loose ends are left">
        "Say what became of each stuck or unknown server, or list them all as exceptions."
      </Notice>
      :warming(warm) => <Notice
        icon={icons.thermometer}
        tone="warming"
        title="The last servers are warming"
      >
        "There's nothing more to restart. They'll be at full capacity at {when_text(warm, situation.now)}."
      </Notice>
      :finished => <Notice icon={icons.circle_check} tone="done" title="The run is complete">
        "Every server has been restarted once, or is listed as an exception."
      </Notice>
    }
    if situation.phase() is :warming(warm) { <Skip situation={situation} to={warm}/> }
    if situation.phase() is :stranded | :loose_ends {
      <button on.click={ending.wind_up(situation.job)}>"List the rest as exceptions"</button>
    }
    if run.is_settled() { <Handover situation={situation}/> }
  </section>
}

view Unsaved() {
  <Notice icon={icons.octagon_alert} tone="trouble" title="The run isn't being saved">
    "If you went on now, a reload could lead to restarting servers twice. "
    "Keep this tab open, free some space for the browser, and try again."
  </Notice>
  <button class="primary" on.click={desk.save_shelf_again()}>"Try saving again"</button>
}

view Halted(situation: Situation) {
  var reason = ""

  <Notice icon={icons.octagon_pause} tone="trouble" title="The run is halted">
    <WholeWords text={halt_news(situation.run())}/>
  </Notice>
  <form on.submit={presses.make_once(:resume(@reason))}>
    <label>
      "Why it's safe to go on"
      <input value={edit @reason}/>
    </label>
    <button class="primary" disabled={unicode.trim(@reason).is_empty()}>"Resume"</button>
    <small class="muted">
      "Your reason goes in the log, and a new round begins with no failures."
      if situation.run().safeguards.trial_size > 0 { " It needs its own trial." }
    </small>
  </form>
}

view Trial(situation: Situation, approval_from: Minute) {
  run = situation.run()
  is_early = situation.now < approval_from

  <Notice
    icon={icons.flask_conical}
    tone="warming"
    title={if is_early { "Watch the trial" } else { "Approve the trial?" }}
  >
    "Back in service: "
    <b class="trial-names"><WholeWords text={run.names_of(run.round.servers)}/></b>
    ". Approve if the release is serving well, and halt the run if it isn't."
  </Notice>
  if is_early {
    <p class="countdown">
      <strong>{length_text(approval_from - situation.now)}</strong>
      <span class="muted">
        "until you can approve, at {when_text(approval_from, situation.now)}"
      </span>
    </p>
    <Skip situation={situation} to={approval_from}/>
  }

  // These can appear under the second half of a double click on the button before them.
  <div class="row verdict">
    <button
      class.primary={not is_early}
      disabled={is_early}
      on.click={if is_first_click(event) { presses.make_once(:approve) }}
    >
      "Approve"
    </button>
    <button on.click={if is_first_click(event) { desk.make(:halt, desk.revision) }}>
      "Halt"
    </button>
  </div>
}

view Paused(situation: Situation, pause: Pause) {
  if pause.peak is some(peak) {
    run = situation.run()
    <Notice icon={icons.circle_pause} tone="warming" title="Pause for the traffic peak">
      "The forecast is {rate_text(run.forecast.at(peak))} at {when_text(peak, situation.now)}, which needs "
      "{rate_text(run.needed_at(peak))} with the reserve. That leaves no server to spare."
    </Notice>
  } else {
    <Notice icon={icons.thermometer} tone="warming" title="Let them warm up">
      "No server can be spared until the restarted ones carry more of the load."
    </Notice>
  }
  <p class="countdown">
    <strong>{length_text(pause.end - situation.now)}</strong>
    <span class="muted">"until the next batch, at {when_text(pause.end, situation.now)}"</span>
  </p>
  <Skip situation={situation} to={pause.end}/>
}

view Notice(icon: icons.Drawing, tone: Literal, title: Str, children: view()) {
  <div class="emblem {tone}"><Icon name={icon}/></div>
  <h2 class="headline">{title}</h2>
  <p class="reason">children()</p>
}

view Skip(situation: Situation, to: Minute) {
  if situation.job.is_rehearsal() {
    <button class="primary" on.click={desk.skip_to(to)}>
      <Icon name={icons.fast_forward}/>"Skip the wait"
    </button>
  }
}
