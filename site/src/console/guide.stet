// Says what to do now.
import icons { Icon }
import unicode
import ../desk
import ../parts/figures { rate_text }
import ../parts/whole_words { WholeWords }
import ../rules/minutes { Minute, length_text, when_text }
import ../rules/policy { Step }
import ../rules/projection { Pause }
import ../rules/run { Run }
import ../session/session { halt_news }
import ./batch { Batch, HaltAlert }
import ./ending { Handover }
import ./presses { is_first_click }
import ./situation { Situation }

pub view Guide(situation: Situation) {
  is_at_risk = desk.is_unsaved and not situation.job.is_rehearsal()

  <section class="panel guide" aria-label="What to do now" tabindex="-1">
    if situation.job.is_rehearsal() { <RehearsalAlert/> }
    if is_at_risk and leads_to_restart(situation) {
      <SaveFirst run={situation.run()}/>
    } else {
      if is_at_risk { <UnsavedAlert run={situation.run()}/> }
      <Card situation={situation}/>
    }
  </section>
}

// A reload would forget a step that wasn't saved, and ask for its restart again. So the offer, the
// drain and the restart wait for a save. The check doesn't, since it puts servers back in service.
fn leads_to_restart(situation: Situation) -> Bool {
  situation.phase() is :batch and situation.run().step() != Step.check
}

view RehearsalAlert() {
  <p class="alert warning">
    <span><b>"This is a rehearsal."</b> " Its clock is pretend, so leave your servers alone."</span>
  </p>
}

view SaveFirst(run: Run) {
  if run.shown_halt() is not none {
    <HaltAlert run={run} advice="A reload could forget this halt."/>
  }
  <Notice icon={icons.octagon_alert} tone="trouble" title="The run isn't being saved">
    "If you went on now, a reload could lead to restarting servers twice. "
    "Keep this tab open, free some space for the browser, and try again."
  </Notice>
  <button class="primary" on.click={desk.save_shelf_again()}>"Try saving again"</button>
}

view UnsavedAlert(run: Run) {
  <p class="alert danger" role="alert">
    "The run isn't being saved, so a reload could ask for a restart that you've already done. "
    if run.shown_halt() is not none { "It could forget this halt, too. " }
    "Keep this tab open, and free some space for the browser."
  </p>
}

// Two phases share a view where they share buttons, which then keep the focus from one to the next.
view Card(situation: Situation) {
  match situation.phase() {
    :batch => <Batch situation={situation}/>
    :halted => <Halted situation={situation}/>
    :trial(first) => <Trial situation={situation} approval_from={first}/>
    :pause(pause) => <Paused situation={situation} pause={pause}/>
    :stranded | :loose_ends => <Stalled situation={situation}/>
    :warming(_) | :finished => <Settled situation={situation}/>
  }
}

view Halted(situation: Situation) {
  var reason = ""

  <Notice icon={icons.octagon_pause} tone="trouble" title="The run is halted">
    <WholeWords text={halt_news(situation.run())}/>
  </Notice>
  <form on.submit={presses.make_once(:resume(@reason))}>
    <label>
      "Why it's safe to go on"
      <input value={edit @reason}/>
    </label>
    <button class="primary" disabled={unicode.trim(@reason).is_empty()}>"Resume"</button>
    <small class="muted">
      "Your reason goes in the log, and a new round begins with no failures."
      if situation.run().safeguards.trial_size > 0 { " It needs its own trial." }
    </small>
  </form>
}

view Trial(situation: Situation, approval_from: Minute) {
  run = situation.run()
  is_early = situation.now < approval_from

  <Notice
    icon={icons.flask_conical}
    tone="warming"
    title={if is_early { "Watch the trial" } else { "Approve the trial?" }}
  >
    "Back in service: "
    <b class="trial-names"><WholeWords text={run.names_of(run.round.servers)}/></b>
    ". Approve if the release is serving well, and halt the run if it isn't."
  </Notice>
  if is_early {
    <p class="countdown">
      <strong>{length_text(approval_from - situation.now)}</strong>
      <span class="muted">
        "until you can approve, at {when_text(approval_from, situation.now)}"
      </span>
    </p>
    <Skip situation={situation} to={approval_from}/>
  }

  // These can appear under the second half of a double click on the button before them.
  <div class="row verdict">
    <button
      class.primary={not is_early}
      disabled={is_early}
      on.click={if is_first_click(event) { presses.make_once(:approve) }}
    >
      "Approve"
    </button>
    <button on.click={if is_first_click(event) { desk.make(:halt, desk.revision) }}>
      "Halt"
    </button>
  </div>
}

view Paused(situation: Situation, pause: Pause) {
  if pause.peak is some(peak) {
    run = situation.run()
    <Notice icon={icons.circle_pause} tone="warming" title="Pause for the traffic peak">
      "The forecast is {rate_text(run.forecast.at(peak))} at {when_text(peak, situation.now)}, which needs "
      "{rate_text(run.needed_at(peak))} with the reserve. That leaves no server to spare."
    </Notice>
  } else {
    <Notice icon={icons.thermometer} tone="warming" title="Let them warm up">
      "No server can be spared until the restarted ones carry more of the load."
    </Notice>
  }
  <p class="countdown">
    <strong>{length_text(pause.end - situation.now)}</strong>
    <span class="muted">"until the next batch, at {when_text(pause.end, situation.now)}"</span>
  </p>
  <Skip situation={situation} to={pause.end}/>
}

view Stalled(situation: Situation) {
  if situation.phase() is :stranded {
    <Notice icon={icons.octagon_alert} tone="trouble" title="No server can be spared">
      "At no time of day could the rest cover traffic and the reserve for a whole batch. "
      "Bring back a server that's out, adjust the plan, or end the run here."
    </Notice>
  } else {
    <Notice icon={icons.wrench} tone="trouble" title="Only loose ends are left">
      "Say what became of each stuck or unknown server, or list them all as exceptions."
    </Notice>
  }
  <button on.click={ending.wind_up(situation.job)}>"List the rest as exceptions"</button>
}

view Settled(situation: Situation) {
  if situation.phase() is :warming(warm) {
    <Notice icon={icons.thermometer} tone="warming" title="The last servers are warming">
      "There's nothing more to restart. They'll be at full capacity at {when_text(warm, situation.now)}."
    </Notice>
    <Skip situation={situation} to={warm}/>
  } else {
    <Notice icon={icons.circle_check} tone="done" title="The run is complete">
      "Every server has been restarted once, or is listed as an exception."
    </Notice>
  }
  <Handover situation={situation}/>
}

view Notice(icon: icons.Drawing, tone: Literal, title: Str, children: view()) {
  <div class="emblem {tone}"><Icon name={icon}/></div>
  <h2 class="headline">{title}</h2>
  <p class="reason">children()</p>
}

view Skip(situation: Situation, to: Minute) {
  if situation.job.is_rehearsal() {
    <button class="primary" on.click={desk.skip_to(to)}>
      <Icon name={icons.fast_forward}/>"Skip the wait"
    </button>
  }
}
