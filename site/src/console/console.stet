// The screen for a run that's under way.
import icons { Icon }
import widgets/menus { Menu, MenuItem }
import ../chart/chart { Chart }
import ../chart/timeline { Timeline }
import ../desk
import ../rules/minutes { clock_text }
import ../session/job { Job }
import ./adjust { AdjustDialog }
import ./attention { Attention }
import ./batch
import ./details { Details }
import ./ending
import ./gauges { Gauges }
import ./guide { Guide }
import ./rehearsal { RehearsalControls }
import ./server_dialog { ServerDialog }
import ./situation { Situation }
import ./warnings { Advice, ClockChange, ShortPeakAhead, Shortfall }

pub view RunConsole(job: Job) {
  var picked: Size? = none
  var is_adjusting = false
  live now = job.now(desk.utc_minute)
  live situation = Situation(job, @now)
  live title_prefix = if job.is_rehearsal() { "Rehearsal · " } else { "" }

  // The browser would keep the place that the setup was scrolled to.
  task open_at_top { Window.scroll("html", 0, 0) }

  <header class="top">
    <h1 aria-label="Rolling Restart Conductor">
      <img src="/icon.svg" alt=""/><span class="wide-only">"Rolling Restart Conductor"</span>
    </h1>
    if job.is_rehearsal() {
      <span class="badge warning">"Rehearsal"</span>
    } else {
      <span class="badge success">"Live"</span>
    }
    <span class="clock">{clock_text(@now)}</span>
    if job.is_rehearsal() {
      <div class="rehearsal"><RehearsalControls situation={@situation}/></div>
    }
    <button class="ghost" on.click={@is_adjusting = true}>
      <Icon name={icons.sliders_horizontal}/>"Adjust"
    </button>
    <More job={job}/>
  </header>
  <title>"{@title_prefix}{title_of(@situation)} · Rolling Restart Conductor"</title>
  <main>
    <div class="column">
      <Shortfall situation={@situation}/>
      <ClockChange situation={@situation}/>
      <Guide situation={@situation}/>
      <ShortPeakAhead situation={@situation}/>
      <Advice situation={@situation}/>
      <Attention situation={@situation} on.pick={@picked = value}/>
    </div>
    <div class="column">
      <Gauges situation={@situation}/>
      <section class="panel" aria-label="Capacity and traffic">
        <Chart timeline={Timeline(job.session, @situation.plan)}/>
      </section>
      <Details situation={@situation} on.pick={@picked = value}/>
    </div>
  </main>
  if @is_adjusting {
    <AdjustDialog situation={@situation} on.close={@is_adjusting = false}/>
  }
  if @picked is some(position) {
    <ServerDialog situation={@situation} position={position} on.close={@picked = none}/>
  }
}

view More(job: Job) {
  live run = job.session.run

  <Menu class="ghost icon" aria-label="More">
    view label() { <Icon name={icons.ellipsis}/> }
    <MenuItem on.click={ending.download_report(job)}>"Download the report so far"</MenuItem>
    <MenuItem on.click={ending.download_log(job)}>"Download the log"</MenuItem>
    <MenuItem
      disabled={@run.is_halted() or not @run.has_more_to_restart()}
      on.click={desk.make(:halt, desk.revision)}
    >
      "Halt the run"
    </MenuItem>
    <MenuItem
      disabled={@run.step() is not none or @run.is_settled()}
      on.click={ending.wind_up(job)}
    >
      "End the run here"
    </MenuItem>
  </Menu>
}

// The operator is mostly in a terminal, so the tab's title tells her when a pause is over.
fn title_of(situation: Situation) -> Text {
  match situation.phase() {
    :batch if situation.hold is not none => "Batch {situation.job.session.batches.size} is held"
    :batch if situation.run().step() is some(step) =>
      "{batch.verb(step)} batch {situation.job.session.batches.size}"
    :batch => "A batch is ready"
    :halted => "Halted"
    :trial(first) if first > situation.now => "Watching until {clock_text(first)}"
    :trial(_) => "The trial awaits approval"
    :pause(pause) => "Paused until {clock_text(pause.end)}"
    :stranded | :loose_ends => "Needs attention"
    :warming(warm) => "Warm at {clock_text(warm)}"
    :finished => "Complete"
  }
}
