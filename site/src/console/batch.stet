// Offers a batch, and leads the operator through its steps.
import icons { Icon }
import extra/code_view
import widgets/dialog
import ../desk
import ../parts/figures { rate_text }
import ../parts/whole_words { WholeWords }
import ../rules/cover { Hold }
import ../rules/minutes { clock_text, length_text, when_text }
import ../rules/offer
import ../rules/policy { Step, slow_if }
import ../rules/run { Run }
import ../session/session { halt_news }
import ./presses { is_first_click }
import ./situation { Situation }

pub table verb(step: Step) -> Str {
  :drain   => "Drain"
  :restart => "Restart"
  :check   => "Check"
}

table instruction(step: Step) -> Str {
  :drain   => "Take them out of the load balancer, and let their open auctions end."
  :restart => "Restart each of them once. If one hangs, mark it stuck and go on without it."
  :check   => "See that each is healthy, and put it back in the load balancer."
}

table confirmation(step: Step) -> Str {
  :drain   => "They're drained"
  :restart => "They've restarted"
  :check   => "They're back in service"
}

action call_off(batch_number: Size) {
  skip if running

  seen = desk.revision
  detail = "Put its servers back in the load balancer first. They'll count in full, and wait for a later batch."
  if await dialog.confirm("Call off this batch?", detail: detail, accept: "They're serving again") {
    desk.make(:call_off(batch_number), seen)
  }
}

pub view Batch(situation: Situation) {
  live step = situation.run().step()
  live is_held = situation.hold is not none
  live batches = situation.job.session.batches
  live positions = if @step is none {
    situation.offered.sorted()
  } else {
    @batches.last()?.positions else []
  }

  // A halt holds a draining batch, whose own alert tells of it. Only a later step needs this one.
  if situation.run().shown_halt() is not none and not @is_held {
    <HaltAlert
      run={situation.run()}
      advice="This batch goes on, and you can resume once it's no longer out."
    />
  }
  <Steps current={@step}/>
  match @step {
    some(_) if situation.hold is some(hold) => <Held situation={situation} hold={hold}/>
    some(step) => <Instructions situation={situation} step={step}/>
    none => <Offer situation={situation}/>
  }
  <Members run={situation.run()} positions={@positions} has_begun={@step is not none}/>
  <footer>
    if @is_held {
      <button class="primary" on.click={call_off(@batches.size)}>"Call off"</button>
    }
    <button
      class.primary={not @is_held}
      disabled={@is_held}
      on.click={presses.make_once(
        if @step is some(step) {
          :finish_step(@batches.size, step)
        } else {
          :begin(situation.offered)
        }
      )}
      on.keydown.enter={if event.repeat { event.prevent_default() }}
    >
      if @step is some(step) { {confirmation(step)} } else { "Begin this batch" }
      <Icon name={icons.arrow_right}/>
    </button>
    if @step == Step.drain and not @is_held {
      <button class="ghost" on.click={call_off(@batches.size)}>"Call off"</button>
    }
  </footer>
}

pub view HaltAlert(run: Run, advice: Str) {
  <p class="alert danger halt" role="alert">
    <span><WholeWords text={halt_news(run)}/> " {advice}"</span>
  </p>
}

view Steps(current: Step?) {
  <ol class="steps">
    for step in Step.all {
      <li
        class.passed={current is some(reached) and Int(reached) > Int(step)}
        aria-current={if current == step { "step" } else { "false" }}
      >
        {verb(step)}
      </li>
    }
    <li>"Warm"</li>
  </ol>
}

view Offer(situation: Situation) {
  live run = situation.run()
  live taken = situation.offered.sum(position => @run.servers[position].machine.capacity)
  live speed = slow_if(situation.offered.any(it => @run.servers[it].is_slow(@run.policy)))
  live spare = offer.room(@run, situation.now, @speed) - @taken
  live until = when_text(situation.now + @run.policy.batch_minutes(@speed), situation.now)
  live number = situation.job.session.batches.size + 1

  <h2 class="headline">
    "Batch {@number}: {situation.offered.size.with_noun("server", "servers")}"
  </h2>
  <p class="reason">
    "It takes out {rate_text(@taken)}. The rest cover traffic and the reserve until {@until}, "
    "with {rate_text(@spare)} to spare at the tightest."
  </p>
  if @run.is_on_trial() {
    <p class="on-trial muted">
      "This is for the trial of {@run.safeguards.trial_size.with_noun("server", "servers")}. Any more will wait for your approval."
    </p>
  }
}

view Held(situation: Situation, hold: Hold) {
  run = situation.run()

  <h2 class="headline">"Call off batch {situation.job.session.batches.size}"</h2>
  <p class="alert danger held" role="alert">
    <span>
      "Its restart is held."
      if run.is_halted() { " " <WholeWords text={halt_news(run)}/> }
      if hold is :short(shortage) {
        " At {when_text(shortage.minute, situation.now)}, the other servers would be "
        "{rate_text(shortage.amount)} short of traffic and the reserve."
      }
    </span>
  </p>
  <p class="reason">
    "Don't restart these servers. Put them back in the load balancer, and call the batch off. "
    if run.is_halted() {
      "You can resume the run after that."
    } else {
      "If you leave them draining, the hold lifts by itself once the others can cover the restart."
    }
  </p>
}

view Instructions(situation: Situation, step: Step) {
  live run = situation.run()
  live names =
    @run.servers.filter(server => server.is_in_batch()).map(server => server.machine.name)
  live script = situation.job.commands.script(step, @names)
  live due = @run.due_at(step)

  <header class="row">
    <h2 class="headline">"{verb(step)} {@names.size.with_noun("server", "servers")}"</h2>
    if situation.now > @due {
      <span class="due badge warning end">"{length_text(situation.now - @due)} over"</span>
    } else {
      <span class="due badge end">"Due at {clock_text(@due)}"</span>
    }
  </header>
  <p class="reason">{instruction(step)}</p>

  <div class="script">
    if situation.job.is_rehearsal() {
      <p class="warning caution">"Don't run these commands. This is only a rehearsal."</p>
    } else {
      // The code view's own lines would break a name or cut it off, so only its bar is shown.
      <code_view.Code text={@script} title="Batch {situation.job.session.batches.size}"/>
    }
    <pre class="command" tabindex="0"><WholeWords text={@script}/></pre>
  </div>
}

// A server that drops out keeps its place, so that the others don't move under the pointer.
view Members(run: Run, positions: [Size], has_begun: Bool) {
  <ul class="members" tabindex="-1">
    for position in positions {
      server = run.servers.get(position) else continue
      machine = server.machine
      <li class.dropped={has_begun and not server.is_in_batch()}>
        <div>
          <span class="name">{machine.name}</span>
          <small class="muted">"Rack {machine.rack} · {rate_text(machine.capacity)}"</small>
        </div>
        if server.is_in_batch() {
          // This can appear under the second half of a double click on “Begin this batch”.
          <button
            class="ghost small"
            aria-label="{machine.name} is stuck"
            on.click={
              if is_first_click(event) { desk.make(:report(position, :stuck), desk.revision) }
            }
          >
            "Stuck?"
          </button>
        } else if has_begun {
          <span class="badge danger">"Left out"</span>
        }
      </li>
    }
  </ul>
}
