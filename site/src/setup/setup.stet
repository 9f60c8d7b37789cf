// The first screen, where the servers, the traffic and the policy are entered.
import browser
import icons { Icon }
import widgets/dialog
import ../desk
import ../input/example
import ../input/fleet { Fleet }
import ../input/slow_racks
import ../parts/figures { rate_text }
import ../parts/paste_field { PasteField }
import ../parts/plan_fields {
  CommandFields, PolicyFields, SafeguardFields, SlowRackFields, TrafficField,
}
import ../input/traffic
import ../rules/projection { project }
import ../session/closing { given_up_warning }
import ./preview { Preview, outlook }

pub view Setup() {
  var draft = desk.draft
  var last_saved = desk.draft
  live start = traffic.read_time(@draft.try_from) else 0
  live parsed_fleet = fleet.read(@draft.fleet)
  live slow_problem = slow_racks.read(@draft.slow_racks, @parsed_fleet.servers).problem()
  live run = @draft.run()
  live given_up_but_counted = @draft.given_up_but_counted(desk.closing)

  // This saves each edit, shows those that other tabs make, and marks what the last run gave up on.
  task keep_in_step {
    restart on @draft, desk.draft, desk.closing

    desk.save_draft(@last_saved, @draft)
    @last_saved = desk.draft
    if @draft != @last_saved { @draft = @last_saved }
  }

  fn check_fields() -> Bool { document.element("form#setup").report_validity() }

  action start_live() {
    skip if running

    if not check_fields() { return }
    given_up = @draft.given_up_but_counted(desk.newest_closing())
    if not given_up.is_empty() and not await agrees_to_count(given_up) { return }
    if @draft.has_example() and not await agrees_to_use_example() { return }
    desk.start_live(@draft, agreed: given_up)
  }

  <main>
    if desk.is_unreadable {
      <p class="alert danger" role="alert">
        "A saved run couldn't be read. If one was under way, find out which servers it restarted before you start another."
      </p>
    }
    <hgroup>
      <h1><img src="/icon.svg" alt=""/>"Rolling Restart Conductor"</h1>
      <p>
        "Restart every bidding server while the auctions go on. You get one batch at a time, and only when the rest can carry the traffic and your reserve until that batch is warm again."
      </p>
    </hgroup>

    // It has no submit button, which Enter in a field would press.
    <form id="setup">
      <section class="panel across preview">
        <header class="row">
          <h2>"The plan"</h2>
          <label class="start end">
            "Try it from" <input type="time" required value={edit @draft.try_from}/>
          </label>
        </header>
        if @run is some(run) {
          <Preview run={run} start={@start}/>
          <div class="ways">
            <div>
              <button
                type="button"
                class="primary"
                on.click={if check_fields() { desk.start_rehearsal(@draft, @start) }}
              >
                <Icon name={icons.play}/>"Rehearse"
              </button>
              <p class="muted">"Walk through it on a pretend clock, or watch it play itself."</p>
            </div>
            <div>
              <button type="button" on.click={start_live()}>
                <Icon name={icons.radio}/>"Start for real"
              </button>
              <p class="muted from-now">"From now, {outlook(project(run, desk.local_minute))}"</p>
            </div>
          </div>
        } else {
          <p class="empty">
            "The plan will show here once the servers and the traffic below can be read"
            if @slow_problem is none {
              "."
            } else {
              ", and “Slow racks” names only the fleet's racks."
            }
          </p>
        }
      </section>
      <section class="panel">
        <FleetField parsed={@parsed_fleet} text={edit @draft.fleet}/>
        if not @given_up_but_counted.is_empty() {
          <p class="alert warning given-up" role="alert">
            "{given_up_warning(@given_up_but_counted)} Write “unknown” for a server that hasn't been mended."
          </p>
        }
      </section>
      <section class="panel"><TrafficField text={edit @draft.traffic}/></section>
      <section class="panel across">
        <h2>"Margins and timings"</h2>
        <PolicyFields numbers={edit @draft.numbers}/>
        <SlowRackFields
          text={edit @draft.slow_racks}
          minutes={edit @draft.numbers.slow_minutes}
          problem={@slow_problem}
        />
        <SafeguardFields safeguards={edit @draft.safeguards}/>
        <CommandFields commands={edit @draft.commands}/>
      </section>
    </form>
  </main>
}

fn agrees_to_count(given_up: [Text]) -> Bool {
  await dialog.confirm(
    "Count what you gave up on?",
    detail: given_up_warning(given_up),
    accept: "Start anyway",
    is_destructive: true,
  )
}

fn agrees_to_use_example() -> Bool {
  await dialog.confirm(
    "Start with example figures?",
    detail: "Batches will only be safe for your exchange if both the servers and the traffic are yours.",
    accept: "Start anyway",
  )
}

view FleetField(parsed: Fleet, edit text: Text) {
  <PasteField
    title="Servers"
    hint="Name, rack and capacity in requests a second. A fourth column may say up, skip or unknown."
    example={example.fleet_text}
    problems={parsed.problems}
    text={edit @text}
  >
    servers = parsed.servers
    if servers.is_empty() {
      <p class="muted">"Paste lines such as “bid-a01, A, 12000”."</p>
    } else {
      racks = Set.of(servers.map(server => server.machine.rack)).size
      capacity = rate_text(servers.sum(server => server.machine.capacity))
      <p class="summary">
        "{servers.size.with_noun("server", "servers")} in {racks.with_noun("rack", "racks")}, with a capacity of {capacity}."
      </p>
    }
    unknown = servers.count(server => server.is_troubled())
    if unknown > 0 {
      <p class="warning">
        "{unknown.with_noun("is", "are")} in an unknown state, and will count for nothing."
      </p>
    }
    if parsed.unreported > 0 {
      <p class="warning">
        "{parsed.unreported.with_noun("row has", "rows have")} no state. That means unknown here, since another row says that its server is up."
      </p>
    }
    skipped = servers.count(server => server.is_exception())
    if skipped > 0 {
      <p class="warning">
        "{skipped.with_noun("is", "are")} marked skip, and will count in full. Write “unknown” for a server that isn't serving."
      </p>
    }
  </PasteField>
}
