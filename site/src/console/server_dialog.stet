// One server's details, and what the operator can report about it.
import widgets/dialog
import ../desk
import ../parts/figures { rate_text }
import ../rules/server { Report }
import ./presses { is_first_click }
import ./situation { Situation }
import ./status { describe }

table wording(report: Report, was_asked_to_restart: Bool) -> (Str, Str) {
  :stuck     | _     => ("It's stuck or unhealthy", "It counts for nothing until you say that it's back.")
  :unknown   | _     => ("I don't know its state", "It counts for nothing until you find out.")
  :requeue   | _     => ("It's serving, and still needs its restart", "It counts in full, and waits for a later batch.")
  :restarted | _     => ("It has restarted, and is back in service", "It warms up from now, and won't be restarted again.")
  :skip      | true  => ("It's serving, but its restart didn't take", "It warms up from now, in case it went down, and is listed as an exception.")
  :skip      | false => ("It's serving, and I'll leave it unrestarted", "It counts in full, and is listed as an exception.")
  :give_up   | _     => ("Give up on it", "It counts for nothing, and is listed as an exception.")
}

pub view ServerDialog(situation: Situation, position: Size, on.close) {
  fn choose(report: Report) {
    desk.make(:report(position, report), desk.revision)
    on.close()
  }

  run = situation.run()
  server = run.servers.get(position) else return
  machine = server.machine
  credit = server.credit(situation.now, run.policy)

  <dialog.Dialog aria-label={machine.name} on.close={on.close()}>
    <div class="stack">
      <hgroup>
        <h2>{machine.name}</h2>
        <p class="standing">
          "{describe(server, situation.now)}. It's in rack {machine.rack}, and counts for "
          "{rate_text(credit)} of its {rate_text(machine.capacity)}."
        </p>
      </hgroup>
      <label>
        "Note for the report"
        <input
          value={situation.job.note(machine.name)}
          on.input={desk.set_note(machine.name, value)}
        />
      </label>
      for report in Report.all.filter(it => server.accepts(it)) {
        (label, effect) = wording(report, server.restarts > 0)
        // The second half of a double click on a tile may land here, and mustn't count.
        <button
          class="plain choice"
          aria-label={label}
          on.click={if is_first_click(event) { choose(report) }}
        >
          <strong>{label}</strong><small class="muted">{effect}</small>
        </button>
      }
      <button autofocus on.click={on.close()}>"Close"</button>
    </div>
  </dialog.Dialog>
}
