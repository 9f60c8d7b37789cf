// Ending a run, and handing over its record.
import browser
import icons { Icon }
import widgets/dialog
import ../desk
import ../session/job { Job }
import ./report
import ./situation { Situation }

pub action wind_up(job: Job) {
  skip if running

  seen = desk.revision
  left = job.session.run.servers.count(server => server.is_waiting() or server.is_troubled())
  title = "List {left.with_noun("server as an exception", "servers as exceptions")}?"
  detail = "Those that are waiting stay in service, unrestarted. Those that are stuck or unknown are given up on."
  if await dialog.confirm(title, detail: detail, accept: "End the run") {
    desk.make(:wind_up, seen)
  }
}

action close_run(job: Job) {
  skip if running

  seen = desk.revision
  var detail = "Its record will be erased from this browser, so download the report first."
  given_up = job.session.run.given_up()
  if not given_up.is_empty() and not job.is_rehearsal() {
    detail += " Still out of service: {given_up.join(", ")}."
    detail += " Each will be marked “unknown” in your list of servers, and count for nothing in the next run."
    detail += " To undo that, delete the word from its row, or write “up” there if other rows say that they're up."
  }

  if await dialog.confirm(
    "Close this run?",
    detail: detail,
    accept: "Close it",
    is_destructive: true,
  ) {
    desk.close(seen)
  }
}

pub fn download_report(job: Job) {
  Files.download(File([report.servers_csv(job)], "restart-report.csv"))
}

pub fn download_log(job: Job) {
  Files.download(File([report.log_text(job)], "restart-log.txt"))
}

pub view Handover(situation: Situation) {
  servers = situation.run().servers
  can_close = situation.job.can_close(situation.now)

  <dl class="account">
    <div class="is-done">
      <dt>"Restarted once"</dt><dd>{servers.count(it => it.is_restarted())}</dd>
    </div>
    <div class="is-exception">
      <dt>"Exceptions"</dt><dd>{servers.count(it => it.is_exception())}</dd>
    </div>
  </dl>
  <div class="row">
    <button
      class.primary={situation.phase() is :finished}
      on.click={download_report(situation.job)}
    >
      <Icon name={icons.download}/>"Download the report"
    </button>
    <button class="ghost" disabled={not can_close} on.click={close_run(situation.job)}>
      "Close this run"
    </button>
  </div>
  if not can_close {
    <small class="muted">
      "It can be closed once they're warm, since a new run would count them in full."
    </small>
  }
}
