// Ending a run, and handing over its record.
import browser
import icons { Icon }
import widgets/dialog
import ../desk
import ../session/job { Job }
import ./report
import ./situation { Situation }

pub action wind_up(job: Job) {
  skip if running

  left = job.session.run.servers.count(server => server.is_waiting() or server.is_troubled())
  title = "List {left.with_noun("server as an exception", "servers as exceptions")}?"
  detail = "Those that are waiting stay in service, unrestarted. Those that are stuck or unknown are given up on."
  if await dialog.confirm(title, detail: detail, accept: "End the run") { desk.make(:wind_up) }
}

action close_run(is_warming: Bool) {
  skip if running

  var detail = "Its record will be erased from this browser, so download the report first."
  if is_warming {
    detail += " Some servers are still warming, and a new run would count them in full."
  }

  if await dialog.confirm(
    "Close this run?",
    detail: detail,
    accept: "Close it",
    is_destructive: true,
  ) {
    desk.close()
  }
}

pub fn download_report(job: Job) {
  Files.download(File([report.servers_csv(job)], "restart-report.csv"))
}

pub fn download_log(job: Job) {
  Files.download(File([report.log_text(job)], "restart-log.txt"))
}

pub view Handover(situation: Situation) {
  servers = situation.run().servers

  <dl class="account">
    <div class="is-done">
      <dt>"Restarted once"</dt><dd>{servers.count(it => it.is_restarted())}</dd>
    </div>
    <div class="is-exception">
      <dt>"Exceptions"</dt><dd>{servers.count(it => it.is_exception())}</dd>
    </div>
  </dl>
  <div class="row">
    <button
      class.primary={situation.phase() is :finished}
      on.click={download_report(situation.job)}
    >
      <Icon name={icons.download}/>"Download the report"
    </button>
    <button class="ghost" on.click={close_run(is_warming: situation.phase() is :warming(_))}>
      "Close this run"
    </button>
  </div>
}
