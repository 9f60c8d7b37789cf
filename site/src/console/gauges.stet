// The figures along the top of the console.
import ../parts/figures { rate_text }
import ../rules/minutes { length_text, when_text }
import ./situation { Situation }
import ./status { Status, status_of }

pub view Gauges(situation: Situation) {
  live run = situation.run()
  live now = situation.now
  live spare = @run.spare_at(@now)
  live statuses = @run.servers.map(server => status_of(server, @run, @now))
  live exceptions = @run.servers.count(server => server.is_exception())

  <section class="panel" aria-label="Progress">
    <dl class="gauges">
      <div class="restarted">
        <dt>"Restarted"</dt>
        <dd>"{@run.servers.count(server => server.is_restarted())} of {@run.servers.size}"</dd>
        <dd>
          "{@statuses.count(it => it == :warming)} warming, {@exceptions.with_noun("exception", "exceptions")}"
        </dd>
      </div>
      <div class="in-service">
        <dt>"Capacity in service"</dt>
        <dd>{rate_text(@run.capacity_at(@now))}</dd>
        if @spare < 0 {
          <dd class="danger">"{rate_text(-@spare)} short"</dd>
        } else {
          <dd>"{rate_text(@spare)} to spare"</dd>
        }
      </div>
      <div class="needed-now">
        <dt>"Needed now"</dt>
        <dd>{rate_text(@run.needed_at(@now))}</dd>
        <dd>"{rate_text(@run.forecast.at(@now))} traffic + {@run.policy.reserve_percent}%"</dd>
      </div>
      <div class="failures">
        <dt>"Failures"</dt>
        <dd class.danger={not @run.round.failures.is_empty()}>{@run.round.failures.size}</dd>
        if @run.safeguards.failure_limit > 0 {
          <dd>"halts at {@run.safeguards.failure_limit}"</dd>
        } else {
          <dd>"no limit"</dd>
        }
      </div>
      <div class="finish"><Finish situation={situation}/></div>
    </dl>
    <div class="progress" aria-hidden="true">
      for status in Status.all {
        <div class="is-{status.name}" style.flex-grow="{@statuses.count(it => it == status)}"></div>
      }
    </div>
  </section>
}

view Finish(situation: Situation) {
  live plan = situation.plan

  <dt>
    if situation.phase() is :finished { "Finished" } else { "Projected finish" }
  </dt>
  match @plan.ending {
    :finishes(_) if situation.phase() is :finished => {
      session = situation.job.session
      <dd>{when_text(session.ended(), situation.now)}</dd>
      <dd>"after {length_text(session.ended() - session.started)}"</dd>
    }
    :finishes(finish) if finish <= situation.now => {
      <dd>"Up to you"</dd>
      <dd>"only loose ends are left"</dd>
    }
    :finishes(finish) => {
      <dd>{when_text(finish, situation.now)}</dd>
      <dd>
        "in {length_text(finish - situation.now)}"
        if not @plan.batches.is_empty() {
          ", {@plan.batches.size.with_noun("more batch", "more batches")}"
        }
      </dd>
    }
    :strands(count) => {
      <dd class="danger">"Not in sight"</dd>
      <dd>"no room for {count.with_noun("server", "servers")}"</dd>
    }
    :over_a_week => {
      <dd class="danger">"Over a week"</dd>
      <dd>"there's seldom room"</dd>
    }
    :halted => {
      <dd class="danger">"Halted"</dd>
      <dd>"until you resume"</dd>
    }
  }
}
