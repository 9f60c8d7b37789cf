// Every server in its rack. A warming server's tile fills as its capacity is credited.
import ../parts/figures { rate_text }
import ../rules/server { Server }
import ./situation { Situation }
import ./status { Status, percent_credited, status_of }

pub view Racks(situation: Situation, on.pick: Size) {
  live run = situation.run()
  live statuses = @run.servers.map(server => status_of(server, @run, situation.now))

  <div class="racks">
    for rack, positions in by_rack(@run.servers) {
      <div class="rack" role="group" aria-label="Rack {rack}">
        <div class="heading">
          <span class="name">{rack}</span>
          if @run.policy.is_slow(rack) {
            minutes = @run.policy.warm_up(:slow)
            <span
              class="badge warning slow"
              data-tip="This rack warms in {minutes.with_noun("minute", "minutes")}"
            >
              "{minutes} min"
            </span>
          }
        </div>
        <div class="tiles">
          for position in positions {
            server = @run.servers[position]
            <Tile
              server={server}
              status={@statuses[position]}
              percent={percent_credited(server, @run, situation.now)}
              is_offered={situation.offered.has(position)}
              on.click={on.pick(position)}
            />
          }
        </div>
        <small class="muted">
          "{positions.count(it => @run.servers[it].is_restarted())}/{positions.size}"
        </small>
      </div>
    }
  </div>
  <ul class="legend">
    for status in Status.all {
      <li>
        <span class="tile is-{status.name}" aria-hidden="true">{mark(status)}</span>
        <span class="tally">"{status.label} " <b>{@statuses.count(it => it == status)}</b></span>
      </li>
    }
    <li><span class="tile is-waiting offered" aria-hidden="true"></span>"On offer"</li>
  </ul>
}

view Tile(server: Server, status: Status, percent: Int, is_offered: Bool, on.click) {
  live label = "{server.machine.name}: {status.label.lower_ascii()}, {percent}% of {rate_text(server.machine.capacity)}"

  <button
    class="plain tile is-{status.name}"
    class.offered={is_offered}
    style.--credit="{percent}%"
    aria-label={@label}
    data-tip={@label}
    on.click={on.click()}
  >
    {mark(status)}
  </button>
}

// These states are told apart by more than their color.
table mark(status: Status) -> Str {
  :done      => "✓"
  :stuck     => "!"
  :unknown   => "?"
  :exception => "×"
  else       => ""
}

fn by_rack(servers: [Server]) -> Map<Text, List<Size>> {
  var racks = Map<Text, List<Size>>()
  for position, server in servers { racks.get_or_insert(server.machine.rack, []).push(position) }

  racks
}
