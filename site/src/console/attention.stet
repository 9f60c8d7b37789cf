// Lists the servers that are stuck or unknown, and those that have become exceptions.
import ../parts/figures { rate_text }
import ../rules/server { Server }
import ./situation { Situation }
import ./status { describe }

pub view Attention(situation: Situation, on.pick: Size) {
  servers = situation.run().servers
  troubled = positions_where(servers, it => it.is_troubled())
  exceptions = positions_where(servers, it => it.is_exception())

  if not troubled.is_empty() {
    <section class="panel troubled">
      <header class="row">
        <h2>"Needs attention"</h2>
        <span class="badge danger end">
          "{rate_text(troubled.sum(it => servers[it].machine.capacity))} not counted"
        </span>
      </header>
      <Listing situation={situation} positions={troubled} verb="Resolve" on.pick={on.pick(value)}/>
    </section>
  }
  if not exceptions.is_empty() {
    <section class="panel exceptions">
      <h2>"Exceptions"</h2>
      <Listing situation={situation} positions={exceptions} verb="Open" on.pick={on.pick(value)}/>
    </section>
  }
}

view Listing(situation: Situation, positions: [Size], verb: Str, on.pick: Size) {
  <ul class="list" tabindex="-1">
    for position in positions {
      server = situation.run().servers[position]
      name = server.machine.name
      note = situation.job.note(name)
      <li>
        <div>
          <b class="name">{name}</b>
          <small>{describe(server, situation.now)}</small>
          if not note.is_blank() { <small class="note">{note}</small> }
        </div>
        <button class="small" aria-label="{verb} {name}" on.click={on.pick(position)}>
          {verb}
        </button>
      </li>
    }
  </ul>
}

fn positions_where(servers: [Server], is_wanted: fn(Server) -> Bool) -> List<Size> {
  var positions = List<Size>()
  for position, server in servers {
    if is_wanted(server) { positions.push(position) }
  }

  positions
}
