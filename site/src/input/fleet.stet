// Reads the pasted list of servers, and marks states in it.
import unicode
import ../rules/server { Machine, Server, Stage }
import ./rows { Problem, Row }

const headings: List<Text> = ["name", "server", "server name", "host", "hostname", "host name"]
const serving_states: List<Text> = ["up", "ok", "serving", "healthy", "active"]

// Names go into commands that will be pasted into a shell, so they can't hold its syntax.
const name_bytes =
  ascii_set_where(c => c is 'a'..='z' | 'A'..='Z' | '0'..='9' | '.' | '-' | '_' | ':')

// `unreported` is how many of the servers are unknown because their rows have no state.
pub data Fleet { servers: List<Server> = [], problems: List<Problem> = [], unreported: Int = 0 }

// A server that was listed twice would be counted twice, and restarted twice.
pub spec fn has_no_host_twice(servers: [Server]) -> Bool {
  every later in 0..servers.size {
    every earlier in 0..later {
      host_key(servers[earlier].machine.name) != host_key(servers[later].machine.name)
    }
  }
}

// The planner tells racks apart by their spelling, so a second one would double a rack's limit.
pub spec fn has_one_spelling_per_rack(servers: [Server]) -> Bool {
  every one in servers {
    every other in servers {
      one.machine.rack == other.machine.rack
        or rack_key(one.machine.rack) != rack_key(other.machine.rack)
    }
  }
}

spec fn is_read_from(row: Row, server: Server, is_blank_unknown: Bool) -> Bool {
  3 <= row.cells.size <= 4
    and server.machine.name == row.cells[0]
    and server.machine.rack == row.cells[1]
    and rows.read_rate(row.cells[2]) == server.machine.capacity
    and server.restarts == 0
    and server.stage
      == if row.cells.size == 4 {
        stage_named(row.cells[3].lower_ascii())
      } else if is_blank_unknown {
        :troubled(:unknown)
      } else {
        :waiting
      }
}

spec fn stage_named(state: Str) -> Stage {
  match state {
    "up" | "ok" | "serving" | "healthy" | "active" => :waiting
    "skip" => :skipped
    else => :troubled(:unknown)
  }
}

spec fn has_one_up(pasted: [Row]) -> Bool {
  any row in pasted {
    row.cells.size > 3 and stage_named(row.cells[3].lower_ascii()) == :waiting
  }
}

pub spec fn has_every_row(text: Str, servers: [Server]) -> Bool {
  pasted = rows.split(text, headings)
  servers.size == pasted.size
    and every i in 0..pasted.size { is_read_from(pasted[i], servers[i], has_one_up(pasted)) }
}

pub fn read(text: Str) -> Fleet {
  claim has_no_host_twice(result.servers)
  claim has_one_spelling_per_rack(result.servers)
  claim if result.problems.is_empty() { has_every_row(text, result.servers) }

  pasted = rows.split(text, headings)
  is_blank_unknown = reports_states(pasted)
  var servers = List<Server>(), unreported = 0
  var first_lines = Map<Text, Size>(), spellings = Map<Text, Text>()
  problems = rows.read_each(pasted, row => {
    invariant every listed in servers { first_lines.has(host_key(listed.machine.name)) }
    invariant every listed in servers {
      spellings.get(rack_key(listed.machine.rack)) == listed.machine.rack
    }

    server = read_server(row, is_blank_unknown)
    (line, name, rack) = (row.line, server.machine.name, server.machine.rack)
    if first_lines.get(host_key(name)) is some(first_line) {
      fail Problem { line, message: "{name} is already on line {first_line}." }
    }

    key = rack_key(rack)
    if spellings.get(key) is some(spelling) and spelling != rack {
      fail Problem { line, message: respelling_text(rack, spelling) }
    }

    spellings[key] = rack
    first_lines[host_key(name)] = line
    servers.push(server)
    if is_blank_unknown and row.cells.size == 3 { unreported += 1 }
  })

  Fleet { servers, problems, unreported }
}

// A monitor that says which servers are up leaves a blank for one that didn't answer.
fn reports_states(pasted: [Row]) -> Bool {
  claim result == has_one_up(pasted)

  pasted.any(row => row.cells.get(3) is some(state) and serving_states.has(state.lower_ascii()))
}

// Sets these hosts' state to unknown, and leaves the rest of the text as it was. A row that can't
// be read is left too, since its state can't be told from its capacity, and no run starts until
// it's mended.
pub fn mark_unknown(text: Str, names: [Text]) -> Text {
  hosts = Set.of(names.map(host_key))
  rows.map_lines(text, line => {
    is_named = read(line).servers.any(server => hosts.has(host_key(server.machine.name)))
    if is_named { rows.with_last_cell(line, 3, "unknown") } else { line }
  })
}

// A host is the same in any case, and with or without the final dot that DNS writes.
pub fn host_key(name: Str) -> Text { (name.strip_suffix(".") else name).lower_ascii() }

// A rack is the same in any case, and whatever spaces are in a gap. One of no width isn't a gap.
pub fn rack_key(rack: Str) -> Text {
  unicode.name_key(unicode.words(rack.replace("\u{200b}", "")).join(" "))
}

// Two that differ in their spaces look alike on the page, so that has to be said.
fn respelling_text(rack: Str, earlier: Str) -> Text {
  has_same_spaces = unicode.name_key(rack) == unicode.name_key(earlier)
  how = if has_same_spaces { "" } else { ", with a different kind or number of spaces" }
  "Rack “{rack}” is written “{earlier}” above{how}."
}

fn read_server(row: Row, is_blank_unknown: Bool) -> Server {
  claim if succeeds { is_read_from(row, result, is_blank_unknown) }

  line = row.line
  if not 3 <= row.cells.size <= 4 {
    fail Problem { line, message: "Give a name, a rack and a capacity." }
  }

  (name, rack, amount) = (row.cells[0], row.cells[1], row.cells[2])
  if name.is_empty() or name.starts_with("-") or not name.bytes.all(byte => name_bytes.has(byte)) {
    fail Problem { line, message: "“{name}” isn't a host name." }
  }

  if rack.is_empty() { fail Problem { line, message: "{name} has no rack." } }
  capacity = rows.read_rate(amount) else 0
  if capacity == 0 {
    fail Problem { line, message: "“{amount}” isn't a capacity, such as 12000 or 12k." }
  }

  if row.cells.get(3) is some(cell) and spilled_figure_text(cell) is some(message) {
    fail Problem { line, message }
  }

  state = (row.cells.get(3) else if is_blank_unknown { "unknown" } else { "up" }).lower_ascii()
  var server = Server(Machine { name, rack, capacity })
  if not serving_states.has(state) {
    server.hear(if state == "skip" { :skip } else { :unknown }, 0)
  }

  server
}

// A figure in the fourth cell has spilled from the third, so the capacity was misread too. A whole
// number, even with a sign, is likely the end of 12,000. Anything else that begins with a digit is
// likely from 12,5k, or from a rack with a space. What's neither, such as -5k, passes as a state.
fn spilled_figure_text(cell: Str) -> Text? {
  if cell.to_int() is not none {
    return "There's a number too many. Write 12000, and not 12,000."
  }

  if not unicode.is_digit(try cell.char_list().first()) { return none }
  "“{cell}” isn't a state, since it begins with a digit. Write 12.5k, and not 12,5k. If a rack's name has a space, put commas between the cells."
}
