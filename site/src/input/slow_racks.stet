// Reads the names of the racks that warm more slowly.
import unicode
import ../rules/server { Server }

// `racks` are spelled as the fleet spells them, and `unknown` as they were typed.
pub data SlowRacks { racks: List<Text>, unknown: List<Text> }

fn names_in(text: Str) -> List<Text> {
  text.split(',').list().map(name => copy unicode.trim(name)).filter(name => not name.is_empty())
}

spec fn is_in(name: Str, server: Server) -> Bool {
  unicode.name_key(name) == unicode.name_key(server.machine.rack)
}

// A server's rack is among `racks` just when the text names it.
pub spec fn has_named_racks(text: Str, servers: [Server], racks: [Text]) -> Bool {
  every server in servers {
    racks.has(server.machine.rack) == any name in names_in(text) { is_in(name, server) }
  }
}

// A name that was passed over would leave the rack that was meant to be credited too soon.
pub spec fn names_only_racks(text: Str, servers: [Server]) -> Bool {
  every name in names_in(text) {
    any server in servers { is_in(name, server) }
  }
}

pub fn read(text: Str, servers: [Server]) -> SlowRacks {
  claim has_named_racks(text, servers, result.racks)
  claim result.unknown.is_empty() == names_only_racks(text, servers)

  names = names_in(text)
  named = Set.of(names.map(name => unicode.name_key(name)))
  var slow = SlowRacks { racks: [], unknown: [] }, seen = Set<Text>()
  for server in servers {
    rack = server.machine.rack
    key = unicode.name_key(rack)
    seen.add(key)
    if named.has(key) and not slow.racks.has(rack) { slow.racks.push(rack) }
  }

  for name in names {
    if seen.add(unicode.name_key(name)) { slow.unknown.push(name) }
  }

  slow
}

pub fn SlowRacks.problem(self) -> Text? {
  quoted = @unknown.map(name => "“{name}”").join(", ")
  match @unknown.size {
    0 => none
    1 => "{quoted} isn't one of the fleet's racks."
    else => "{quoted} aren't among the fleet's racks."
  }
}
