// Reads the names of the racks that warm more slowly.
import unicode
import ../rules/policy { Policy }
import ../rules/server { Server }
import ./fleet { rack_key }
import ./policy_numbers { PolicyNumbers }

// `racks` are spelled as the fleet spells them, and `unknown` as they were typed.
pub data SlowRacks { racks: List<Text>, unknown: List<Text> }

fn names_in(text: Str) -> List<Text> {
  text.split(',').list().map(name => copy unicode.trim(name)).filter(name => not name.is_empty())
}

spec fn is_in(name: Str, server: Server) -> Bool { rack_key(name) == rack_key(server.machine.rack) }

// A server's rack is among `racks` just when the text names it.
pub spec fn has_named_racks(text: Str, servers: [Server], racks: [Text]) -> Bool {
  every server in servers {
    racks.has(server.machine.rack) == any name in names_in(text) { is_in(name, server) }
  }
}

// A name that was passed over would leave the rack that was meant to be credited too soon.
pub spec fn names_only_racks(text: Str, servers: [Server]) -> Bool {
  every name in names_in(text) {
    any server in servers { is_in(name, server) }
  }
}

pub fn read(text: Str, servers: [Server]) -> SlowRacks {
  claim has_named_racks(text, servers, result.racks)
  claim result.unknown.is_empty() == names_only_racks(text, servers)

  names = names_in(text)
  named = Set.of(names.map(name => rack_key(name)))
  var racks = List<Text>(), keys = Set<Text>()
  for at, server in servers {
    invariant every known in keys {
      any listed in servers[..at] { rack_key(listed.machine.rack) == known }
    }

    rack = server.machine.rack
    key = rack_key(rack)
    keys.add(key)
    if named.has(key) and not racks.has(rack) { racks.push(rack) }
  }

  unknown = names.filter(name => not keys.has(rack_key(name)))
  SlowRacks { racks, unknown: each_once(unknown) }
}

fn each_once(names: [Text]) -> List<Text> {
  claim result.is_empty() == names.is_empty()

  var once = List<Text>(), seen = Set<Text>()
  for name in names {
    if seen.add(rack_key(name)) { once.push(name) }
  }

  once
}

// There's no policy while any name isn't a rack.
pub fn SlowRacks.policy_with(self, numbers: PolicyNumbers) -> Policy? {
  if @unknown.is_empty() { numbers.with_slow_racks(@racks) } else { none }
}

pub fn SlowRacks.problem(self) -> Text? {
  quoted = @unknown.map(name => "“{name}”").join(", ")
  match @unknown.size {
    0 => none
    1 => "{quoted} isn't one of the fleet's racks."
    else => "{quoted} aren't among the fleet's racks."
  }
}
