// What a closed run leaves for the next one.
import json { Json }
import ../input/fleet { host_of }
import ../rules/server { Server }

// `revision` is the shelf's as the run was closed, which tells one closing from another.
pub data Closing { revision: Int = 0, given_up: List<Text> = [] }
pub Closing is Json

// Those that were given up on, but that a run of `servers` would count all the same.
pub fn Closing.counted_in(self, servers: [Server]) -> List<Text> {
  claim every lost: Text {
    result.has(lost)
      == (@given_up.has(lost) and any server in servers {
        host_of(server.machine.name) == host_of(lost) and not server.is_troubled()
      })
  }

  var hosts = Set<Text>()
  for at, server in servers {
    invariant every host: Text {
      hosts.has(host) == any listed in servers[..at] {
        host_of(listed.machine.name) == host and not listed.is_troubled()
      }
    }

    if not server.is_troubled() { hosts.add(host_of(server.machine.name)) }
  }

  @given_up.filter(lost => hosts.has(host_of(lost)))
}

pub fn warning_of(counted: [Text]) -> Text {
  them = if counted.size == 1 { "it" } else { "them" }
  "The last live run gave up on {counted.join(", ")}, but your list would count {them} as serving."
}
