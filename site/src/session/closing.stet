// What a closed live run leaves for the next one, which is the servers that it gave up on.
//
// `Shelf.close` records them here, and `Draft.mark_given_up` marks them unknown in the setup's
// list. The operator may undo a mark, or paste a list without it. The setup then warns her, and
// `Shelf.start` refuses a live run until she has agreed to count each of them.
import json { Json }
import ../input/fleet { host_key }
import ../rules/server { Server }

// `revision` is the shelf's as the run was closed, which tells one closing from another.
pub data Closing { revision: Int = 0, given_up: List<Text> = [] }
pub Closing is Json

// The names of those that a run of `servers` would count as serving all the same.
pub fn Closing.given_up_but_counted(self, servers: [Server]) -> List<Text> {
  claim every name: Text {
    result.has(name)
      == (@given_up.has(name) and any server in servers {
        host_key(server.machine.name) == host_key(name) and not server.is_troubled()
      })
  }

  var hosts = Set<Text>()
  for at, server in servers {
    invariant every host: Text {
      hosts.has(host) == any listed in servers[..at] {
        host_key(listed.machine.name) == host and not listed.is_troubled()
      }
    }

    if not server.is_troubled() { hosts.add(host_key(server.machine.name)) }
  }

  @given_up.filter(name => hosts.has(host_key(name)))
}

pub fn given_up_warning(names: [Text]) -> Text {
  them = if names.size == 1 { "it" } else { "them" }
  "The last live run gave up on {names.join(", ")}, but your list would count {them} as serving."
}
