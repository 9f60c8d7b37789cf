// The operator's own commands for each step. The page only writes them out for her to copy.
import json { Json }
import ../rules/policy { Step }

pub data Commands { drain: Text = "", restart: Text = "", check: Text = "" }
pub Commands is Json

// A command with {name} is repeated for each server, and one with {names} takes them all at once.
// With no command, it's just the names.
pub fn Commands.script(self, step: Step, names: [Text]) -> Text {
  template = match step {
    :drain => @drain
    :restart => @restart
    :check => @check
  }

  if template.is_blank() { return names.join(" ") }
  command = template.trim().replace(`{names}`, names.join(" "))
  if not command.contains(`{name}`) { return command }
  names.map(name => command.replace(`{name}`, name)).join("\n")
}

test "each step has its own script" {
  commands = Commands { drain: `lb drain {names}`, restart: `ssh {name} reboot` }
  expect Step.all.map(step => commands.script(step, ["a", "b"]))
    == ["lb drain a b", "ssh a reboot\nssh b reboot", "a b"]
}
