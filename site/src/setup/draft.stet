// What's entered before a run. It's saved as it's typed, and is there again for the next run.
import json { Json }
import ../input/example
import ../rules/policy { Policy }
import ../session/commands { Commands }

pub data Draft {
  fleet: Text = example.fleet_text,
  traffic: Text = example.traffic_text,
  policy: Policy = Policy {},
  commands: Commands = Commands {},
}

pub Draft is Json
