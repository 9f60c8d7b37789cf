import ../rules/forecast { Rate }
import ../rules/minutes { MinuteOfDay }
import ../rules/policy { Policy }
import ../rules/server { Machine }

type Capacity = Rate where it > 0
type Spelling = plain | grouped | thousands | millions

table Separator | text: Str {
  comma         | ","
  tab           | "\t"
  semicolon     | "; "
  spaces        | "  "
}

fn spell(rate: Rate, spelling: Spelling, separator: Separator) -> Text {
  match spelling {
    :grouped if separator != :comma => rate.with_commas()
    :thousands => "{rate / 1000}.{(rate % 1000).zero_pad(3)}k"
    :millions => "{rate / 1_000_000}.{(rate % 1_000_000).zero_pad(6)}M"
    else => "{rate}"
  }
}

test "a run has the figures that were pasted, however they were written" (
  capacities: List<(Capacity, Spelling)>,
  rates: Map<MinuteOfDay, (Rate, Spelling)>,
  separator: Separator,
) {
  var draft = Draft { fleet: "", traffic: "" }, machines = List<Machine>()
  gap = separator.text
  for i, (capacity, spelling) in capacities {
    machines.push(Machine { name: "s{i}", rack: "{i / 3}", capacity })
    draft.fleet += "s{i}{gap}{i / 3}{gap}{spell(capacity, spelling, separator)}\n"
  }

  for minute, (rate, spelling) in rates {
    time = "{minute / 60}:{(minute % 60).zero_pad(2)}"
    draft.traffic += "{time}{gap}{spell(rate, spelling, separator)}\n"
  }

  expect (draft.run() is none) == (capacities.is_empty() or rates.is_empty())
  run = draft.run() else return
  expect run.servers.map(server => server.machine) == machines
  for minute, (rate, _) in rates { expect run.forecast.at(minute) == rate }
}

test "one wrong line holds back the whole run" {
  draft = Draft { fleet: "a,A,100", traffic: "9:00 5" }
  expect draft.run() is not none
  expect Draft { ..draft, fleet: "a,A,100\n{each("b,A", "a,B,100")}" }.run() is none
  expect Draft { ..draft, traffic: "9:00 5\nnoon 7" }.run() is none
}

test "a slow rack that has left the fleet holds back the run" {
  draft = Draft { fleet: "a,A,1\nb,B,1", traffic: "0:00 1", slow_racks: "b" }
  expect draft.run()?.policy == Policy { slow_racks: ["B"] }
  expect Draft { ..draft, fleet: "a,A,1" }.run() is none
}
