// What's entered before a run. It's saved as it's typed, and is there again for the next run.
import json { Json }
import ../input/example
import ../input/fleet
import ../input/policy_numbers { PolicyNumbers, has_numbers }
import ../input/slow_racks { has_named_racks, names_only_racks }
import ../input/traffic
import ../rules/forecast { joins }
import ../rules/round { Safeguards }
import ../rules/run { Run }
import ../session/closing { Closing }
import ../session/commands { Commands }

pub data Draft {
  fleet: Text = example.fleet_text,
  traffic: Text = example.traffic_text,
  numbers: PolicyNumbers = PolicyNumbers {},
  slow_racks: Text = "",
  safeguards: Safeguards = Safeguards {},
  commands: Commands = Commands {},
  try_from: Text = "09:00",
  marked_for: Int = 0,  // The revision of the last closing that `fleet` was marked for.
}

pub Draft is Json { numbers as "policy" }

// Takes only the parts that were edited, since another tab may have saved the others meanwhile.
pub fn Draft.apply_edits(edit self, before: Draft, edited: Draft) {
  if edited.fleet != before.fleet {
    @fleet = edited.fleet
    @marked_for = edited.marked_for
  }

  if edited.traffic != before.traffic { @traffic = edited.traffic }
  if edited.numbers != before.numbers { @numbers = edited.numbers }
  if edited.slow_racks != before.slow_racks { @slow_racks = edited.slow_racks }
  if edited.safeguards != before.safeguards { @safeguards = edited.safeguards }
  if edited.commands != before.commands { @commands = edited.commands }
  if edited.try_from != before.try_from { @try_from = edited.try_from }
}

// Marks the servers that the last run gave up on. It does so once, so that the operator can undo
// it.
pub fn Draft.mark_given_up(edit self, closing: Closing) {
  claim identical(self, Draft { ..old self, fleet: @fleet, marked_for: closing.revision })
  claim if old @marked_for == closing.revision { @fleet == old @fleet }

  if @marked_for == closing.revision { return }
  @fleet = fleet.mark_unknown(@fleet, closing.given_up)
  @marked_for = closing.revision
}

// The servers that the last run gave up on, and that a run from this draft would count. A run
// starts from the marked list, so that's the one to judge, even if the marks haven't reached the
// form yet.
pub fn Draft.given_up_but_counted(self, closing: Closing) -> List<Text> {
  if closing.given_up.is_empty() { return [] }
  var marked = copy self
  marked.mark_given_up(closing)
  closing.given_up_but_counted(fleet.read(marked.fleet).servers)
}

pub fn Draft.has_example(self) -> Bool {
  @fleet == example.fleet_text or @traffic == example.traffic_text
}

// There's no run while any line is wrong, since that line's server would be forgotten.
pub fn Draft.run(self) -> Run? {
  claim if result is some(run) {
    fleet.has_every_row(@fleet, run.servers)
      and fleet.has_no_host_twice(run.servers)
      and fleet.has_one_spelling_per_rack(run.servers)
      and traffic.has_every_row(@traffic, traffic.read(@traffic).points)
      and joins(run.forecast, traffic.read(@traffic).points)
      and has_numbers(run.policy, @numbers)
      and has_named_racks(@slow_racks, run.servers, run.policy.slow_racks)
      and names_only_racks(@slow_racks, run.servers)
      and run.safeguards == @safeguards
  }

  parsed = fleet.read(@fleet)
  if parsed.servers.is_empty() or not parsed.problems.is_empty() { return none }
  policy = try slow_racks.read(@slow_racks, parsed.servers).policy_with(@numbers)
  Run(parsed.servers, try traffic.read(@traffic).forecast(), policy, safeguards: @safeguards)
}
