// What earlier releases saved still opens. Each layout is written out as its release wrote it, so
// don't bring one up to date, or build it from today's types.
import json
import test_tabs { open_blank_tab, open_tab, wait }
import ./rules/policy { Policy }
import ./rules/round { Safeguards }
import ./session/closing { Closing }
import ./session/session { Entry }
import ./session/shelf { Shelf }
import ./setup/draft { Draft }
import ./steps { close_run, go_on, list_rest_as_exceptions, six_servers, text }

fn server_json(name: Str, rack: Str, state: Str) -> Text {
  `{"machine":` + json.fill(`{"name":?,"rack":?,"capacity":100}`, name, rack) + ",{state}}"
}

fn steady_forecast_json(rate: Int) -> Text {
  `{"by_minute":[` + "{rate},".repeat(1439) + "{rate}]}"
}

const stuck_draining = `"stage":{"troubled":{"stuck":"drain"}},"restarts":0`
const stuck_restarting = `"stage":{"troubled":{"stuck":"restart"}},"restarts":1`
const restarting = `"stage":{"in_batch":"restart"},"restarts":1`

// The servers are s0, s1 and s2, in these states.
fn first_release_run(states: [Text]) -> Text {
  servers = List.filled_by(states.size, i => server_json("s{i}", "A", states[i]))
  `{"job":{"session":{"run":{"servers":[`
    + servers.join(",")
    + `],"forecast":`
    + steady_forecast_json(40)
    + `,"policy":{"reserve_percent":25,"batch_limit":12,"rack_limit":3,"drain_minutes":3,`
    + `"restart_minutes":5,"check_minutes":2,"warm_minutes":20},"step_began":7},"started":7,`
    + `"trail":{"samples":[],"until":7},`
    + `"batches":[{"start":7,"positions":[0,1,2],"step_minutes":[0]}],`
    + `"log":[{"minute":7,"text":"Batch 1 was drained."}]},"timekeeping":{"real":0},`
    + `"traffic_text":"0:00 40","commands":{"drain":"","restart":"","check":""},"notes":{}}}`
}

test "a run that the first release saved can be carried on" {
  var shelf = json.decode<Shelf>(first_release_run([stuck_draining, stuck_restarting, restarting]))
  expect shelf.make(:finish_step(1, :restart), shelf.revision, 12)
  expect shelf.make(:report(0, :requeue), shelf.revision, 12)
    and not shelf.make(:report(1, :requeue), shelf.revision, 12)
}

test "an earlier release's exception, left serving after a hung restart, can't be queued again" {
  left_serving = `"stage":"skipped","restarts":1`
  var shelf = json.decode<Shelf>(first_release_run([left_serving, restarting, restarting]))
  expect not shelf.make(:report(0, :requeue), shelf.revision, 12)
    and shelf.make(:report(0, :unknown), shelf.revision, 12)
}

test "a server that was given up on is read and saved under its first name" {
  given_up = `"stage":{"written_off":"unknown"},"restarts":0`
  shelf = json.decode<Shelf>(first_release_run([given_up, restarting, restarting]))
  expect shelf.job?.session.run.given_up() == ["s0"] and json.encode(shelf).contains(given_up)
}

test "an entry that changed no server is read and saved under its first name" {
  saved = `{"minute":7,"text":"The run was halted by hand.","is_adjustment":true}`
  entry = json.decode<Entry>(saved)
  expect entry.changed_no_server and json.encode(entry) == saved
}

test "a saved run that has lost a restart, or has a batch at two steps, isn't read" {
  damaged = each(
    stuck_restarting.replace("1", "0"),
    restarting.replace("1", "0"),
    restarting.replace(`"restart"`, `"check"`),
  )
  expect json.try_decode<Shelf>(first_release_run([stuck_draining, damaged, restarting])) is none
}

// a1, b1 and c1 are draining.
fn run_before_safeguards(now: Int) -> Text {
  servers = ["a1", "a2", "b1", "b2", "c1", "c2"].map(name => {
    stage = if name.ends_with("1") { `{"in_batch":"drain"}` } else { `"waiting"` }
    server_json(name, name.first_bytes(1), `"stage":` + stage + `,"restarts":0`)
  })

  saved = `{"job":{"session":{"run":{"servers":[`
    + servers.join(",")
    + `],"forecast":`
    + steady_forecast_json(240)
    + `,"policy":{"reserve_percent":25,"batch_limit":12,"rack_limit":2,"drain_minutes":3,`
    + `"restart_minutes":5,"check_minutes":2,"warm_minutes":20},"step_began":NOW},"started":NOW,`
    + `"trail":{"samples":[],"until":NOW},`
    + `"batches":[{"start":NOW,"positions":[0,2,4],"step_minutes":[]}],"log":[]},`
    + `"timekeeping":{"real":0},"traffic_text":"0:00 240",`
    + `"commands":{"drain":"","restart":"","check":""},"notes":{}},"revision":2}`
  saved.replace("NOW", "{now}")
}

test "a run that was saved before the safeguards goes on without them, and the setup has them"
    with test_tabs {
  set_time_limit(2m)
  tab = open_tab("/")
  tab.store(:local, "draft", json.fill(`{"fleet":?,"policy":{"reserve_percent":25}}`, six_servers))
  tab.store(:unsent, "job", run_before_safeguards(Clock.now().ms() / 60_000))
  tab.reload()
  go_on(tab, "They're drained")
  expect text(tab, ".headline, .members .name") == "Restart 3 servers | a1 | b1 | c1"
  for name in ["a1", "b1", "c1"] { go_on(tab, "{name} is stuck") }

  expect text(tab, ".headline, .failures dd") == "No server can be spared | 3 | no limit"
  list_rest_as_exceptions(tab)
  close_run(tab)
  labels = ["Reserve", "Trial size", "Watch for", "Halt after"]
  expect labels.map(label => tab.value(label)) == ["25", "2", "10", "5"]
}

// a1, b1 and c1 have just come back.
fn run_before_slow_racks(now: Int) -> Text {
  servers = ["a1", "a2", "b1", "b2", "c1", "c2"].map(name => {
    state = if name.ends_with("1") {
      `"stage":{"returned":NOW},"restarts":1`
    } else {
      `"stage":"waiting","restarts":0`
    }

    server_json(name, name.first_bytes(1).upper_ascii(), state)
  })

  saved = `{"job":{"session":{"run":{"servers":[`
    + servers.join(",")
    + `],"forecast":`
    + steady_forecast_json(240)
    + `,"policy":{"reserve_percent":25,"batch_limit":12,"rack_limit":2,"drain_minutes":3,`
    + `"restart_minutes":5,"check_minutes":2,"warm_minutes":20},"step_began":NOW,`
    + `"safeguards":{"trial_size":0,"watch_minutes":10,"failure_limit":5},`
    + `"round":{"servers":[0,2,4],"failures":[],"is_approved":false}},"started":BEGAN,`
    + `"trail":{"samples":[{"minute":BEGAN,"capacity":300}],"until":NOW},`
    + `"batches":[{"start":BEGAN,"end":NOW,"positions":[0,2,4],"step_minutes":[3,5,2]}],"log":[]},`
    + `"timekeeping":{"real":0},"traffic_text":"0:00 240",`
    + `"commands":{"drain":"","restart":"","check":""},"notes":{}},"revision":5}`
  saved.replace("NOW", "{now}").replace("BEGAN", "{now - 10}")
}

test "a run that was saved before there were slow racks has none" with test_tabs {
  set_time_limit(2m)
  tab = open_tab("/")
  wait(10m)
  tab.store(:unsent, "job", run_before_slow_racks(Clock.now().ms() / 60_000))
  tab.reload()
  wait(11m)
  expect text(tab, ".clock, .in-service dt + dd, .rack .slow") == "09:21 | 450"
  tab.click("Adjust")
  expect tab.value("Slow racks") == "" and tab.value("They warm in") == "40"
}

test "a setup that an earlier release saved is marked once for each closing" {
  var draft = json.decode<Draft>(`{"fleet":"a,A,1\nb,A,1","traffic":"0:00 1"}`)
  draft.mark_given_up(Closing {})
  draft.mark_given_up(Closing { revision: 9, given_up: ["a"] })
  expect draft.fleet == "a,A,1,unknown\nb,A,1"
  draft.fleet = "a,A,1\nb,A,1"
  draft.mark_given_up(Closing { revision: 9, given_up: ["a"] })
  draft.mark_given_up(Closing { revision: 20, given_up: ["b"] })
  expect draft.fleet == "a,A,1\nb,A,1,unknown"
}

test "a setup that an earlier release saved gets the default safeguards" {
  draft = json.decode<Draft>(`{"fleet":"a,A,1","traffic":"0:00 1","policy":{"reserve_percent":25}}`)
  expect draft.run()?.safeguards
    == Safeguards { trial_size: 2, watch_minutes: 10, failure_limit: 5 }
}

test "a setup that an earlier release saved has no slow racks" {
  draft = json.decode<Draft>(`{"fleet":"a,A,1","traffic":"0:00 1","policy":{"warm_minutes":25}}`)
  expect draft.slow_racks == "" and draft.run()?.policy == Policy { warm_minutes: 25 }
}

test "a setup that was saved with a whole policy keeps each figure, and saves them as it did" {
  numbers = `"policy":{"reserve_percent":1,"batch_limit":2,"rack_limit":3,"drain_minutes":4,`
    + `"restart_minutes":5,"check_minutes":6,"warm_minutes":7,`
  draft = json.decode<Draft>(
    `{"fleet":"a,A,1",` + numbers + `"slow_racks":[],"slow_minutes":8},"slow_racks":"a"}`
  )
  expect draft.run()?.policy == Policy {
    reserve_percent: 1,
    batch_limit: 2,
    rack_limit: 3,
    drain_minutes: 4,
    restart_minutes: 5,
    check_minutes: 6,
    warm_minutes: 7,
    slow_racks: ["A"],
    slow_minutes: 8,
  }

  expect json.encode(draft).contains(numbers + `"slow_minutes":8},"slow_racks":"a"`)
}

test "a setup that an earlier release saved opens as it was left, and goes on from there"
    with test_tabs {
  set_time_limit(2m)
  tab = open_blank_tab()
  tab.store(
    :local,
    "draft",
    `{"fleet":"a,A,5,skip","traffic":"0:00 1","policy":{"reserve_percent":30},"slow_racks":"a",`
      + `"safeguards":{"trial_size":1},"commands":{"drain":"off"},"marked_for":0}`,
  )
  tab.visit("/")
  expect tab.stored(:unsent, "draft") is none
  for checking in ["2", "9"] {
    tab.click("Your commands (optional)")
    labels = ["Servers", "Expected traffic", "Reserve", "Slow racks", "Trial size", "Drain command"]
    expect labels.map(label => tab.value(label)) == ["a,A,5,skip", "0:00 1", "30", "a", "1", "off"]
    expect tab.value("Checking") == checking
    tab.type("Checking", "9")
    tab.reload()
  }
}
