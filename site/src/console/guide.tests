import test_tabs { open_blank_tab, wait }
import ../steps {
  do_batch, fill_in_without_trial, finish_batch, go_on, noon_peak, start_live_without_trial, steady,
  text,
}

with test_tabs

test "a batch is named, and led through its steps with the operator's commands" {
  tab = fill_in_without_trial("0:00 200")
  tab.click("Your commands (optional)")
  tab.type("Restart command", `reboot {names}`)
  tab.click("Start for real")
  expect text(tab, ".headline") == "Batch 1: 3 servers"
  expect text(tab, ".members .name") == "a1 | b1 | c1"
  expect text(tab, ".reason")
    == "It takes out 300. The rest cover traffic and the reserve until 09:30, with 50 to spare at the tightest."
  go_on(tab, "Begin this batch")
  expect text(tab, ".headline, .due") == "Drain 3 servers | Due at 09:03"
  tab.click("b1 is stuck")
  go_on(tab, "They're drained")
  expect tab.is_visible("reboot a1 c1")
  wait(7m)
  expect text(tab, ".headline, .due") == "Restart 2 servers | 2 min over"
}

test "the next batch waits for warming, and is smaller for a stuck server" {
  tab = start_live_without_trial(steady)
  go_on(tab, "Begin this batch")
  tab.click("a1 is stuck")
  finish_batch(tab)
  expect text(tab, ".headline, .countdown > *")
    == "Let them warm up | 11 min | until the next batch, at 09:11"
  expect tab.title().starts_with("Paused until 09:11")
  wait(11m)
  expect tab.title().starts_with("A batch is ready")
  expect text(tab, ".headline") == "Batch 2: 1 server"
  wait(15m)
  expect text(tab, ".headline") == "Batch 2: 2 servers"
}

test "an offer that's left too long is withdrawn as the peak nears" {
  tab = start_live_without_trial(noon_peak)
  wait(90m + 5s)
  expect text(tab, ".clock, .headline") == "10:30 | Batch 1: 3 servers"
  wait(1m)
  expect text(tab, ".headline, .countdown > *")
    == "Pause for the traffic peak | 1 h 30 min | until the next batch, at 12:01"

  // The line climbs by a third of a request a minute, and is rounded up, so it tops out at 11:58.
  expect text(tab, ".reason").starts_with("The forecast is 460 at 11:58, which needs 575 ")
}

test "a double click or a held key confirms only one step" {
  tab = start_live_without_trial(steady)
  tab.double_click("Begin this batch")
  expect text(tab, ".headline") == "Drain 3 servers"
  wait(1s)
  tab.focus("They're drained")
  tab.key_down("enter")
  wait(1s)
  tab.key_repeat("enter")
  tab.key_up("enter")
  expect text(tab, ".headline") == "Restart 3 servers"
  tab.double_click("They've restarted")
  expect text(tab, ".headline") == "Check 3 servers"
}

test "a run is complete once its last batch is warm" {
  tab = start_live_without_trial("0:00 0")
  do_batch(tab)
  wait(20m)
  expect text(tab, ".headline") == "The last servers are warming"
  wait(1m)
  expect text(tab, ".headline") == "The run is complete"
}

test "the forecast is read on the operator's own clock" {
  tab = fill_in_without_trial(noon_peak, zone: "Europe/Athens")
  tab.click("Start for real")
  expect text(tab, ".clock, .headline") == "11:00 | Pause for the traffic peak"
}

test "putting the clocks forward doesn't warm a server" {
  do_batch(start_live_without_trial(steady))
  tab = open_blank_tab()
  tab.set_time_zone("Europe/Paris")
  tab.visit("/")
  expect text(tab, ".clock, .headline, .in-service dt + dd") == "09:00 | Let them warm up | 300"
}

test "each timing and the limit for a rack reach the plan" {
  tab = fill_in_without_trial("0:00 0")
  tab.type("From one rack", "1")
  tab.type("Draining", "4")
  tab.type("Restarting", "9")
  tab.type("Checking", "1")
  tab.type("Warming up", "10")
  tab.click("Start for real")
  expect text(tab, ".members .name") == "a1 | b1 | c1"
  expect text(tab, ".reason").contains("until 09:24,")
  go_on(tab, "Begin this batch")
  expect text(tab, ".due") == "Due at 09:04"
  go_on(tab, "They're drained")
  expect text(tab, ".due") == "Due at 09:09"
  go_on(tab, "They've restarted")
  expect text(tab, ".due") == "Due at 09:01"
  go_on(tab, "They're back in service")
  wait(6m)
  expect text(tab, ".in-service dt + dd") == "450"
}

test "a later batch's list and command name none of the servers before it" {
  tab = fill_in_without_trial(steady)
  tab.click("Your commands (optional)")
  tab.type("Restart command", `reboot {names}`)
  tab.click("Start for real")
  do_batch(tab)
  wait(15m)
  go_on(tab, "Begin this batch")
  go_on(tab, "They're drained")
  expect text(tab, ".members .name") == "a2 | b2" and tab.is_visible("reboot a2 b2")
}
