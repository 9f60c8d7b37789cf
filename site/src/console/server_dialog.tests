// These tests are about the dialog and the ways to open it, so they press each button themselves.
import test_tabs { css, wait }
import ../steps { do_batch, fill_in_without_trial, go_on, start_live_without_trial, steady, text }

with test_tabs

test "an unknown server counts for nothing until it's found" {
  tab = start_live_without_trial(steady)
  tab.click("a1: waiting, 100% of 100")
  tab.click("I don't know its state")
  expect text(tab, ".members .name, .in-service dt + dd") == "b1 | c1 | 500"
  expect text(tab, ".troubled :is(.badge, .name, small)")
    == "100 not counted | a1 | In an unknown state"
  tab.click("Resolve a1")
  tab.click("It's serving, and still needs its restart")
  expect text(tab, ".members .name, .troubled") == "a1 | b1 | c1"
}

test "a server that hung in its restart can come back, but can't be queued again" {
  tab = start_live_without_trial(steady)
  go_on(tab, "Begin this batch")
  go_on(tab, "They're drained")
  tab.click("a1 is stuck")
  tab.click("Resolve a1")
  expect text(tab, ".choice strong")
    == "It has restarted, and is back in service | It's serving, but its restart didn't take | Give up on it"
  tab.click("It has restarted, and is back in service")
  wait(3m)
  tab.click("a1: warming, 10% of 100")
  expect text(tab, ".standing")
    == "Restarted, and back since 09:00. It's in rack A, and counts for 10 of its 100."
}

test "an exception is listed with its note" {
  tab = start_live_without_trial(steady)
  tab.click("c2: waiting, 100% of 100")
  tab.type("Note for the report", "Runs the canary")
  tab.click("It's serving, and I'll leave it unrestarted")
  tab.reload()
  expect text(tab, ".exceptions :is(.name, small)")
    == "c2 | Left serving, not restarted | Runs the canary"
}

test "each report is about the server that was picked" {
  tab = fill_in_without_trial("0:00 0")
  tab.type("Servers", "a1,A,100\nb1,B,200\nc1,C,400")
  tab.click("Start for real")
  do_batch(tab)
  wait(21m)
  tab.click("c1: done, 100% of 400")
  tab.click("I don't know its state")
  tab.click("b1: done, 100% of 200")
  tab.click("It's stuck or unhealthy")
  expect text(tab, ".troubled :is(.name, small), .in-service dt + dd")
    == "b1 | Unhealthy after its restart | c1 | In an unknown state | 100"
  tab.click("Resolve c1")
  expect text(tab, ".choice strong") == "It has restarted, and is back in service | Give up on it"
  tab.click("Give up on it")
  expect text(tab, ".exceptions :is(.name, small), .in-service dt + dd")
    == "c1 | In an unknown state, and given up on | 100"
  tab.click("Open c1")
  tab.click("It has restarted, and is back in service")
  wait(6m)
  expect text(tab, ".troubled .name, .exceptions, .in-service dt + dd") == "b1 | 200"
}

test "a server that's left serving after a hung restart has to warm, and is an exception" {
  tab = start_live_without_trial(steady)
  go_on(tab, "Begin this batch")
  go_on(tab, "They're drained")
  tab.click("a1 is stuck")
  tab.click("Resolve a1")
  tab.click(css(".choice", showing: "It's serving"))
  go_on(tab, "They've restarted")
  go_on(tab, "They're back in service")
  expect text(tab, ".headline, .in-service dt + dd") == "Let them warm up | 300"
  wait(11m)
  expect text(tab, ".exceptions .name, .restarted dt + dd, .in-service dt + dd")
    == "a1 | 2 of 6 | 450"
}
