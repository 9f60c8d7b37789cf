import test_tabs { wait }
import ./steps { go_on, start_live, steady, text }

with test_tabs

test "an unknown server counts for nothing until it's found" {
  tab = start_live(steady)
  tab.click("a1: waiting, 100% of 100")
  tab.click("I don't know its state")
  expect text(tab, ".members .name, .in-service dt + dd") == "b1 | c1 | 500"
  expect text(tab, ".troubled :is(.badge, .name, small)")
    == "100 not counted | a1 | In an unknown state"
  tab.click("Resolve a1")
  tab.click("It's serving, and still needs its restart")
  expect text(tab, ".members .name, .troubled") == "a1 | b1 | c1"
}

test "a server that hung in its restart can come back, but can't be queued again" {
  tab = start_live(steady)
  go_on(tab, "Begin this batch")
  go_on(tab, "They're drained")
  tab.click("a1 is stuck")
  tab.click("Resolve a1")
  expect text(tab, ".choice strong")
    == "It has restarted, and is back in service | It's serving, and I'll leave it unrestarted | Give up on it"
  tab.click("It has restarted, and is back in service")
  wait(3m)
  tab.click("a1: warming, 10% of 100")
  expect text(tab, ".standing")
    == "Restarted, and back since 09:00. It's in rack A, and counts for 10 of its 100."
}

test "an exception is listed with its note" {
  tab = start_live(steady)
  tab.click("c2: waiting, 100% of 100")
  tab.type("Note for the report", "Runs the canary")
  tab.click("It's serving, and I'll leave it unrestarted")
  tab.reload()
  expect text(tab, ".exceptions :is(.name, small)")
    == "c2 | Left serving, not restarted | Runs the canary"
}
