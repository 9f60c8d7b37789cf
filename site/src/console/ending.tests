import csv
import test_tabs { role, wait }
import ../steps {
  close_run, do_batch, finish_batch, go_on, list_rest_as_exceptions, start_live_without_trial,
  steady, text,
}

with test_tabs

test "a run that's ended early accounts for every server in its report" {
  tab = start_live_without_trial(steady)
  go_on(tab, "Begin this batch")
  tab.click("a1 is stuck")
  finish_batch(tab)
  tab.click("Resolve a1")
  tab.type("Note for the report", "Ticket 7, urgent")
  tab.click("Close")
  tab.click("More")
  tab.click("End the run here")
  expect tab.is_visible("List 4 servers as exceptions?")
  tab.click("End the run")
  expect text(tab, ".account dd") == "2 | 4"
  tab.click("Download the report")
  expect csv.rows(tab.downloads()[0].text(), ',')[1..].map(row => row.join("|")) == [
    "a1|A|100|exception|Stuck while draining, and given up on|Ticket 7, urgent",
    "a2|A|100|exception|Left serving, not restarted|",
    "b1|B|100|restarted|Back at 2027-03-01 09:00|",
    "b2|B|100|exception|Left serving, not restarted|",
    "c1|C|100|restarted|Back at 2027-03-01 09:00|",
    "c2|C|100|exception|Left serving, not restarted|",
  ]
}

test "a run isn't complete while a server is stuck, and is only closed when asked twice" {
  tab = start_live_without_trial("0:00 0")
  go_on(tab, "Begin this batch")
  tab.click("c2 is stuck")
  finish_batch(tab)
  wait(25m)
  expect text(tab, ".headline, .finish dt + dd") == "Only loose ends are left | Up to you"
  expect not tab.is_visible("Close this run")
  list_rest_as_exceptions(tab)
  expect text(tab, ".headline, .account dd, .finish dt + dd")
    == "The run is complete | 5 | 1 | 09:25"
  tab.click("Close this run")
  tab.click("Cancel")
  close_run(tab)
  expect tab.is_visible("Start for real")
}

test "a run can't be ended while a batch is out, but its log can be had" {
  tab = start_live_without_trial(steady)
  go_on(tab, "Begin this batch")
  tab.click("More")
  expect tab.is_disabled(role(:menuitem, "End the run here"))
  tab.click("Download the log")
  expect tab.downloads()[0].text().lines()[1] == "2027-03-01 09:00  Batch 1 began: a1, b1, c1."
}

test "a report from the middle of a run doesn't call a restart done" {
  tab = start_live_without_trial(steady)
  go_on(tab, "Begin this batch")
  go_on(tab, "They're drained")
  tab.click("b1 is stuck")
  tab.click("More")
  tab.click("Download the report so far")
  expect csv.rows(tab.downloads()[0].text(), ',')[1..4].map(row => row.join("|")) == [
    "a1|A|100|unfinished|Restarting|",
    "a2|A|100|unfinished|Serving, and waiting its turn|",
    "b1|B|100|unfinished|Stuck while restarting|",
  ]
}

test "a live run can't be closed while its servers are cold" {
  tab = start_live_without_trial("0:00 0")
  do_batch(tab)
  wait(20m)
  expect tab.is_disabled("Close this run")
  wait(1m)
  close_run(tab)
  expect tab.is_visible("Start for real")
}
