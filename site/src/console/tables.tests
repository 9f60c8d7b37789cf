import test_tabs { wait }
import ../steps { do_batch, go_on, rows_under, start_live_without_trial, steady, text }

with test_tabs

test "the table of servers says what each counts for" {
  tab = start_live_without_trial(steady)
  do_batch(tab)
  wait(5m)
  expect rows_under(tab, "Servers")[..2]
    == ["a1 | A | Warming | 20 | 100", "a2 | A | Waiting | 100 | 100"]
  tab.click("b2")
  expect text(tab, "dialog h2") == "b2"
}

test "the schedule has what's done and what's to come" {
  tab = start_live_without_trial(steady)
  do_batch(tab)

  // A third of the first batch's 300 is back at 09:08, and 255 of it at 09:18.
  expect rows_under(tab, "Schedule") == [
    "09:00 | Batch 1 | 0 min | 3 servers, 300 | Done",
    "09:00 | Pause | 8 min | Warming up | Projected",
    "09:08 | Batch 2 | 10 min | 1 server, 100 | Projected",
    "09:18 | Batch 3 | 10 min | 1 server, 100 | Projected",
    "09:28 | Batch 4 | 10 min | 1 server, 100 | Projected",
  ]
}

test "the log has the newest entry first" {
  tab = start_live_without_trial(steady)
  go_on(tab, "Begin this batch")
  wait(2m)
  tab.click("b1 is stuck")
  expect rows_under(tab, "Log") == [
    "09:02 | b1 got stuck.",
    "09:00 | Batch 1 began: a1, b1, c1.",
    "09:00 | The run began, with 6 servers.",
  ]
}
