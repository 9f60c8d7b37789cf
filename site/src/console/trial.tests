import test_tabs { css, role, wait }
import ../steps {
  do_batch, do_batch_on_time, fill_in_with_trial, finish_batch_on_time, go_on, report, rows_under,
  sleep_through, start_live_with_trial, start_live_without_trial, steady, text,
}

with test_tabs

test "nothing follows the trial until it's warm, watched and approved" {
  set_time_limit(2m)
  tab = start_live_with_trial(steady)
  expect text(tab, ".members .name, .finish dt + dd") == "a1 | b1 | 10:30"
  expect text(tab, ".on-trial").starts_with("This is for the trial of 2 servers.")
  do_batch_on_time(tab)
  expect text(tab, ".clock, .headline, .trial-names, .countdown > *")
    == "09:10 | Watch the trial | a1, b1 | 31 min | until you can approve, at 09:41"
  expect tab.title().starts_with("Watching until 09:41") and not tab.is_visible("Skip the wait")
  wait(30m)
  expect text(tab, ".clock") == "09:40" and tab.is_disabled("Approve")
  wait(1m)
  if each(true, false) {
    tab.double_click("Approve")
    expect text(tab, ".headline, .members .name, .on-trial") == "Batch 2: 3 servers | a2 | b2 | c1"
    expect rows_under(tab, "Log")[0].starts_with("09:41 | The trial of a1, b1 was approved")
  } else {
    wait(19m)
    expect text(tab, ".clock, .headline, .members, .finish dt + dd")
      == "10:00 | Approve the trial? | 10:49"
  }
}

test "with a trial size of 0, only capacity limits the first offer" {
  expect text(start_live_without_trial(steady), ".members .name, .on-trial, .finish dt + dd")
    == "a1 | b1 | c1 | 10:09"
}

test "a server that sticks in its drain is no failure, and another takes its place in the trial" {
  set_time_limit(2m)
  tab = start_live_with_trial("0:00 0")
  tab.click("Begin this batch")
  tab.click("a1 is stuck")
  finish_batch_on_time(tab)
  expect text(tab, ".clock, .members .name") == "09:10 | c1"
  wait(1s)
  do_batch_on_time(tab)
  expect text(tab, ".clock, .trial-names, .countdown span")
    == "09:20 | b1, c1 | until you can approve, at 09:51"
}

test "a peak keeps back the batch after the trial, but not its approval" {
  set_time_limit(2m)
  tab = start_live_with_trial("0:00 240\n9:34 240\n9:35 440\n10:00 440\n10:01 240")
  expect text(tab, ".finish dt + dd") == "10:50"
  expect text(tab, ".peak-ahead").ends_with("Expect a pause from 09:41 to 10:01.")
  tab.click(role(:tab, "Schedule"))
  expect tab.has_text(css("tbody tr", showing: "Watching the trial"), "31 min")
  do_batch_on_time(tab)
  wait(31m)
  tab.click("Approve")
  expect text(tab, ".clock, .headline, .countdown span")
    == "09:41 | Pause for the traffic peak | until the next batch, at 10:01"
  wait(20m)
  expect text(tab, ".members .name") == "a2 | b2 | c1"
}

test "a trial that takes the whole fleet never asks for approval" {
  set_time_limit(2m)
  tab = fill_in_with_trial("0:00 0")
  tab.type("Servers", "a1,A,100\nb1,B,100")
  tab.click("Start for real")
  do_batch_on_time(tab)
  expect text(tab, ".headline") == "The last servers are warming"
  wait(21m)
  expect text(tab, ".clock, .headline") == "09:31 | The run is complete"
  expect tab.is_enabled("Close this run") and not tab.is_visible("Approve")
}

test "a rehearsal can skip the watch, and a double click there approves nothing" {
  tab = fill_in_with_trial(steady)
  tab.click("Rehearse")
  do_batch(tab)
  tab.double_click("Skip the wait")
  expect text(tab, ".clock, .headline") == "09:41 | Approve the trial?"
  tab.click("Halt")
  expect text(tab, ".reason") == "The run was halted by hand." and tab.is_disabled("Play it for me")
}

test "a tab that hasn't heard of a change can't approve" {
  set_time_limit(2m)
  tab = start_live_with_trial(steady)
  do_batch(tab)
  wait(31m)
  sleep_through(tab, () => report(tab, "c2", :unknown))
  go_on(tab, "Approve")
  expect text(tab, ".headline") == "Approve the trial?"
  expect text(tab, ".toast").contains("nothing was done")
}
