import test_tabs { wait }
import ../steps { do_batch, finish_batch, go_on, start_live_without_trial, steady, text }

with test_tabs

test "the figures follow a batch as it warms" {
  tab = start_live_without_trial(steady)
  expect text(tab, ".in-service dd, .needed-now dd")
    == "600 | 300 to spare | 300 | 240 traffic + 25%"
  do_batch(tab)
  expect text(tab, ".restarted dd, .in-service dd")
    == "3 of 6 | 3 warming, 0 exceptions | 300 | 0 to spare"
  wait(11m)
  expect text(tab, ".in-service dd") == "450 | 150 to spare"
}

test "the finishing time slips with a delay, and stays put once the run is over" {
  tab = start_live_without_trial("0:00 0")
  expect text(tab, ".finish dd") == "09:31 | in 31 min, 1 more batch"
  go_on(tab, "Begin this batch")
  wait(13m)
  expect text(tab, ".finish dd") == "09:41 | in 28 min"
  finish_batch(tab)
  wait(25m)
  expect text(tab, ".finish > *") == "Finished | 09:34 | after 34 min"
}

test "adjusting a run that's over doesn't move its finishing time" {
  tab = start_live_without_trial("0:00 0")
  do_batch(tab)
  wait(1h)
  tab.click("Adjust")
  tab.click("Apply")
  expect text(tab, ".finish > *") == "Finished | 09:21 | after 21 min"
}

test "there's no finishing time if no server can be spared" {
  tab = start_live_without_trial("0:00 401")
  expect text(tab, ".headline, .finish dd")
    == "No server can be spared | Not in sight | no room for 6 servers"
}
