import test_tabs { wait }
import ../steps {
  do_batch, fill_in_without_trial, finish_batch, go_on, start_live_without_trial, steady, text,
}

with test_tabs

test "the figures follow a batch as it warms" {
  tab = start_live_without_trial(steady)
  expect text(tab, ".in-service dd, .needed-now dd")
    == "600 | 300 to spare | 300 | 240 traffic + 25%"
  do_batch(tab)
  expect text(tab, ".restarted dd, .in-service dd")
    == "3 of 6 | 3 warming, 0 exceptions | 300 | 0 to spare"
  wait(11m)
  expect text(tab, ".in-service dd") == "450 | 150 to spare"
}

test "the finishing time slips with a delay, and stays put once the run is over" {
  tab = start_live_without_trial("0:00 0")
  expect text(tab, ".finish dd") == "09:31 | in 31 min, 1 more batch"
  go_on(tab, "Begin this batch")
  wait(13m)
  expect text(tab, ".finish dd") == "09:41 | in 28 min"
  finish_batch(tab)
  wait(25m)
  expect text(tab, ".finish > *") == "Finished | 09:34 | after 34 min"
}

test "adjusting a run that's over doesn't move its finishing time" {
  tab = start_live_without_trial("0:00 0")
  do_batch(tab)
  wait(1h)
  tab.click("Adjust")
  tab.click("Apply")
  expect text(tab, ".finish > *") == "Finished | 09:21 | after 21 min"
}

test "there's no finishing time if no server can be spared" {
  tab = start_live_without_trial("0:00 401")
  expect text(tab, ".headline, .finish dd")
    == "No server can be spared | Not in sight | no room for 6 servers"
}

test "a run that manages one server a day is said to take over a week" {
  set_time_limit(2m)
  tab = fill_in_without_trial("0:00 790\n0:01 720\n0:35 720\n0:36 790")
  tab.type("Servers", List.filled_by(10, i => "s{i},A,100").join("\n"))
  expect text(tab, ".outlook") == "From 09:00, it would take over a week."
  tab.click("Start for real")
  expect text(tab, ".countdown span, .finish dt + dd")
    == "until the next batch, at 00:01 tomorrow | Over a week"
}
