// A run in several tabs, some of them out of date, and in a browser that can't save it.
import test_tabs { open_tab, wait }
import ./steps {
  close_run, do_batch, fill_in_without_trial, finish_batch, go_on, list_rest_as_exceptions, report,
  save_from_elsewhere, saves_after, sleep_through, start_live_without_trial, steady, text,
}

with test_tabs

test "a run outlasts a reload, and two tabs keep in step" {
  first = start_live_without_trial(steady)
  go_on(first, "Begin this batch")
  first.reload()
  second = open_tab("/")
  go_on(second, "They're drained")
  go_on(first, "They've restarted")
  expect text(second, ".headline") == "Check 3 servers"
}

test "a tab that hasn't heard of another's step can't confirm the next by mistake" {
  tab = start_live_without_trial(steady)
  go_on(tab, "Begin this batch")
  sleep_through(tab, () => go_on(tab, "They're drained"))
  tab.click("They're drained")
  expect text(tab, ".headline") == "Restart 3 servers"
  expect text(tab, ".toast").contains("nothing was done")
}

test "a tab that hasn't heard that a server is draining can't count it as serving" {
  tab = start_live_without_trial(steady)
  report(tab, "a1", :unknown)
  draining = saves_after(tab, () => {
    report(tab, "a1", :requeue)
    go_on(tab, "Begin this batch")
  })

  tab.click("Resolve a1")
  save_from_elsewhere(tab, draining, is_heard: false)
  tab.click("It's serving, and still needs its restart")
  expect text(tab, ".headline, .in-service dt + dd") == "Drain 3 servers | 300"
}

test "a question that was left open in one tab can't call off a later batch" {
  first = start_live_without_trial(steady)
  go_on(first, "Begin this batch")
  first.click("Call off")
  second = open_tab("/")
  finish_batch(second)
  wait(8m)
  go_on(second, "Begin this batch")
  first.click("They're serving again")
  expect text(first, ".toast").contains("nothing was done")
  expect text(second, ".headline") == "Drain 1 server"
}

test "a question that was left open in a rehearsal can't act on a live run" {
  first = fill_in_without_trial(steady)
  first.click("Rehearse")
  (clicks, answer, headline) = each(
    (["Begin this batch", "Call off"], "They're serving again", "Drain 3 servers"),
    (["More", "End the run here"], "End the run", "Batch 1: 3 servers"),
  )
  for label in clicks { go_on(first, label) }

  second = open_tab("/")
  second.click("Back to setup")
  second.click("Start for real")
  if clicks.has("Call off") { go_on(second, "Begin this batch") }
  first.click(answer)
  expect text(second, ".headline") == headline
  expect text(first, ".toast").contains("nothing was done")
}

test "a question that was left open about one run can't erase the next" {
  first = start_live_without_trial("0:00 401")
  list_rest_as_exceptions(first)
  first.click("Close this run")
  second = open_tab("/")
  close_run(second)
  second.click("Start for real")
  list_rest_as_exceptions(second)
  first.click("Close it")
  expect text(second, ".headline") == "The run is complete"
}

test "a restart isn't asked for until that has been saved" {
  tab = start_live_without_trial(steady)
  go_on(tab, "Begin this batch")
  tab.set_storage_full(true)
  go_on(tab, "They're drained")
  go_on(tab, "Try saving again")
  expect text(tab, ".headline") == "The run isn't being saved"
  tab.set_storage_full(false)
  go_on(tab, "Try saving again")
  expect text(tab, ".headline") == "Restart 3 servers"
  tab.reload()
  expect text(tab, ".headline") == "Restart 3 servers"
  tab.set_storage_full(true)
  go_on(tab, "They've restarted")
  expect text(tab, ".headline") == "Check 3 servers"
}

test "a restart that was confirmed while storage was full isn't asked for again" {
  tab = start_live_without_trial(steady)
  go_on(tab, "Begin this batch")
  go_on(tab, "They're drained")
  tab.set_storage_full(true)
  go_on(tab, "They've restarted")
  go_on(tab, "They're back in service")
  tab.set_storage_full(false)
  wait(1m)
  tab.reload()
  expect text(tab, ".headline") == "Let them warm up"
}

test "whichever step can't be saved, the page says so until there's room, and then saves it" {
  set_time_limit(2m)
  tab = start_live_without_trial(each(steady, "0:00 0"))
  for label in [
    "Begin this batch",
    "They're drained",
    "They've restarted",
    "They're back in service",
  ] {
    tab.set_storage_full(true)
    go_on(tab, label)
    wait(20s)
    expect text(tab, ".guide").contains("The run isn't being saved")
    tab.set_storage_full(false)
    wait(20s)
    expect not text(tab, ".guide").contains("The run isn't being saved")
    headline = text(tab, ".headline")
    tab.reload()
    expect text(tab, ".headline") == headline
  }
}

test "retrying a failed save doesn't undo what another tab has saved since" {
  tab = start_live_without_trial(steady)
  warming = saves_after(tab, () => do_batch(tab))
  tab.set_storage_full(true)
  go_on(tab, "Begin this batch")
  expect text(tab, ".headline") == "The run isn't being saved"
  tab.set_storage_full(false)
  save_from_elsewhere(tab, warming, is_heard: each(true, false))
  wait(20s)
  tab.reload()
  expect text(tab, ".headline") == "Let them warm up"
}
