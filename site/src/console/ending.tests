import csv
import test_tabs { BrowserTab, open_tab, role, wait }
import ../steps {
  Saves, close_run, do_batch, end_run, fill_in_without_trial, finish_batch, go_on,
  list_rest_as_exceptions, report, save_from_elsewhere, saves_of, six_servers, sleep_through,
  start_live_without_trial, steady, text,
}

with test_tabs

test "a run that's ended early accounts for every server in its report" {
  tab = start_live_without_trial(steady)
  go_on(tab, "Begin this batch")
  tab.click("a1 is stuck")
  finish_batch(tab)
  tab.click("Resolve a1")
  tab.type("Note for the report", "Ticket 7, urgent")
  tab.click("Close")
  tab.click("More")
  tab.click("End the run here")
  expect tab.is_visible("List 4 servers as exceptions?")
  tab.click("End the run")
  expect text(tab, ".account dd") == "2 | 4"
  tab.click("Download the report")
  expect csv.rows(tab.downloads()[0].text(), ',')[1..].map(row => row.join("|")) == [
    "a1|A|100|exception|Stuck while draining, and given up on|Ticket 7, urgent",
    "a2|A|100|exception|Left serving, not restarted|",
    "b1|B|100|restarted|Back at 2027-03-01 09:00|",
    "b2|B|100|exception|Left serving, not restarted|",
    "c1|C|100|restarted|Back at 2027-03-01 09:00|",
    "c2|C|100|exception|Left serving, not restarted|",
  ]
}

test "a run isn't complete while a server is stuck, and is only closed when asked twice" {
  tab = start_live_without_trial("0:00 0")
  go_on(tab, "Begin this batch")
  tab.click("c2 is stuck")
  finish_batch(tab)
  wait(25m)
  expect text(tab, ".headline, .finish dt + dd") == "Only loose ends are left | Up to you"
  expect not tab.is_visible("Close this run")
  list_rest_as_exceptions(tab)
  expect text(tab, ".headline, .account dd, .finish dt + dd")
    == "The run is complete | 5 | 1 | 09:25"
  tab.click("Close this run")
  tab.click("Cancel")
  close_run(tab)
  expect tab.is_visible("Start for real")
}

test "a run can't be ended while a batch is out, but its log can be had" {
  tab = start_live_without_trial(steady)
  go_on(tab, "Begin this batch")
  tab.click("More")
  expect tab.is_disabled(role(:menuitem, "End the run here"))
  tab.click("Download the log")
  expect tab.downloads()[0].text().lines()[1] == "2027-03-01 09:00  Batch 1 began: a1, b1, c1."
}

test "a report from the middle of a run doesn't call a restart done" {
  tab = start_live_without_trial(steady)
  go_on(tab, "Begin this batch")
  go_on(tab, "They're drained")
  tab.click("b1 is stuck")
  tab.click("More")
  tab.click("Download the report so far")
  expect csv.rows(tab.downloads()[0].text(), ',')[1..4].map(row => row.join("|")) == [
    "a1|A|100|unfinished|Restarting|",
    "a2|A|100|unfinished|Serving, and waiting its turn|",
    "b1|B|100|unfinished|Stuck while restarting|",
  ]
}

test "a live run can't be closed while its servers are cold" {
  tab = start_live_without_trial("0:00 0")
  do_batch(tab)
  wait(20m)
  expect tab.is_disabled("Close this run")
  wait(1m)
  close_run(tab)
  expect tab.is_visible("Start for real")
}

test "closing a run names the servers that the next one mustn't count on" {
  tab = start_live_without_trial(steady)
  go_on(tab, "Begin this batch")
  for name in ["a1", "b1", "c1"] { go_on(tab, "{name} is stuck") }

  list_rest_as_exceptions(tab)
  tab.click("Close this run")
  expect text(tab, "dialog").contains("out of service: a1, b1, c1.")
  expect text(tab, "dialog").contains("Each will be marked “unknown” in your list of servers")
  expect text(tab, "dialog").contains("To undo that, delete the word from its row")
}

const listed: Text = six_servers.replace("a1,A,100", "a1,A,100 # old disk")
const marked: Text = six_servers.replace("a1,A,100", "a1,A,100,unknown # old disk")

fn fill_in_listed() -> BrowserTab {
  tab = fill_in_without_trial(steady)
  tab.type("Servers", listed)
  tab
}

// Starts a run, ends it with a1 stuck, and leaves the closing question open.
fn give_up_on_a1(tab: BrowserTab, start: Str = "Start for real") {
  tab.click(start)
  go_on(tab, "Begin this batch")
  tab.click("a1 is stuck")
  finish_batch(tab)
  end_run(tab)
  wait(21m)
  tab.click("Close this run")
}

fn expect_a_run_without_a1(tab: BrowserTab) {
  tab.click("Start for real")
  expect text(tab, ".members .name, .in-service dt + dd") == "b1 | c1 | 500"
}

test "a server that was given up on stays out of the next run" {
  set_time_limit(2m)
  tab = fill_in_listed()
  give_up_on_a1(tab)
  tab.click("Close it")
  expect tab.value("Servers") == marked
  tab.reload()
  expect tab.value("Servers") == marked
  expect_a_run_without_a1(tab)
}

test "a rehearsal leaves the list as it was" {
  tab = fill_in_listed()
  give_up_on_a1(tab, start: "Rehearse")
  expect not text(tab, "dialog").contains("will be marked")
  tab.click("Close it")
  tab.reload()
  expect tab.value("Servers") == listed
}

test "a closing that's refused leaves the list as it was" {
  set_time_limit(2m)
  first = fill_in_listed()
  give_up_on_a1(first)
  second = open_tab("/")
  report(second, "a1", :restarted)
  first.click("Close it")
  wait(21m)
  close_run(first)
  expect first.value("Servers") == listed and second.value("Servers") == listed
}

test "a mark that's undone stays undone, in every tab" {
  set_time_limit(2m)
  first = fill_in_listed()
  give_up_on_a1(first)
  second = open_tab("/")
  first.click("Close it")
  expect second.value("Servers") == marked
  second.type("Servers", listed)
  for label in ["Rehearse", "Back to setup"] { first.click(label) }

  first.reload()
  expect first.value("Servers") == listed and second.value("Servers") == listed
  for label in ["Start for real", "Start anyway"] { first.click(label) }

  expect text(first, ".in-service dt + dd") == "600"
}

test "a mark that the browser lost is made again" {
  tab = fill_in_listed()
  give_up_on_a1(tab)
  unmarked = saves_of(tab).draft
  tab.click("Close it")
  save_from_elsewhere(tab, Saves { ..saves_of(tab), draft: unmarked }, is_heard: false)
  tab.reload()
  expect tab.value("Servers") == marked
}

test "a run that's closed while nothing can be saved still keeps its lost server out" {
  tab = fill_in_listed()
  give_up_on_a1(tab)
  tab.set_storage_full(true)
  tab.click("Close it")
  expect tab.value("Servers") == marked
  tab.set_storage_full(false)
  wait(20s)
  tab.reload()
  expect_a_run_without_a1(tab)
}

test "a tab that slept through a whole run doesn't count the server that it gave up on" {
  set_time_limit(2m)
  tab = fill_in_listed()
  sleep_through(tab, () => {
    give_up_on_a1(tab)
    tab.click("Close it")
  })

  expect tab.value("Servers") == listed
  if each(false, true) {
    tab.paste("Servers", "\n# checked")
    expect tab.value("Servers") == "{marked}\n# checked"
  }

  expect_a_run_without_a1(tab)
}
