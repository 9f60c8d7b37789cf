// Follows a server that a live run gave up on: it's named as the run closes, marked in the setup's
// list, and asked about if the list would count it again.
import test_tabs { BrowserTab, open_tab, wait }
import ../steps {
  Saves, close_run, end_and_close, end_run, fill_in_without_trial, finish_batch, go_on,
  list_rest_as_exceptions, report, save_from_elsewhere, saves_of, six_servers, sleep_through,
  start_live_without_trial, steady, text,
}

with test_tabs

test "closing a run names the servers that the next one mustn't count on" {
  tab = start_live_without_trial(steady)
  go_on(tab, "Begin this batch")
  for name in ["a1", "b1", "c1"] { go_on(tab, "{name} is stuck") }

  list_rest_as_exceptions(tab)
  tab.click("Close this run")
  expect text(tab, "dialog").contains("out of service: a1, b1, c1.")
  expect text(tab, "dialog").contains("Each will be marked “unknown” in your list of servers")
  expect text(tab, "dialog").contains("To undo that, delete the word from its row")
}

const listed: Text = six_servers.replace("a1,A,100", "a1,A,100 # old disk")
const marked: Text = six_servers.replace("a1,A,100", "a1,A,100,unknown # old disk")

fn fill_in_listed() -> BrowserTab {
  tab = fill_in_without_trial(steady)
  tab.type("Servers", listed)
  tab
}

// Starts a run, ends it with a1 stuck, and leaves the closing question open.
fn give_up_on_a1(tab: BrowserTab, start: Str = "Start for real") {
  tab.click(start)
  go_on(tab, "Begin this batch")
  tab.click("a1 is stuck")
  finish_batch(tab)
  end_run(tab)
  wait(21m)
  tab.click("Close this run")
}

fn expect_a_run_without_a1(tab: BrowserTab) {
  tab.click("Start for real")
  expect text(tab, ".members .name, .in-service dt + dd") == "b1 | c1 | 500"
}

test "a server that was given up on stays out of the next run" {
  set_time_limit(2m)
  tab = fill_in_listed()
  give_up_on_a1(tab)
  tab.click("Close it")
  expect tab.value("Servers") == marked
  tab.reload()
  expect tab.value("Servers") == marked
  expect_a_run_without_a1(tab)
}

test "a rehearsal leaves the list as it was" {
  tab = fill_in_listed()
  give_up_on_a1(tab, start: "Rehearse")
  expect not text(tab, "dialog").contains("will be marked")
  tab.click("Close it")
  tab.reload()
  expect tab.value("Servers") == listed
}

test "a closing that's refused leaves the list as it was" {
  set_time_limit(2m)
  first = fill_in_listed()
  give_up_on_a1(first)
  second = open_tab("/")
  report(second, "a1", :restarted)
  first.click("Close it")
  wait(21m)
  close_run(first)
  expect first.value("Servers") == listed and second.value("Servers") == listed
}

test "a mark that's undone stays undone, in every tab" {
  set_time_limit(2m)
  first = fill_in_listed()
  give_up_on_a1(first)
  second = open_tab("/")
  first.click("Close it")
  expect second.value("Servers") == marked
  second.type("Servers", listed)
  for label in ["Rehearse", "Back to setup"] { first.click(label) }

  first.reload()
  expect first.value("Servers") == listed and second.value("Servers") == listed
  for label in ["Start for real", "Start anyway"] { first.click(label) }

  expect text(first, ".in-service dt + dd") == "600"
}

test "a mark that the browser lost is made again" {
  tab = fill_in_listed()
  give_up_on_a1(tab)
  unmarked = saves_of(tab).draft
  tab.click("Close it")
  save_from_elsewhere(tab, Saves { ..saves_of(tab), draft: unmarked }, is_heard: false)
  tab.reload()
  expect tab.value("Servers") == marked
}

test "a run that's closed while nothing can be saved still keeps a given-up server out" {
  tab = fill_in_listed()
  give_up_on_a1(tab)
  tab.set_storage_full(true)
  tab.click("Close it")
  expect tab.value("Servers") == marked
  tab.set_storage_full(false)
  wait(20s)
  tab.reload()
  expect_a_run_without_a1(tab)
}

test "a tab that slept through a whole run doesn't count the server that it gave up on" {
  set_time_limit(2m)
  tab = fill_in_listed()
  sleep_through(tab, () => {
    give_up_on_a1(tab)
    tab.click("Close it")
  })

  expect tab.value("Servers") == listed
  if each(false, true) {
    tab.paste("Servers", "\n# checked")
    expect tab.value("Servers") == "{marked}\n# checked"
  }

  expect_a_run_without_a1(tab)
}

const warning = "The last live run gave up on c1, but your list would count it as serving."
const advice: Text = "{warning} Write “unknown” for a server that hasn't been mended."

fn give_up_on_c1() -> BrowserTab {
  tab = start_live_without_trial(steady)
  report(tab, "c1", :unknown)
  end_and_close(tab)
  tab
}

fn with_c1(row: Str) -> Text { six_servers.replace("c1,C,100", row) }

test "a file that counts a server that was given up on is warned of, until a live run starts" {
  set_time_limit(2m)
  tab = give_up_on_c1()
  expect tab.value("Servers") == with_c1("c1,C,100,unknown") and text(tab, ".given-up") == ""
  tab.add_file("fleet.csv", "text/csv", six_servers.bytes)
  tab.drop_files("Servers", ["fleet.csv"])
  expect text(tab, ".given-up") == advice
  tab.reload()
  expect text(tab, ".given-up") == advice
  for label in ["Rehearse", "Back to setup", "Start for real"] { tab.click(label) }

  expect text(tab, "dialog").contains(warning)
  tab.click("Cancel")
  expect text(tab, ".given-up") == advice
  for label in ["Start for real", "Start anyway"] { tab.click(label) }

  expect text(tab, ".members .name, .in-service dt + dd") == "a1 | b1 | c1 | 600"
  end_and_close(tab)
  expect tab.value("Servers") == six_servers and text(tab, ".given-up") == ""
  tab.click("Start for real")
  expect text(tab, ".in-service dt + dd") == "600"
}

test "a row that's changed by hand is asked about just when it would count" {
  set_time_limit(2m)
  (row, is_counted) =
    each(("c1,C,100", true), ("C1,C,100,skip", true), ("c1,C,100,down", false), ("", false))
  tab = give_up_on_c1()
  tab.type("Servers", with_c1(row))
  expect text(tab, ".given-up") == if is_counted { advice } else { "" }
  tab.click("Start for real")
  expect text(tab, "dialog").contains(warning) == is_counted
  if is_counted { tab.click("Start anyway") }
  expect text(tab, ".in-service dt + dd") == if is_counted { "600" } else { "500" }
}

test "a yes only covers the servers that its question named" {
  set_time_limit(2m)
  first = start_live_without_trial(steady)
  for name in ["c1", "c2"] { report(first, name, :unknown) }

  end_and_close(first)
  first.type("Servers", "{six_servers},unknown")
  first.click("Start for real")
  expect text(first, "dialog").contains(warning)
  open_tab("/").type("Servers", six_servers)
  first.click("Start anyway")
  expect text(first, ".toast").contains("nothing was done")
  first.click("Start for real")
  expect text(first, "dialog").contains("gave up on c1, c2, but your list would count them")
  first.click("Start anyway")
  expect text(first, ".in-service dt + dd") == "600"
}

test "the warning stays while other lines are wrong, and the example is still asked about" {
  set_time_limit(2m)
  tab = give_up_on_c1()
  tab.type("Servers", "{six_servers}\nd1,D")
  expect text(tab, ".given-up") == advice
  tab.type("Servers", six_servers)
  for label in [
    "Clear Expected traffic",
    "Use the example for Expected traffic",
    "Start for real",
  ] {
    tab.click(label)
  }

  expect text(tab, "dialog").contains(warning)
  tab.click("Start anyway")
  expect text(tab, "dialog").contains("Start with example figures?")
  tab.click("Start anyway")
  expect text(tab, ".in-service dt + dd") == "600"
}
