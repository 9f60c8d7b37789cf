import csv
import test_tabs { BrowserTab, becomes_true, css, open_tab, wait }
import ../steps {
  do_batch, fill_in_with_trial, fill_in_without_trial, go_on, halt_by_hand, resume, rows_under,
  start_live_without_trial, steady, text,
}

with test_tabs

test "a rehearsal's clock moves with the steps, and not by itself" {
  tab = fill_in_without_trial(steady)
  tab.type("Try it from", "23:55")
  tab.click("Rehearse")
  wait(3m)
  do_batch(tab)
  expect text(tab, ".clock") == "00:05"
  tab.click("Skip the wait")
  expect text(tab, ".clock, .headline") == "00:13 | Batch 2: 1 server"
  tab.click("+5 min")
  expect text(tab, ".clock") == "00:18"
  tab.click("Back to setup")
  expect tab.value("Expected traffic") == steady
}

test "a live run can't be hurried" {
  tab = start_live_without_trial(steady)
  do_batch(tab)
  expect text(tab, ".clock, .headline") == "09:00 | Let them warm up"
  expect not tab.is_visible("Skip the wait") and not tab.is_visible("+5 min")
}

test "the example plays itself through, and leaves its stuck servers to the operator" {
  set_time_limit(2m)
  tab = open_tab("/")

  // A test's dice are always the same, and they hang servers in the minutes of this plan.
  tab.type("Trial size", "0")
  tab.click("Rehearse")
  tab.click("Play it for me")
  wait(1s)
  tab.click("Stop playing")
  stopped_at = text(tab, ".clock")
  wait(5s)
  expect stopped_at != "09:00" and text(tab, ".clock") == stopped_at
  tab.click("Play it for me")
  expect becomes_true(2m, () => not tab.is_visible("Stop playing"))
  expect text(tab, ".headline") == "Only loose ends are left"
}

test "playing approves the trial on time, and stops at a halt" {
  set_time_limit(2m)
  tab = fill_in_with_trial(steady)
  tab.click("Rehearse")
  tab.click("Play it for me")
  expect becomes_true(1m, () => tab.is_visible("Restart 3 servers"))
  halt_by_hand(tab)
  stopped_at = text(tab, ".clock")
  wait(5s)
  expect text(tab, ".clock") == stopped_at and tab.is_disabled("Play it for me")
  expect rows_under(tab, "Log")
    .any(entry => entry.starts_with("09:41 | The trial of a1, b1 was approved"))
}

test "a rehearsal shows the commands, but says not to run them, and only a live run can copy them" {
  set_time_limit(2m)
  (start, is_rehearsal) = each(("Rehearse", true), ("Start for real", false))
  tab = fill_in_without_trial(steady)
  tab.click("Your commands (optional)")
  tab.type("Restart command", `ssh {name} sudo reboot`)
  tab.click(start)
  for label in ["Begin this batch", "They're drained"] { go_on(tab, label) }

  expect text(tab, ".command") == "ssh a1 sudo reboot ssh b1 sudo reboot ssh c1 sudo reboot"
  expect text(tab, ".guide").contains("This is a rehearsal") == is_rehearsal
  expect text(tab, ".guide").contains("Don't run") == is_rehearsal
  expect tab.is_visible("Copy code") == not is_rehearsal
  prefix = if is_rehearsal { "Rehearsal · " } else { "" }
  expect tab.title() == "{prefix}Restart batch 1 · Rolling Restart Conductor"
  for label in ["They've restarted", "They're back in service"] { go_on(tab, label) }

  expect text(tab, ".headline") == "Let them warm up"
  expect text(tab, ".guide").contains("This is a rehearsal") == is_rehearsal
}

// The card and the title say that it's a rehearsal exactly when the top bar does, and a rehearsal
// hands out no command.
fn says_what_it_is(tab: BrowserTab) -> Bool {
  card = text(tab, ".guide")
  if text(tab, ".top .badge") != "Rehearsal" {
    return not "{card} {tab.title()}".lower_ascii().contains("rehears")
  }

  card.contains("This is a rehearsal")
    and tab.title().starts_with("Rehearsal")
    and not card.contains("Copy")
    and (tab.count(css(".command")) == 0 or card.contains("Don't run"))
}

test "every kind of card says whether it's a rehearsal" {
  set_time_limit(2m)
  start = each("Rehearse", "Start for real")
  tab = fill_in_with_trial(steady)
  tab.click(start)
  var headlines = List<Text>()
  for step in [
    "Begin this batch", "halt", "Call off", "They're serving again", "resume", "Begin this batch",
    "They're drained", "They've restarted", "They're back in service", "wait", "Approve", "More",
    "End the run here", "End the run",
  ] {
    match step {
      "halt" => halt_by_hand(tab)
      "resume" => resume(tab, "Nothing was wrong")
      "wait" if start == "Rehearse" => tab.click("Skip the wait")
      "wait" => wait(31m)
      else => go_on(tab, step)
    }

    expect says_what_it_is(tab)
    if not headlines.has(text(tab, ".headline")) { headlines.push(text(tab, ".headline")) }
  }

  expect headlines == [
    "Drain 2 servers", "Call off batch 1", "The run is halted", "Batch 2: 2 servers",
    "Restart 2 servers", "Check 2 servers", "Watch the trial", "Approve the trial?",
    "Batch 3: 3 servers", "The run is complete",
  ]
}

test "whatever is pressed, the card says whether it's a rehearsal" {
  set_time_limit(2m)
  tab = fill_in_without_trial(each(steady, "0:00 401"))
  tab.click("Rehearse")
  always(() => says_what_it_is(tab), () => tab.run_random_steps(25))
}

test "a rehearsal goes on while it can't be saved" {
  tab = fill_in_without_trial(steady)
  tab.click("Rehearse")
  tab.set_storage_full(true)
  for label in ["Begin this batch", "They're drained"] { go_on(tab, label) }

  expect text(tab, ".guide .alert, .headline")
    == "This is a rehearsal. Its clock is pretend, so leave your servers alone. | Restart 3 servers"
}

test "a rehearsal's title and files follow its own clock past midnight" {
  set_time_limit(2m)
  tab = fill_in_without_trial("0:00 0")
  tab.type("Try it from", "23:55")
  tab.click("Rehearse")
  do_batch(tab)
  expect tab.title().starts_with("Rehearsal · Warm at 00:26")
  for label in ["Download the report", "More", "Download the log"] { tab.click(label) }

  outcomes = csv.rows(tab.downloads()[0].text(), ',')[1..].map(row => row[3..5].join(" | "))
  expect outcomes.size == 6
  expect outcomes.all(outcome => outcome == "restarted | Back at 00:05 on rehearsal day 2")
  expect tab.downloads()[1].text().starts_with("23:55 on rehearsal day 1")
  tab.click("Skip the wait")
  expect tab.title().starts_with("Rehearsal · Complete")
}
