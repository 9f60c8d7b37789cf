import test_tabs { becomes_true, css, open_tab, wait }
import ./steps {
  do_batch, fill_in, fill_in_with_trial, go_on, halt_by_hand, log_of, start_live, steady, text,
}

with test_tabs

test "a rehearsal's clock moves with the steps, and not by itself" {
  tab = fill_in(steady)
  tab.type("Try it from", "23:55")
  tab.click("Rehearse")
  wait(3m)
  do_batch(tab)
  expect text(tab, ".clock") == "00:05"
  tab.click("Skip the wait")
  expect text(tab, ".clock, .headline") == "00:13 | Batch 2: 1 server"
  tab.click("+5 min")
  expect text(tab, ".clock") == "00:18"
  tab.click("Back to setup")
  expect tab.value("Expected traffic") == steady
}

test "a live run can't be hurried" {
  tab = start_live(steady)
  do_batch(tab)
  expect text(tab, ".clock, .headline") == "09:00 | Let them warm up"
  expect not tab.is_visible("Skip the wait") and not tab.is_visible("+5 min")
}

test "the example plays itself through, and leaves its stuck servers to the operator" {
  set_time_limit(2m)
  tab = open_tab("/")

  // A test's dice are always the same, and they hang servers in the minutes of this plan.
  tab.type("Trial size", "0")
  tab.click("Rehearse")
  tab.click("Play it for me")
  wait(1s)
  tab.click("Stop playing")
  stopped_at = text(tab, ".clock")
  wait(5s)
  expect stopped_at != "09:00" and text(tab, ".clock") == stopped_at
  tab.click("Play it for me")
  expect becomes_true(2m, () => not tab.is_visible("Stop playing"))
  expect text(tab, ".headline") == "Only loose ends are left"
}

test "playing approves the trial on time, and stops at a halt" {
  set_time_limit(2m)
  tab = fill_in_with_trial(steady)
  tab.click("Rehearse")
  tab.click("Play it for me")
  expect becomes_true(1m, () => tab.is_visible("Restart 3 servers"))
  halt_by_hand(tab)
  stopped_at = text(tab, ".clock")
  wait(5s)
  expect text(tab, ".clock") == stopped_at and tab.is_disabled("Play it for me")
  expect log_of(tab).any(entry => entry.starts_with("09:41 The trial of a1, b1 was approved"))
}

test "Enter in the restart command or the reserve starts nothing" {
  tab = fill_in(steady)
  tab.click("Your commands (optional)")
  tab.type("Restart command", `ssh {name} sudo reboot`)
  tab.press_in(each("Restart command", "Reserve"), "enter")
  expect tab.is_visible("Start for real")
}

test "a run or a rehearsal opens at the top of the page" {
  set_time_limit(2m)
  tab = fill_in(steady)
  tab.resize(390, 400)
  start = each("Rehearse", "Start for real")
  tab.focus(start)
  expect tab.bounding_box(css("h1")).y < 0.0
  tab.click(start)
  expect tab.bounding_box(css(".top")).y == 0.0
}

test "a rehearsal shows the commands, but says not to run them, and only a live run can copy them" {
  set_time_limit(2m)
  (start, is_rehearsal) = each(("Rehearse", true), ("Start for real", false))
  tab = fill_in(steady)
  tab.click("Your commands (optional)")
  tab.type("Restart command", `ssh {name} sudo reboot`)
  tab.click(start)
  for label in ["Begin this batch", "They're drained"] { go_on(tab, label) }

  expect text(tab, ".command") == "ssh a1 sudo reboot ssh b1 sudo reboot ssh c1 sudo reboot"
  expect text(tab, ".guide").contains("This is a rehearsal") == is_rehearsal
  expect text(tab, ".guide").contains("Don't run") == is_rehearsal
  expect tab.is_visible("Copy code") == not is_rehearsal
  prefix = if is_rehearsal { "Rehearsal · " } else { "" }
  expect tab.title() == "{prefix}Restart batch 1 · Rolling Restart Conductor"
  for label in ["They've restarted", "They're back in service"] { go_on(tab, label) }

  expect text(tab, ".headline") == "Let them warm up"
  expect text(tab, ".guide").contains("This is a rehearsal") == is_rehearsal
}
