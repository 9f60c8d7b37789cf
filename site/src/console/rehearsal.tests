import test_tabs { becomes_true, open_tab, wait }
import ./steps {
  do_batch, fill_in, fill_in_with_trial, halt_by_hand, log_of, start_live, steady, text,
}

with test_tabs

test "a rehearsal's clock moves with the steps, and not by itself" {
  tab = fill_in(steady)
  tab.type("Try it from", "23:55")
  tab.click("Rehearse")
  wait(3m)
  do_batch(tab)
  expect text(tab, ".clock") == "00:05"
  tab.click("Skip the wait")
  expect text(tab, ".clock, .headline") == "00:13 | Batch 2: 1 server"
  tab.click("+5 min")
  expect text(tab, ".clock") == "00:18"
  tab.click("Back to setup")
  expect tab.value("Expected traffic") == steady
}

test "a live run can't be hurried" {
  tab = start_live(steady)
  do_batch(tab)
  expect text(tab, ".clock, .headline") == "09:00 | Let them warm up"
  expect not tab.is_visible("Skip the wait") and not tab.is_visible("+5 min")
}

test "the example plays itself through, and leaves its stuck servers to the operator" {
  set_time_limit(2m)
  tab = open_tab("/")

  // A test's dice are always the same, and they hang servers in the minutes of this plan.
  tab.type("Trial size", "0")
  tab.click("Rehearse")
  tab.click("Play it for me")
  wait(1s)
  tab.click("Stop playing")
  stopped_at = text(tab, ".clock")
  wait(5s)
  expect stopped_at != "09:00" and text(tab, ".clock") == stopped_at
  tab.click("Play it for me")
  expect becomes_true(2m, () => not tab.is_visible("Stop playing"))
  expect text(tab, ".headline") == "Only loose ends are left"
}

test "playing approves the trial on time, and stops at a halt" {
  set_time_limit(2m)
  tab = fill_in_with_trial(steady)
  tab.click("Rehearse")
  tab.click("Play it for me")
  expect becomes_true(1m, () => tab.is_visible("Restart 3 servers"))
  halt_by_hand(tab)
  stopped_at = text(tab, ".clock")
  wait(5s)
  expect text(tab, ".clock") == stopped_at and tab.is_disabled("Play it for me")
  expect log_of(tab).any(entry => entry.starts_with("09:41 The trial of a1, b1 was approved"))
}
