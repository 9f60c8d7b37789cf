import test_tabs { open_tab, role, wait }
import ../steps {
  adjust, call_off, close_run, do_batch, do_batch_on_time, end_run, fill_in_without_trial, go_on,
  halt_by_hand, report, resume, rows_under, sleep_through, start_live_with_trial,
  start_live_without_trial, steady, text,
}

with test_tabs

test "a halt by hand takes the offer away until there's a reason to resume" {
  tab = start_live_without_trial(steady)
  halt_by_hand(tab)
  expect text(tab, ".headline, .reason, .finish dt + dd")
    == "The run is halted | The run was halted by hand. | Halted"
  expect tab.title().starts_with("Halted") and tab.is_disabled("Resume")
  resume(tab, "False alarm")
  expect text(tab, ".headline") == "Batch 1: 3 servers"
  expect rows_under(tab, "Log")[..2]
    == ["09:00 | The run was resumed: False alarm", "09:00 | The run was halted by hand."]
}

test "a halt holds a draining batch, and one warning gives any shortage as well" {
  tab = start_live_without_trial(steady)
  go_on(tab, "Begin this batch")
  halt_by_hand(tab)
  expect text(tab, ".headline, .guide .alert, .guide .primary")
    == "Call off batch 1 | Its restart is held. The run was halted by hand. | Call off"
  expect tab.is_disabled("They're drained") and not tab.is_visible("Resume")
  report(tab, "a2", :unknown)
  expect text(tab, ".guide .alert")
    == "Its restart is held. The run was halted by hand. At 09:00, the other servers would be 100 short of traffic and the reserve."
  expect not text(tab, ".guide").contains("lifts by itself")
}

test "a tab that hasn't heard of a halt can't begin a batch" {
  tab = start_live_without_trial(steady)
  sleep_through(tab, () => halt_by_hand(tab))
  tab.click("Begin this batch")
  expect text(tab, ".headline") == "The run is halted"
  expect text(tab, ".toast").contains("nothing was done")
}

test "a tab that shows one halt can't resume from a later one" {
  tab = start_live_without_trial(steady)
  halt_by_hand(tab)
  sleep_through(tab, () => {
    resume(tab, "False alarm")
    halt_by_hand(tab)
  })

  resume(tab, "Still a false alarm")
  expect text(tab, ".headline") == "The run is halted"
  expect text(tab, ".toast").contains("nothing was done")
}

test "a halt that can't be saved says so, and is saved once there's room" {
  set_time_limit(2m)
  tab = start_live_without_trial(steady)
  (has_begun, headline) = each((false, "The run is halted"), (true, "Call off batch 1"))
  if has_begun { go_on(tab, "Begin this batch") }
  tab.set_storage_full(true)
  halt_by_hand(tab)
  expect text(tab, ".guide .alert").contains("could forget this halt")
  tab.set_storage_full(false)
  wait(20s)
  expect text(open_tab("/"), ".headline") == headline
}

test "there's nothing to halt once no server is waiting or draining" {
  tab = start_live_without_trial("0:00 0")
  do_batch(tab)
  tab.click("More")
  expect tab.is_disabled(role(:menuitem, "Halt the run"))
}

test "a failure in the trial halts the run, and the round after it has its own trial" {
  set_time_limit(2m)
  tab = start_live_with_trial(steady)
  do_batch_on_time(tab)
  wait(10m)
  report(tab, "a1", :unknown)
  news = "The run halted when a server of its trial failed. Failed in this round: a1."
  expect text(tab, ".clock, .reason, .failures dd") == "09:20 | {news} | 1 | halts at 5"
  wait(5m)
  report(tab, "a1", :restarted)
  wait(35m)
  tab.reload()
  expect text(tab, ".clock, .reason, .finish dt + dd") == "10:00 | {news} | Halted"
  tab.type("Why it's safe to go on", "   ")
  tab.press("enter")
  expect tab.is_disabled("Resume")
  resume(tab, "Rolled back")
  expect rows_under(tab, "Log")[..3] == [
    "10:00 | The run was resumed: Rolled back",
    "09:25 | a1 came back restarted.",
    "09:20 | {news}",
  ]
  expect text(tab, ".members .name, .failures dt + dd, .finish dt + dd") == "a2 | c1 | 0 | 11:12"
  do_batch_on_time(tab)
  expect text(tab, ".clock, .trial-names, .countdown span")
    == "10:10 | a2, c1 | until you can approve, at 10:41"
}

test "the limit counts each server once, and its halt holds a drain in every tab" {
  set_time_limit(2m)
  tab = fill_in_without_trial("0:00 0")
  tab.type("Largest batch", "3")
  tab.type("Halt after", "2")
  tab.click("Start for real")
  do_batch(tab)
  go_on(tab, "Begin this batch")
  for _ in 0..2 {
    report(tab, "a1", :stuck)
    report(tab, "a1", :restarted)
  }

  expect text(tab, ".headline, .failures dd") == "Drain 3 servers | 1 | halts at 2"
  held =
    "Its restart is held. The run halted at its limit of 2 failures. Failed in this round: a1, b1."
  sleep_through(tab, () => {
    report(tab, "b1", :unknown)
    expect text(tab, ".held") == held and tab.is_disabled("They're drained")
  })

  go_on(tab, "They're drained")
  expect text(tab, ".held") == held and text(tab, ".toast").contains("nothing was done")
  adjust(tab, "Halt after", "9")
  expect text(tab, ".held, .failures dd") == "{held} | 2 | halts at 9"
  call_off(tab)
  resume(tab, "Two bad disks")
  expect text(tab, ".headline, .members .name") == "Batch 3: 3 servers | a2 | b2 | c2"
}

test "a batch that's restarting goes on through a halt, and the run can be ended and closed" {
  set_time_limit(2m)
  tab = start_live_with_trial(steady)
  tab.click("Begin this batch")
  wait(3m)
  tab.click("They're drained")
  halt_by_hand(tab)
  expect text(tab, ".halt").starts_with("The run was halted by hand. This batch goes on")
  expect not tab.is_visible("Resume")
  wait(5m)
  tab.click("They've restarted")
  wait(2m)
  tab.click("They're back in service")
  expect text(tab, ".headline, .members") == "The run is halted" and tab.is_visible("Resume")
  end_run(tab)
  expect text(tab, ".account dd, .finish dt + dd") == "2 | 4 | 09:31"
  wait(21m)
  expect text(tab, ".clock, .headline") == "09:31 | The run is complete"
  close_run(tab)
  expect tab.is_visible("Start for real")
}

test "a halt that can't be saved lets a check go on, under an alert for each" {
  set_time_limit(2m)
  unsaved = "The run isn't being saved, so a reload could ask for a restart that you've already done. It could forget this halt, too. Keep this tab open, and free some space for the browser."
  goes_on =
    "The run was halted by hand. This batch goes on, and you can resume once it's no longer out."
  tab = start_live_without_trial(steady)
  for label in ["Begin this batch", "They're drained"] { go_on(tab, label) }

  halt_by_hand(tab)
  tab.set_storage_full(true)
  go_on(tab, "They've restarted")
  expect text(tab, ".guide .alert, .headline") == "{unsaved} | {goes_on} | Check 3 servers"
  go_on(tab, "They're back in service")
  expect text(tab, ".guide .alert, .headline") == "{unsaved} | The run is halted"
}

test "a drain or a restart that waits for a save still tells of a halt" {
  set_time_limit(2m)
  tab = start_live_without_trial(steady)
  go_on(tab, "Begin this batch")
  if each(false, true) { go_on(tab, "They're drained") }
  tab.set_storage_full(true)
  halt_by_hand(tab)
  expect text(tab, ".guide .alert, .headline")
    == "The run was halted by hand. A reload could forget this halt. | The run isn't being saved"
}
