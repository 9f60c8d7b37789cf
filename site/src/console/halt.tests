import test_tabs { open_tab, role, wait }
import ./steps { do_batch, go_on, halt_by_hand, log_of, resume, start_live, steady, text }

with test_tabs

test "a halt by hand takes the offer away until there's a reason to resume" {
  tab = start_live(steady)
  halt_by_hand(tab)
  expect text(tab, ".headline, .reason, .finish dt + dd")
    == "The run is halted | The run was halted by hand. | Halted"
  expect tab.title().starts_with("Halted") and tab.is_disabled("Resume")
  resume(tab, "False alarm")
  expect text(tab, ".headline") == "Batch 1: 3 servers"
  expect log_of(tab)[..2]
    == ["09:00 The run was resumed: False alarm", "09:00 The run was halted by hand."]
}

test "a halt holds a draining batch, and one warning gives any shortage as well" {
  tab = start_live(steady)
  go_on(tab, "Begin this batch")
  halt_by_hand(tab)
  expect text(tab, ".headline, .guide .alert, .guide .primary")
    == "Call off batch 1 | Its restart is held. The run was halted by hand. | Call off"
  expect tab.is_disabled("They're drained") and not tab.is_visible("Resume")
  tab.click("a2: waiting, 100% of 100")
  tab.click("I don't know its state")
  expect text(tab, ".guide .alert")
    == "Its restart is held. The run was halted by hand. At 09:00, the other servers would be 100 short of traffic and the reserve."
  expect not text(tab, ".guide").contains("lifts by itself")
}

test "a tab that hasn't heard of a halt can't begin a batch" {
  tab = start_live(steady)
  offered = tab.stored(:unsent, "job")
  halt_by_hand(tab)
  halted = tab.stored(:unsent, "job")
  tab.store(:unsent, "job", offered)
  tab.store(:unsent, "job", halted, is_heard: false)
  tab.click("Begin this batch")
  expect text(tab, ".headline") == "The run is halted"
  expect text(tab, ".toast").contains("nothing was done")
}

test "a tab that shows one halt can't resume from a later one" {
  tab = start_live(steady)
  halt_by_hand(tab)
  first = tab.stored(:unsent, "job")
  resume(tab, "False alarm")
  halt_by_hand(tab)
  second = tab.stored(:unsent, "job")
  tab.store(:unsent, "job", first)
  tab.store(:unsent, "job", second, is_heard: false)
  resume(tab, "Still a false alarm")
  expect text(tab, ".headline") == "The run is halted"
  expect text(tab, ".toast").contains("nothing was done")
}

test "a halt that can't be saved says so, and is saved once there's room" {
  tab = start_live(steady)
  tab.set_storage_full(true)
  halt_by_hand(tab)
  expect text(tab, ".guide .alert").contains("It could forget this halt")
  tab.set_storage_full(false)
  wait(20s)
  expect text(open_tab("/"), ".headline") == "The run is halted"
}

test "there's nothing to halt once no server is waiting or draining" {
  tab = start_live("0:00 0")
  do_batch(tab)
  tab.click("More")
  expect tab.is_disabled(role(:menuitem, "Halt the run"))
}
