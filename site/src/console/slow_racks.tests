import test_tabs { BrowserTab, css, open_tab, role, wait }
import ../steps {
  adjust, call_off, do_batch_on_time, fill_in_without_trial, finish_batch, go_on, report, steady,
  text,
}

with test_tabs

const in_service = ".in-service dt + dd"
const finish = ".finish dt + dd"

// The run is live, and has no trial.
fn start_with_slow_racks(racks: Str, traffic: Str, minutes: Str = "40") -> BrowserTab {
  tab = fill_in_without_trial(traffic)
  tab.type("Slow racks", racks)
  tab.type("They warm in", minutes)
  tab.click("Start for real")
  tab
}

test "a slow rack is marked, and its servers are credited over their own time" {
  set_time_limit(2m)
  tab = start_with_slow_racks("C", steady)
  expect text(tab, ".members .name, {finish}") == "a1 | b1 | c1 | 10:30"
  expect text(tab, ".reason").contains("until 09:50, with 0 to spare")
  expect text(tab, ".rack .heading > *") == "A | B | C | 40 min"
  do_batch_on_time(tab)
  wait(8m)
  expect text(tab, ".clock, .headline") == "09:18 | Let them warm up"
  wait(1m)
  expect text(tab, ".clock, .members .name") == "09:19 | a2"
  expect text(tab, ".reason").contains("until 09:49, with 0 to spare")
  wait(2m)
  for label in ["a1: warming, 50% of 100", "b1: warming, 50% of 100", "c1: warming, 25% of 100"] {
    expect tab.is_visible(label)
  }

  expect text(tab, ".clock, {in_service}") == "09:21 | 425"
  tab.press_in(css(".plot"), "right")
  expect text(tab, ".readout > *").starts_with("09:22 | Capacity 337")
  tab.click("c1: warming, 25% of 100")
  expect text(tab, ".standing").ends_with("counts for 25 of its 100.")
  tab.click("Close")
  tab.click(role(:tab, "Servers"))
  expect text(tab, "tbody td").contains("c1 | C | Warming | 25 | 100")
}

test "the run isn't complete, and can't be closed, until the slow servers are warm" {
  set_time_limit(2m)
  tab = start_with_slow_racks("C", "0:00 0")
  do_batch_on_time(tab)
  wait(21m)
  expect text(tab, ".clock, {in_service}") == "09:31 | 500"
  expect tab.count(css("button.is-warming")) == 2
  expect tab.is_visible("c1: warming, 50% of 100") and tab.is_visible("c2: warming, 50% of 100")
  wait(19m)
  expect text(tab, ".clock, .headline, {in_service}")
    == "09:50 | The last servers are warming | 594"
  expect tab.is_disabled("Close this run")
  wait(1m)
  expect text(tab, ".clock, .headline, {in_service}") == "09:51 | The run is complete | 600"
  expect not tab.is_disabled("Close this run")
}

test "a slow server that was stuck climbs from when it's reported back" {
  set_time_limit(2m)
  tab = start_with_slow_racks("C", "0:00 0")
  tab.click("Begin this batch")
  wait(3m)
  tab.click("They're drained")
  tab.click("c1 is stuck")
  wait(5m)
  tab.click("They've restarted")
  wait(2m)
  tab.click("They're back in service")
  wait(10m)
  report(tab, "c1", :restarted)
  wait(21m)
  expect text(tab, ".clock") == "09:41" and tab.is_visible("c1: warming, 50% of 100")
  wait(19m)
  expect tab.is_visible("c1: warming, 97% of 100")
  wait(1m)
  expect text(tab, ".clock") == "10:01" and tab.is_visible("c1: done, 100% of 100")
}

test "a rack that's made slow holds a draining batch that would still be cold at a peak" {
  set_time_limit(2m)
  tab = start_with_slow_racks("", "0:00 240\n9:39 240\n9:40 320\n9:41 240")
  go_on(tab, "Begin this batch")
  adjust(tab, "Slow racks", "C")
  expect text(tab, ".held").contains("At 09:40, the other servers would be 100 short")
  expect tab.is_disabled("They're drained")
  call_off(tab)
  expect text(tab, ".members .name") == "a1 | a2 | b1"
}

test "with no rack that's slower than the rest, the run is as it was" {
  set_time_limit(2m)
  (racks, minutes) = each(("", "40"), ("C", "10"))
  tab = start_with_slow_racks(racks, steady, minutes: minutes)
  expect text(tab, finish) == "10:09"
  expect text(tab, ".rack .slow") == if racks == "" { "" } else { "20 min" }
  do_batch_on_time(tab)
  wait(7m)
  expect text(tab, ".headline") == "Let them warm up"
  wait(1m)
  expect text(tab, ".clock, .members .name, {finish}") == "09:18 | a2 | 10:09"
}

test "Adjust applies at once to slow servers that are already back" {
  set_time_limit(2m)
  tab = start_with_slow_racks("C", "0:00 0")
  do_batch_on_time(tab)
  wait(21m)
  adjust(tab, "They warm in", "80")
  expect text(tab, ".clock, {in_service}, {finish}") == "09:31 | 450 | 10:31"
  tab.reload()
  expect text(tab, ".clock, {in_service}, {finish}") == "09:31 | 450 | 10:31"
  adjust(tab, "Slow racks", "")
  expect text(tab, ".headline, {in_service}") == "The run is complete | 600"
}

const no_such_rack = "“D” isn't one of the fleet's racks."

test "the setup refuses a name that isn't a rack, until it's mended" {
  set_time_limit(2m)
  tab = fill_in_without_trial(steady)
  expect tab.value("Slow racks") == "" and tab.value("They warm in") == "40"
  tab.type("Slow racks", "C, D")
  tab.press("enter")
  tab.reload()
  expect tab.value("Slow racks") == "C, D" and text(tab, ".settings .danger") == no_such_rack
  expect not tab.is_visible("Start for real") and not tab.is_visible("Rehearse")
  expect text(tab, ".empty").ends_with("“Slow racks” names only the fleet's racks.")
  tab.type("Slow racks", " a , C,c,")
  expect text(tab, ".outlook").ends_with("finish at 10:35.")
  tab.click(each("Start for real", "Rehearse"))
  expect text(tab, "{finish}, .rack .heading > *") == "10:35 | A | 40 min | B | C | 40 min"
  tab.click("Adjust")
  expect tab.value("Slow racks") == "A, C"
}

test "Adjust refuses a name that isn't a rack, until it's mended" {
  set_time_limit(2m)
  tab = start_with_slow_racks("C", steady)
  tab.click("Adjust")
  tab.type("Slow racks", "C, D")
  tab.press("enter")
  expect text(tab, ".settings .danger, .outlook") == no_such_rack and tab.is_disabled("Apply")
  tab.type("Slow racks", " a , C,c,")
  expect text(tab, ".settings .danger, .outlook").ends_with("finish at 10:35.")
  tab.click("Apply")
  expect text(tab, finish) == "10:35"
}

test "the slow racks' time is from 1 to 360 minutes, in the setup and in Adjust" {
  set_time_limit(2m)
  (wrong, right, finished) = each(("0", "1", "09:31"), ("361", "360", "15:11"))
  tab = start_with_slow_racks("C", "0:00 0", minutes: wrong)
  expect tab.is_visible("Start for real")
  tab.type("They warm in", "40")
  tab.click("Start for real")
  adjust(tab, "They warm in", wrong)
  expect tab.is_visible("Apply") and text(tab, finish) == "09:51"
  tab.type("They warm in", right)
  tab.click("Apply")
  expect text(tab, finish) == finished
}

test "a form that was left open can't clear the slow racks that another tab has named" {
  set_time_limit(2m)
  first = start_with_slow_racks("", steady)
  first.click("Adjust")
  adjust(open_tab("/"), "Slow racks", "C")
  expect first.is_disabled("Apply") and text(first, finish) == "10:30"
}

test "a slow rack may be named with other spaces than the fleet's" {
  set_time_limit(2m)
  tab = fill_in_without_trial(steady)
  tab.type("Servers", "c1,Row\u{a0}1,100\nc2,Row\u{a0}1,100\nx,X,600,skip")
  tab.type("From one rack", "1")
  tab.type("Slow racks", "row 1")
  tab.click("Start for real")
  expect text(tab, ".members .name") == "c1" and text(tab, ".reason").contains("until 09:50")
}

test "planning at a slower pace keeps the slow racks" {
  set_time_limit(2m)
  tab = fill_in_without_trial("0:00 0")
  tab.type("Largest batch", "1")
  tab.type("Slow racks", "C")
  tab.click("Start for real")
  for _ in 0..3 {
    go_on(tab, "Begin this batch")
    wait(8m)
    finish_batch(tab)
  }

  expect text(tab, ".clock, {finish}") == "09:24 | 10:35"
  tab.click("Plan at that pace")
  expect text(tab, "{finish}, .rack .heading > *") == "10:50 | A | B | C | 40 min"
  tab.click("Adjust")
  expect tab.value("Slow racks") == "C" and tab.value("Draining") == "8"
}
