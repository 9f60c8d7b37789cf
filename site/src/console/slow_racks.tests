import test_tabs { BrowserTab, css, open_tab, wait }
import ./steps { do_batch_on_time, fill_in, go_on, steady, text }

with test_tabs

const in_service = ".in-service dt + dd"
const finish = ".finish dt + dd"

fn start_with_slow(racks: Str, traffic: Str, minutes: Str = "40") -> BrowserTab {
  tab = fill_in(traffic)
  tab.type("Slow racks", racks)
  tab.type("They warm in", minutes)
  tab.click("Start for real")
  tab
}

fn adjust(tab: BrowserTab, label: Str, value: Str) {
  tab.click("Adjust")
  tab.type(label, value)
  tab.click("Apply")
}

test "with no rack that's slower than the rest, the run is as it was" {
  set_time_limit(2m)
  (racks, minutes) = each(("", "40"), ("C", "10"))
  tab = start_with_slow(racks, steady, minutes: minutes)
  expect text(tab, finish) == "10:09"
  do_batch_on_time(tab)
  wait(7m)
  expect text(tab, ".headline") == "Let them warm up"
  wait(1m)
  expect text(tab, ".clock, .members .name, {finish}") == "09:18 | a2 | 10:09"
}

test "Adjust applies at once to slow servers that are already back" {
  set_time_limit(2m)
  tab = start_with_slow("C", "0:00 0")
  do_batch_on_time(tab)
  wait(21m)
  adjust(tab, "They warm in", "80")
  expect text(tab, ".clock, {in_service}, {finish}") == "09:31 | 450 | 10:31"
  tab.reload()
  expect text(tab, ".clock, {in_service}, {finish}") == "09:31 | 450 | 10:31"
  adjust(tab, "Slow racks", "")
  expect text(tab, ".headline, {in_service}") == "The run is complete | 600"
}

const no_such_rack = "“D” isn't one of the fleet's racks."

test "the setup refuses a name that isn't a rack, until it's mended" {
  set_time_limit(2m)
  tab = fill_in(steady)
  expect tab.value("Slow racks") == "" and tab.value("They warm in") == "40"
  tab.type("Slow racks", "C, D")
  tab.press("enter")
  tab.reload()
  expect tab.value("Slow racks") == "C, D" and text(tab, ".settings .danger") == no_such_rack
  expect not tab.is_visible("Start for real") and not tab.is_visible("Rehearse")
  expect text(tab, ".empty").ends_with("“Slow racks” names only the fleet's racks.")
  tab.type("Slow racks", " a , C,c,")
  expect text(tab, ".outlook").ends_with("finish at 10:35.")
  tab.click(each("Start for real", "Rehearse"))
  expect text(tab, finish) == "10:35"
  tab.click("Adjust")
  expect tab.value("Slow racks") == "A, C"
}

test "Adjust refuses a name that isn't a rack, until it's mended" {
  set_time_limit(2m)
  tab = start_with_slow("C", steady)
  tab.click("Adjust")
  tab.type("Slow racks", "C, D")
  tab.press("enter")
  expect text(tab, ".settings .danger, .outlook") == no_such_rack and tab.is_disabled("Apply")
  tab.type("Slow racks", " a , C,c,")
  expect text(tab, ".settings .danger, .outlook").ends_with("finish at 10:35.")
  tab.click("Apply")
  expect text(tab, finish) == "10:35"
}

test "the slow racks' time is from 1 to 360 minutes, in the setup and in Adjust" {
  set_time_limit(2m)
  (wrong, right, finished) = each(("0", "1", "09:31"), ("361", "360", "15:11"))
  tab = start_with_slow("C", "0:00 0", minutes: wrong)
  expect tab.is_visible("Start for real")

  // The page quotes the refused entry in a notice, which would cover the buttons of Adjust.
  tab.click("Dismiss")
  tab.type("They warm in", "40")
  tab.click("Start for real")
  adjust(tab, "They warm in", wrong)
  expect tab.is_visible("Apply") and text(tab, finish) == "09:51"
  tab.type("They warm in", right)
  tab.click("Apply")
  expect text(tab, finish) == finished
}

test "a form that was left open can't clear the slow racks that another tab has named" {
  set_time_limit(2m)
  first = start_with_slow("", steady)
  first.click("Adjust")
  adjust(open_tab("/"), "Slow racks", "C")
  expect first.is_disabled("Apply") and text(first, finish) == "10:30"
}
