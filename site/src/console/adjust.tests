import test_tabs { open_tab }
import ../steps {
  adjust, do_batch, report, start_live_with_trial, start_live_without_trial, steady, text,
}

with test_tabs

test "a new forecast and reserve change the offer" {
  tab = start_live_without_trial(steady)
  tab.click("Adjust")
  tab.type("Expected traffic", "0:00 300")
  tab.type("Reserve", "70")
  expect text(tab, ".outlook")
    == "With these figures, 6 servers couldn't be spared at any time of day."
  tab.type("Reserve", "50")
  tab.click("Apply")
  expect text(tab, ".headline, .needed-now dt + dd") == "Batch 1: 1 server | 450"
  tab.click("Adjust")
  expect tab.value("Expected traffic") == "0:00 300"
}

test "changes that are wrong or canceled do nothing" {
  tab = start_live_without_trial(steady)
  adjust(tab, "Reserve", "-5")
  tab.type("Reserve", "90")
  tab.type("Expected traffic", "noon 300")
  expect tab.is_disabled("Apply")
  tab.click("Cancel")
  expect text(tab, ".headline") == "Batch 1: 3 servers"
  tab.click("Adjust")
  expect tab.value("Reserve") == "25"
}

test "a form that was left open can't bring back a forecast that another tab has replaced" {
  set_time_limit(2m)
  first = start_live_without_trial(steady)
  first.click("Adjust")
  second = open_tab("/")
  adjust(second, "Expected traffic", "0:00 400")
  first.type("Checking", "3")
  first.press("enter")
  expect text(second, ".headline, .needed-now dt + dd") == "Batch 1: 1 server | 500"
  expect text(first, "dialog .alert").starts_with("The plan has been changed in another tab")
}

test "a form that was left open still applies after another tab's step" {
  set_time_limit(2m)
  first = start_live_without_trial(steady)
  first.click("Adjust")
  first.type("Reserve", "10")
  open_tab("/").click("Begin this batch")
  first.click("Apply")
  expect text(first, ".headline, .needed-now dt + dd") == "Drain 3 servers | 264"
}

test "the watch and the limit can be changed, but not the trial size" {
  tab = start_live_with_trial(steady)
  do_batch(tab)
  tab.click("Adjust")
  expect tab.value("Trial size") == "2" and tab.is_disabled("Trial size")
  tab.type("Watch for", "60")
  tab.type("Halt after", "0")
  expect text(tab, ".outlook").ends_with("finish at 11:10.")
  tab.click("Apply")
  expect text(tab, ".countdown span, .failures dd")
    == "until you can approve, at 10:21 | 0 | no limit"
}

test "a limit that the failures have reached halts the run, and the form says so first" {
  tab = start_live_without_trial(steady)
  do_batch(tab)
  expect tab.is_visible("a1: warming, 0% of 100")
  report(tab, "a1", :stuck)
  expect text(tab, ".failures dd") == "1 | halts at 5"
  tab.click("Adjust")
  tab.type("Halt after", "1")
  expect text(tab, ".outlook") == "With these figures, the run would be halted until you resume it."
  tab.click("Apply")
  expect text(tab, ".reason")
    == "The run halted at its limit of 1 failure. Failed in this round: a1."
}

test "a form that was left open can't bring back a limit that another tab has changed" {
  set_time_limit(2m)
  first = start_live_without_trial(steady)
  first.click("Adjust")
  second = open_tab("/")
  adjust(second, "Halt after", "1")
  expect first.is_disabled("Apply")
}
