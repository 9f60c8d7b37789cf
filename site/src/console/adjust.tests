import test_tabs { open_tab }
import ./steps { start_live, steady, text }

with test_tabs

test "a new forecast and reserve change the offer" {
  tab = start_live(steady)
  tab.click("Adjust")
  tab.type("Expected traffic", "0:00 300")
  tab.type("Reserve", "70")
  expect text(tab, ".outlook")
    == "With these figures, 6 servers couldn't be spared at any time of day."
  tab.type("Reserve", "50")
  tab.click("Apply")
  expect text(tab, ".headline, .needed-now dt + dd") == "Batch 1: 1 server | 450"
  tab.click("Adjust")
  expect tab.value("Expected traffic") == "0:00 300"
}

test "changes that are wrong or canceled do nothing" {
  tab = start_live(steady)
  tab.click("Adjust")
  tab.type("Reserve", "-5")
  tab.click("Apply")
  tab.type("Reserve", "90")
  tab.type("Expected traffic", "noon 300")
  expect tab.is_disabled("Apply")
  tab.click("Cancel")
  expect text(tab, ".headline") == "Batch 1: 3 servers"
  tab.click("Adjust")
  expect tab.value("Reserve") == "25"
}

test "a form that was left open can't bring back a forecast that another tab has replaced" {
  first = start_live(steady)
  first.click("Adjust")
  second = open_tab("/")
  second.click("Adjust")
  second.type("Expected traffic", "0:00 400")
  second.click("Apply")
  first.type("Checking", "3")
  first.press("enter")
  expect text(second, ".headline, .needed-now dt + dd") == "Batch 1: 1 server | 500"
  expect text(first, "dialog .alert").starts_with("The plan has been changed in another tab")
}

test "a form that was left open still applies after another tab's step" {
  first = start_live(steady)
  first.click("Adjust")
  first.type("Reserve", "10")
  open_tab("/").click("Begin this batch")
  first.click("Apply")
  expect text(first, ".headline, .needed-now dt + dd") == "Drain 3 servers | 264"
}
