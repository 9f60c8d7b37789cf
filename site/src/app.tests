import test_tabs { css, open_tab, role }
import ./steps { fill_in_without_trial, go_on, noon_peak, steady, text }

with test_tabs

test "every screen fits a phone" {
  tab = open_tab("/")
  tab.resize(360, 800)
  expect not tab.overflows_horizontally(css("html"))
  tab.click("Rehearse")
  go_on(tab, "Begin this batch")
  for name in ["Racks", "Servers", "Schedule", "Log"] {
    tab.click(role(:tab, name))
    expect not tab.overflows_horizontally(css("html"))
  }
}

test "a fleet of two thousand can be planned" {
  set_time_limit(2m)
  tab = open_tab("/")
  tab.click("Clear Servers")
  tab.paste("Servers", List.filled_by(2000, i => "s{i},r{i / 40},2k").join("\n"))
  tab.click("Rehearse")

  // That's batches of 2 and 4, and 167 more for the rest, of ten minutes each. The trial waits 31
  // minutes, and the last takes 21 to warm.
  expect text(tab, ".finish dd") == "14:02 tomorrow | in 29 h 2 min, 169 more batches"
}

test "clicking at random breaks nothing" {
  set_time_limit(2m)
  tab = fill_in_without_trial(noon_peak)
  tab.type("Trial size", each("0", "2"))
  tab.click(each("Rehearse", "Start for real"))
  tab.run_random_steps(80)
}

test "a run or a rehearsal opens at the top of the page" {
  set_time_limit(2m)
  tab = fill_in_without_trial(steady)
  tab.resize(390, 400)
  start = each("Rehearse", "Start for real")
  tab.focus(start)
  expect tab.bounding_box(css("h1")).y < 0.0
  tab.click(start)
  expect tab.bounding_box(css(".top")).y == 0.0
}
