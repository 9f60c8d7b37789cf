import test_tabs { css, open_tab, role }
import ./steps { do_batch, fill_in_without_trial, go_on, noon_peak, steady, text }

with test_tabs

test "every screen fits a phone" {
  tab = open_tab("/")
  tab.resize(360, 800)
  expect not tab.overflows_horizontally(css("html"))
  tab.click("Rehearse")
  go_on(tab, "Begin this batch")
  for name in ["Racks", "Servers", "Schedule", "Log"] {
    tab.click(role(:tab, name))
    expect not tab.overflows_horizontally(css("html"))
  }
}

test "a fleet of two thousand can be planned" {
  set_time_limit(2m)
  tab = open_tab("/")
  tab.click("Clear Servers")
  tab.paste("Servers", List.filled_by(2000, i => "s{i},r{i / 40},2k").join("\n"))
  tab.click("Rehearse")

  // That's batches of 2 and 4, and 167 more for the rest, of ten minutes each. The trial waits 31
  // minutes, and the last takes 21 to warm.
  expect text(tab, ".finish dd") == "14:02 tomorrow | in 29 h 2 min, 169 more batches"
}

test "clicking at random breaks nothing" {
  set_time_limit(2m)
  tab = fill_in_without_trial(noon_peak)
  tab.type("Trial size", each("0", "2"))
  tab.click(each("Rehearse", "Start for real"))
  tab.run_random_steps(80)
}

test "a run or a rehearsal opens at the top of the page" {
  set_time_limit(2m)
  tab = fill_in_without_trial(steady)
  tab.resize(390, 400)
  start = each("Rehearse", "Start for real")
  tab.focus(start)
  expect tab.bounding_box(css("h1")).y < 0.0
  tab.click(start)
  expect tab.bounding_box(css(".top")).y == 0.0
}

test "the example in README.md works as shown" {
  set_time_limit(2m)
  tab = open_tab("/")
  tab.type("Servers", "a1, A, 100\na2, A, 100\nb1, B, 100\nb2, B, 100\nc1, C, 100\nc2, C, 100")
  tab.type("Expected traffic", "0:00, 240")
  expect text(tab, "p.warning").starts_with("There are no figures between")
  tab.type("Reserve", "25")
  expect text(tab, ".outlook") == "From 09:00, it would take 3 batches, and finish at 10:30."
  tab.click("Rehearse")
  expect text(tab, ".members .name, .needed-now dt + dd") == "a1 | b1 | 300"
  do_batch(tab)
  for label in ["Skip the wait", "Approve"] { go_on(tab, label) }

  expect text(tab, ".clock, .members .name") == "09:41 | a2 | b2 | c1"
  do_batch(tab)
  tab.click("Skip the wait")
  expect text(tab, ".clock, .members .name") == "09:59 | c2"
  do_batch(tab)
  tab.click("Skip the wait")
  expect text(tab, ".clock, .headline") == "10:30 | The run is complete"
  expect tab.is_visible("Download the report")
}
