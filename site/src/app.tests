import test_tabs { css, open_tab, role, wait }
import ./steps {
  close_run, do_batch, fill_in_without_trial, finish_batch, go_on, list_rest_as_exceptions,
  noon_peak, report, save_from_elsewhere, saves_after, sleep_through, start_live_without_trial,
  steady, text,
}

with test_tabs

test "every screen fits a phone" {
  tab = open_tab("/")
  tab.resize(360, 800)
  expect not tab.overflows_horizontally(css("html"))
  tab.click("Rehearse")
  go_on(tab, "Begin this batch")
  for name in ["Racks", "Servers", "Schedule", "Log"] {
    tab.click(role(:tab, name))
    expect not tab.overflows_horizontally(css("html"))
  }
}

test "a tab that hasn't heard of another's step can't confirm the next by mistake" {
  tab = start_live_without_trial(steady)
  go_on(tab, "Begin this batch")
  sleep_through(tab, () => go_on(tab, "They're drained"))
  tab.click("They're drained")
  expect text(tab, ".headline") == "Restart 3 servers"
  expect text(tab, ".toast").contains("nothing was done")
}

test "a question that was left open in one tab can't call off a later batch" {
  first = start_live_without_trial(steady)
  go_on(first, "Begin this batch")
  first.click("Call off")
  second = open_tab("/")
  finish_batch(second)
  wait(8m)
  go_on(second, "Begin this batch")
  first.click("They're serving again")
  expect text(first, ".toast").contains("nothing was done")
  expect text(second, ".headline") == "Drain 1 server"
}

test "a question that was left open in a rehearsal can't act on a live run" {
  first = fill_in_without_trial(steady)
  first.click("Rehearse")
  (clicks, answer, headline) = each(
    (["Begin this batch", "Call off"], "They're serving again", "Drain 3 servers"),
    (["More", "End the run here"], "End the run", "Batch 1: 3 servers"),
  )
  for label in clicks { go_on(first, label) }

  second = open_tab("/")
  second.click("Back to setup")
  second.click("Start for real")
  if clicks.has("Call off") { go_on(second, "Begin this batch") }
  first.click(answer)
  expect text(second, ".headline") == headline
  expect text(first, ".toast").contains("nothing was done")
}

test "a question that was left open about one run can't erase the next" {
  first = start_live_without_trial("0:00 401")
  list_rest_as_exceptions(first)
  first.click("Close this run")
  second = open_tab("/")
  close_run(second)
  second.click("Start for real")
  list_rest_as_exceptions(second)
  first.click("Close it")
  expect text(second, ".headline") == "The run is complete"
}

test "a tab that hasn't heard that a server is draining can't count it as serving" {
  tab = start_live_without_trial(steady)
  report(tab, "a1", :unknown)
  draining = saves_after(tab, () => {
    report(tab, "a1", :requeue)
    go_on(tab, "Begin this batch")
  })

  tab.click("Resolve a1")
  save_from_elsewhere(tab, draining, is_heard: false)
  tab.click("It's serving, and still needs its restart")
  expect text(tab, ".headline, .in-service dt + dd") == "Drain 3 servers | 300"
}

test "retrying a failed save doesn't undo what another tab has saved since" {
  tab = start_live_without_trial(steady)
  warming = saves_after(tab, () => do_batch(tab))
  tab.set_storage_full(true)
  go_on(tab, "Begin this batch")
  expect text(tab, ".headline") == "The run isn't being saved"
  tab.set_storage_full(false)
  save_from_elsewhere(tab, warming, is_heard: each(true, false))
  wait(20s)
  tab.reload()
  expect text(tab, ".headline") == "Let them warm up"
}

test "a fleet of two thousand can be planned" {
  set_time_limit(2m)
  tab = open_tab("/")
  tab.click("Clear Servers")
  tab.paste("Servers", List.filled_by(2000, i => "s{i},r{i / 40},2k").join("\n"))
  tab.click("Rehearse")

  // That's batches of 2 and 4, and 167 more for the rest, of ten minutes each. The trial waits 31
  // minutes, and the last takes 21 to warm.
  expect text(tab, ".finish dd") == "14:02 tomorrow | in 29 h 2 min, 169 more batches"
}

test "clicking at random breaks nothing" {
  set_time_limit(2m)
  tab = fill_in_without_trial(noon_peak)
  tab.type("Trial size", each("0", "2"))
  tab.click(each("Rehearse", "Start for real"))
  tab.run_random_steps(80)
}

// The chart runs from 08:00 to 11:00, and from 200 up to 700.
test "the chart draws each figure where it belongs" {
  tab = start_live_without_trial(steady)
  do_batch(tab)
  wait(18m)
  expect text(tab, ".level") == "200 | 300 | 400 | 500 | 600 | 700"
  expect text(tab, ".hours span") == "08:00 | 09:00 | 10:00 | 11:00"
  lines = ["traffic", "needed", "capacity", "projected"].map(name => {
    points = tab.attribute(css("polyline.{name}"), "points") else ""
    "{points.cut(' ').0} to {points.cut_last(' ').1 else ""}"
  })

  expect lines == [
    "0.00,92.00 to 100.00,92.00",
    "0.00,80.00 to 100.00,80.00",
    "33.33,80.00 to 43.33,29.00",
    "43.33,29.00 to 100.00,20.00",
  ]
  tab.point_at(css(".plot"), tab.bounding_box(css(".plot")).width * 71.0 / 180.0, 20.0)
  expect text(tab, ".readout > *") == "09:11 | Capacity 450 | Needed 300 | Traffic 240"
  expect tab.count(css(".block.past")) == 1 and tab.count(css(".block.planned")) == 2
}

test "the chart shades a pause from its start to its end" {
  tab = start_live_without_trial(noon_peak)
  wait(2h)
  hours = tab.bounding_boxes(css(".hours span")).map(label => label.x + label.width / 2.0)
  expect tab.texts(css(".hours span"))[3..5] == ["11:00", "12:00"]
  pause = tab.bounding_box(css(".pause"))
  expect (pause.x - hours[3]).abs() < 1.0
  expect (pause.width - (hours[4] - hours[3]) * 61.0 / 60.0).abs() < 1.0
}

test "the chart's figures can be read with the keyboard" {
  tab = start_live_without_trial(steady)
  do_batch(tab)
  tab.press_in(css(".plot"), "right")
  tab.press("right")
  expect text(tab, ".readout > *") == "09:02 | Capacity 315 | Needed 300 | Traffic 240"
  tab.press("shift+left")
  expect text(tab, ".readout > *") == "08:32 | Needed 300 | Traffic 240"
  for _ in 0..2 { tab.press("shift+left") }

  expect text(tab, ".readout strong") == "08:00"
  tab.press("tab")
  expect tab.count(css(".readout")) == 0
}
