import test_tabs { css, wait }
import ../steps { do_batch, noon_peak, start_live_without_trial, steady, text }

with test_tabs

// The chart runs from 08:00 to 11:00, and from 200 up to 700.
test "the chart draws each figure where it belongs" {
  tab = start_live_without_trial(steady)
  do_batch(tab)
  wait(18m)
  expect text(tab, ".level") == "200 | 300 | 400 | 500 | 600 | 700"
  expect text(tab, ".hours span") == "08:00 | 09:00 | 10:00 | 11:00"
  lines = ["traffic", "needed", "capacity", "projected"].map(name => {
    points = tab.attribute(css("polyline.{name}"), "points") else ""
    "{points.cut(' ').0} to {points.cut_last(' ').1 else ""}"
  })

  expect lines == [
    "0.00,92.00 to 100.00,92.00",
    "0.00,80.00 to 100.00,80.00",
    "33.33,80.00 to 43.33,29.00",
    "43.33,29.00 to 100.00,20.00",
  ]
  tab.point_at(css(".plot"), tab.bounding_box(css(".plot")).width * 71.0 / 180.0, 20.0)
  expect text(tab, ".readout > *") == "09:11 | Capacity 450 | Needed 300 | Traffic 240"
  expect tab.count(css(".block.past")) == 1 and tab.count(css(".block.planned")) == 2
}

test "the chart shades a pause from its start to its end" {
  tab = start_live_without_trial(noon_peak)
  wait(2h)
  hours = tab.bounding_boxes(css(".hours span")).map(label => label.x + label.width / 2.0)
  expect tab.texts(css(".hours span"))[3..5] == ["11:00", "12:00"]
  pause = tab.bounding_box(css(".pause"))
  expect (pause.x - hours[3]).abs() < 1.0
  expect (pause.width - (hours[4] - hours[3]) * 61.0 / 60.0).abs() < 1.0
}

test "the chart's figures can be read with the keyboard" {
  tab = start_live_without_trial(steady)
  do_batch(tab)
  tab.press_in(css(".plot"), "right")
  tab.press("right")
  expect text(tab, ".readout > *") == "09:02 | Capacity 315 | Needed 300 | Traffic 240"
  tab.press("shift+left")
  expect text(tab, ".readout > *") == "08:32 | Needed 300 | Traffic 240"
  for _ in 0..2 { tab.press("shift+left") }

  expect text(tab, ".readout strong") == "08:00"
  tab.press("tab")
  expect tab.count(css(".readout")) == 0
}
