import test_tabs { css, open_blank_tab, wait }
import ../steps {
  call_off, fill_in_without_trial, finish_batch, go_on, report, start_live_without_trial, text,
}

with test_tabs

test "a batch that overruns toward a peak gets a warning, and can be called off" {
  tab = start_live_without_trial("0:00 240\n9:34 240\n9:35 280\n9:36 440\n10:00 440\n10:01 240")
  go_on(tab, "Begin this batch")
  expect text(tab, ".shortfall, .peak-ahead")
    == "A traffic peak is coming. Expect a pause from 09:10 to 10:01."

  // The peak needs 250 of the batch's 300 by 09:36. So it has to be back by 09:18, and drained by
  // 09:11.
  wait(11m)
  expect text(tab, ".shortfall") == ""
  wait(1m)
  expect text(tab, ".shortfall").starts_with("From 09:36, ")
  wait(23m)
  expect text(tab, ".shortfall") == "The reserve is 50 short. You can still call this batch off."
  wait(1m)
  expect text(tab, ".shortfall").starts_with("Capacity is 140 below the forecast traffic itself.")
  call_off(tab)
  expect text(tab, ".shortfall, .in-service dd") == "600 | 50 to spare"
}

test "a peak that a lost server will leave short is announced at once, and stops no offer" {
  tab = start_live_without_trial("0:00 240\n11:00 240\n11:01 440\n11:30 470\n12:00 440\n12:01 240")
  expect text(tab, ".shortfall, .short-peak") == ""
  report(tab, "a1", :unknown)
  warning = text(tab, ".short-peak")
  expect warning.starts_with(
    "Capacity will be short of traffic and the reserve from 11:01, and by 88 at 11:30. "
  )
  expect text(tab, ".shortfall, .members .name") == "b1 | c1"
  report(tab, "a1", :give_up)
  expect text(tab, ".short-peak") == warning
  wait(91m)
  expect text(tab, ".short-peak") == warning and text(tab, ".shortfall").starts_with("From 11:01, ")
  wait(90m)
  expect text(tab, ".short-peak").contains("from 11:01 tomorrow, and by 88 at 11:30 tomorrow.")
  report(tab, "a1", :requeue)
  expect text(tab, ".shortfall, .short-peak") == ""
}

test "the warning for a day ahead comes below a held batch's card" {
  tab = start_live_without_trial("0:00 240\n11:00 240\n11:01 440\n12:00 440\n12:01 240")
  go_on(tab, "Begin this batch")
  report(tab, "a2", :unknown)
  expect tab.count(css(".shortfall + .guide:has(.held) + .short-peak")) == 1
}

test "a slower pace can be adopted" {
  tab = fill_in_without_trial("0:00 0")
  tab.type("Largest batch", "1")
  tab.click("Start for real")
  for _ in 0..3 {
    go_on(tab, "Begin this batch")
    wait(8m)
    finish_batch(tab)
  }

  expect text(tab, ".pace")
    == "Steps have been running over. Allowing for that, a batch would be out for 15 min, and not 10 min."
  expect text(tab, ".finish dt + dd") == "10:15"
  tab.click("Plan at that pace")
  expect text(tab, ".pace, .finish dt + dd") == "10:30"
}

test "a live run says when the device's clock has left its own" {
  (start, zone, news) = each(
    ("Start for real", "Europe/Paris", "This device's clock now says 10:00"),
    ("Start for real", "Atlantic/Azores", "This device's clock now says 08:00"),
    ("Start for real", "Europe/London", ""),
    ("Rehearse", "Europe/Paris", ""),
  )
  fill_in_without_trial("0:00 0").click(start)
  tab = open_blank_tab()
  tab.set_time_zone(zone)
  tab.visit("/")
  expect text(tab, ".clock") == "09:00" and text(tab, ".clock-change").cut(',').0 == news
}
