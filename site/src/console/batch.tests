import test_tabs { css, role, wait }
import ../steps {
  call_off, fill_in_without_trial, go_on, report, rows_under, sleep_through,
  start_live_without_trial, steady, text,
}

with test_tabs

const early_peak = "0:00 240\n9:34 240\n9:35 440\n10:00 440\n10:01 240"

test "a drain that runs toward a peak is held, and the card leads with calling off" {
  tab = start_live_without_trial(early_peak)
  go_on(tab, "Begin this batch")
  wait(7m)
  expect text(tab, ".clock, .held, .finish dt + dd") == "09:07 | 10:32"
  expect tab.is_enabled("They're drained")
  expect text(tab, ".guide footer button") == "They're drained | Call off"
  wait(1m)
  expect text(tab, ".clock, .headline, .finish dt + dd") == "09:08 | Call off batch 1 | 11:10"
  expect text(tab, ".held")
    == "Its restart is held. At 09:35, the other servers would be 250 short of traffic and the reserve."
  expect tab.is_disabled("They're drained") and tab.title().starts_with("Batch 1 is held")
  expect text(tab, ".guide footer button") == "Call off | They're drained"
  expect text(tab, ".guide .primary") == "Call off"
  tab.click(role(:tab, "Schedule"))
  expect tab.has_text(css("tbody tr", showing: "Under way"), "8 min")
  call_off(tab)
  expect text(tab, ".restarted dt + dd, .in-service dt + dd") == "0 of 6 | 600"
  expect text(tab, ".countdown span, .finish dt + dd") == "until the next batch, at 10:01 | 11:10"
}

test "a hold outlasts a reload, and lifts by itself when the peak is over" {
  set_time_limit(2m)
  tab = start_live_without_trial(early_peak)
  go_on(tab, "Begin this batch")
  wait(1h)
  tab.reload()
  expect text(tab, ".clock") == "10:00" and tab.is_disabled("They're drained")
  wait(1m)
  expect text(tab, ".clock, .headline, .held") == "10:01 | Drain 3 servers"
  go_on(tab, "They're drained")
  expect text(tab, ".headline") == "Restart 3 servers"
}

test "a lost server holds the batch, and putting one of the batch back lifts the hold" {
  tab = start_live_without_trial(steady)
  go_on(tab, "Begin this batch")
  report(tab, "a2", :unknown)
  expect text(tab, ".held").contains("At 09:00, the other servers would be 100 short")
  expect tab.is_visible("c1: in the batch, 0% of 100")
  report(tab, "c1", :requeue)
  go_on(tab, "They're drained")
  expect text(tab, ".headline, .held") == "Restart 2 servers" and tab.is_visible("a1 b1")
}

test "Adjust works during a hold, and can lift it" {
  tab = start_live_without_trial(early_peak)
  go_on(tab, "Begin this batch")
  wait(8m)
  tab.click("Adjust")
  tab.type("Warming up", "19")
  expect text(tab, ".headline") == "Call off batch 1"
  tab.click("Apply")
  go_on(tab, "They're drained")
  expect text(tab, ".headline") == "Restart 3 servers"
}

test "a batch that's past its drain goes on, whatever is lost" {
  tab = start_live_without_trial(steady)
  go_on(tab, "Begin this batch")
  go_on(tab, "They're drained")
  report(tab, "a2", :unknown)
  go_on(tab, "They've restarted")
  go_on(tab, "They're back in service")
  expect text(tab, ".restarted dt + dd") == "3 of 6"
}

test "a tab that hasn't heard of a hold can't go on to the restart" {
  tab = start_live_without_trial(steady)
  go_on(tab, "Begin this batch")
  sleep_through(tab, () => report(tab, "a2", :unknown))
  tab.click("They're drained")
  expect text(tab, ".headline") == "Call off batch 1"
  expect text(tab, ".toast").contains("nothing was done")
}

test "the box to copy never breaks a name across lines, and copies every name as it's spelled" {
  set_time_limit(2m)
  names = List.filled_by(12, i => "bid-d{i + 10}")
  tab = fill_in_without_trial("0:00 0")
  tab.type("Servers", names.map(name => "{name},{name},100").join("\n"))
  tab.resize(360, 800)
  tab.click("Start for real")
  go_on(tab, "Begin this batch")
  tab.click("Copy code")
  expect tab.copied() == names.join(" ")
  box = tab.bounding_box(css(".command"))
  words = tab.bounding_boxes(css(".command .word"))
  expect text(tab, ".command") == names.join(" ") and words.size == 12 and words[11].y > words[0].y
  for word in words {
    expect (word.width - words[0].width).abs() < 1.0 and word.x + word.width <= box.x + box.width
  }
}

test "a stuck server keeps its place on the card, and stays out when the batch is called off" {
  set_time_limit(2m)
  tab = start_live_without_trial(steady)
  go_on(tab, "Begin this batch")
  tab.click("b1 is stuck")
  expect text(tab, ".members :is(.name, .badge)") == "a1 | b1 | Left out | c1"
  wait(2m)
  call_off(tab)
  expect text(tab, ".clock, .in-service dt + dd, .failures dt + dd") == "09:02 | 500 | 0"
  expect text(tab, ".headline, .members .name") == "Batch 2: 2 servers | a1 | c1"
  expect rows_under(tab, "Schedule")[0]
    == "09:00 | Batch 1 | 2 min | 3 servers, 300 | Not completed"
}

test "a command may have both kinds of name or neither, and Adjust changes it for good" {
  set_time_limit(2m)
  tab = fill_in_without_trial(steady)
  tab.click("Your commands (optional)")
  tab.type("Drain command", `lb drain {name} --of {names}`)
  tab.type("Restart command", "deploy --drained")
  tab.click("Start for real")
  go_on(tab, "Begin this batch")
  tab.click("Copy code")
  expect tab.copied()
    == "lb drain a1 --of a1 b1 c1\nlb drain b1 --of a1 b1 c1\nlb drain c1 --of a1 b1 c1"
  go_on(tab, "They're drained")
  expect text(tab, ".command") == "deploy --drained"
  for label in ["Adjust", "Your commands (optional)"] { tab.click(label) }

  tab.type("Restart command", `reboot {names}`)
  tab.click("Apply")
  expect text(tab, ".command") == "reboot a1 b1 c1"
  tab.reload()
  expect text(tab, ".command") == "reboot a1 b1 c1"
}
