import test_tabs { TabStorageArea, css, open_tab, wait }
import ../steps {
  fill_in_without_trial, save_from_elsewhere, saves_of, six_servers, start_live_without_trial,
  steady, text,
}

with test_tabs

test "the first screen has an example to try" {
  expect open_tab("/").texts(css(".summary"))
    == ["200 servers in 10 racks, with a capacity of 2.36M.", "Traffic peaks at 2.05M at 13:00."]
}

test "mistakes are listed by line, and the text outlasts a reload" {
  tab = open_tab("/")
  tab.type("Servers", "a,A,5\nb,A\na,B,5")
  tab.reload()
  expect tab.texts(css(".problems li"))
    == ["Line 2: Give a name, a rack and a capacity.", "Line 3: a is already on line 1."]
}

test "a file can be dropped in, cleared, and replaced by the example" {
  tab = open_tab("/")
  tab.add_file("fleet.csv", "text/csv", "a,A,5k\nb,A,7k,down".bytes)
  tab.drop_files("Servers", ["fleet.csv"])
  expect tab.is_visible("2 servers in 1 rack, with a capacity of 12k.")
  expect tab.is_visible("1 is in an unknown state, and will count for nothing.")
  tab.click("Clear Servers")
  tab.click("Use the example for Servers")
  expect tab.value("Servers") == example.fleet_text
}

test "the plan follows the servers, the reserve and the starting time" {
  tab = open_tab("/")
  tab.type("Servers", "a,A,100\nb,B,100")
  tab.type("Expected traffic", "0:00 50")

  // One goes at 09:00 and is back at 09:10. It has the 58 that are needed at 09:23, so the other is
  // back at 09:33.
  expect tab.texts(css(".outlook")) == ["From 09:00, it would take 2 batches, and finish at 09:54."]
  tab.type("Try it from", "23:30")
  expect tab.has_text(css(".outlook"), "finish at 00:24 tomorrow.")
  tab.type("Reserve", "101")
  expect tab.has_text(css(".outlook"), "2 servers couldn't be spared at any time of day.")
  tab.type("Servers", "a,A,100\nb,B")
  expect tab.count(css(".outlook")) == 0
}

test "the plan for two thousand servers follows their slow racks" {
  set_time_limit(10m)
  (slow_count, slow_minutes, finish) =
    each((0, 40, "14:02"), (5, 40, "14:22"), (5, 10, "14:02"), (25, 90, "16:02"))
  tab = open_tab("/")

  // With the servers given last, the large plan is only made once.
  tab.click("Clear Servers")
  tab.type("Slow racks", List.filled_by(slow_count, i => "r{i + 1}").join(", "))
  tab.type("They warm in", "{slow_minutes}")
  servers = List.filled_by(2000, i => "s{i}, r{i / 40}, {1500 + i % 3 * 500}")
  tab.paste("Servers", servers.join("\n"))
  expect text(tab, ".outlook")
    == "From 09:00, it would take 169 batches, and finish at {finish} tomorrow."
}

test "a real run doesn't start on a bad setting, or unasked on the example" {
  tab = open_tab("/")
  tab.type("Warming up", each("0", "", "soon"))
  tab.click("Start for real")
  expect not tab.is_visible("Start anyway")
  tab.type("Warming up", "20")
  tab.click("Start for real")
  tab.click("Start anyway")
  expect tab.is_visible("Batch 1: 2 servers")
}

test "a saved run that can't be read is reported" {
  tab = open_tab("/")
  tab.store(:unsent, "job", `{"job":{"session":7}}`)
  expect tab.has_text(css(".alert"), "A saved run couldn't be read.")
}

test "a setting typed in an older tab doesn't erase the servers that were pasted in another" {
  older = open_tab("/")
  tab = open_tab("/")
  tab.type("Servers", "a,A,5")
  older.type("Checking", "3")
  tab.reload()
  expect tab.value("Servers") == "a,A,5"
}

const edits: List<(Text, Text)> = [
  ("Servers", "a,A,5"), ("Expected traffic", "0:00 1"), ("Reserve", "7"), ("Halt after", "7"),
  ("Drain command", "off"), ("Slow racks", "A"),
]

test "an edit keeps what another tab saved in the rest of the form, heard of or not" {
  set_time_limit(2m)
  tab = open_tab("/")
  tab.click("Your commands (optional)")
  untouched = saves_of(tab)
  for (label, typed) in edits { tab.type(label, typed) }

  theirs = saves_of(tab)
  is_heard = each(true, false)
  for (edited, _) in edits {
    save_from_elsewhere(tab, untouched, is_heard: true)
    save_from_elsewhere(tab, theirs, is_heard: is_heard)
    tab.type(edited, "9")
    tab.reload()
    tab.click("Your commands (optional)")
    for (label, typed) in edits {
      expect tab.value(label) == if label == edited { "9" } else { typed }
    }
  }
}

test "the form follows another tab, so that a run starts from the latest figures" {
  older = open_tab("/")
  open_tab("/").type("Reserve", "40")
  expect older.value("Reserve") == "40"
}

test "the form can be filled in while it can't be saved" {
  tab = open_tab("/")
  tab.set_storage_full(true)
  tab.type("Servers", "a,A,5")
  tab.type("Reserve", "40")
  expect tab.value("Servers") == "a,A,5" and tab.value("Reserve") == "40"
}

test "the form says that a skipped server still counts" {
  tab = open_tab("/")
  tab.type("Servers", "a,A,5,skip\nb,A,5,skip\nc,A,5")
  expect tab.has_text(css("p.warning"), "2 are marked skip, and will count in full.")
}

test "a first server that's named like a heading is refused for its capacity, and not dropped" {
  tab = open_tab("/")
  tab.type("Expected traffic", "0:00 240")
  tab.type("Servers", "host,A,12.000\na2,A,100\nb1,B,100")
  expect tab.texts(css(".problems li"))
    == ["Line 1: “12.000” isn't a capacity, such as 12000 or 12k."]
  expect not tab.is_visible("Start for real") and not tab.is_visible("Rehearse")
  tab.type("Servers", "host,rack,capacity\na2,A,100\nb1,B,100")
  expect tab.is_visible("2 servers in 2 racks, with a capacity of 200.")
  expect tab.count(css(".problems li")) == 0 and tab.is_visible("Start for real")
}

test "the form says how many rows are unknown for want of a state, and why" {
  (state, warnings, in_service) = each(
    (
      ",up",
      "2 are in an unknown state, and will count for nothing. 2 rows have no state. That means unknown here, since another row says that its server is up. ",
      "200",
    ),
    ("", "", "400"),
  )
  tab = open_tab("/")
  tab.type("Servers", "a1,A,100{state}\na2,A,100\nb1,B,100,\nb2,B,100,skip")
  tab.type("Expected traffic", "0:00 240")
  expect tab.texts(css("p.warning")).join(" ").starts_with("{warnings}1 is marked skip")
  tab.click("Start for real")
  expect tab.texts(css(".in-service dt + dd")) == [in_service]
}

test "the plan follows the trial's settings, which have their bounds" {
  tab = open_tab("/")
  tab.type("Try it from", "02:00")
  expect tab.texts(css(".outlook"))
    == ["From 02:00, it would take 19 batches, and finish at 06:02."]
  tab.type("Watch for", "0")
  expect tab.has_text(css(".outlook"), "finish at 05:52.")
  (label, wrong) = each(("Watch for", "361"), ("Trial size", "-1"), ("Halt after", "-1"))
  tab.type(label, wrong)
  tab.click("Rehearse")
  expect tab.is_visible("Start for real")
}

fn traffic_with(third_line: Str) -> Text { "0:00,240\n8:00,240\n{third_line}\n10:00,240" }

test "a forecast whose peak is a spreadsheet's error is refused, in the setup and in Adjust" {
  set_time_limit(2m)
  refusal = "Line 3: “#REF!” can't begin a row. For a comment, put a space after the first #."
  tab = fill_in_without_trial(traffic_with("#REF!,480"))
  expect tab.texts(css(".problems li")) == [refusal] and not tab.is_visible("Start for real")
  tab.type("Expected traffic", steady)
  for label in ["Start for real", "Adjust"] { tab.click(label) }

  tab.type("Expected traffic", traffic_with("#REF!,480"))
  expect tab.texts(css(".problems li")) == [refusal] and tab.is_disabled("Apply")
}

test "a peak brings a pause, unless it's in a comment" {
  set_time_limit(2m)
  (third_line, shown) = each(
    ("9:00,480", "20 min until the next batch, at 09:20"),
    ("# 9:00,480", "a1 | b1 | c1"),
    ("#", "a1 | b1 | c1"),
  )
  expect text(start_live_without_trial(traffic_with(third_line)), ".countdown, .members .name")
    == shown
}

test "a broken seventh row is refused" {
  set_time_limit(2m)
  tab = open_tab("/")
  for row in ["#N/A,C,100", "#d1,D,100", "d1,D,12,5k", "d1 rack 7 12k"] {
    tab.type("Servers", "{six_servers}\n{row}")
    expect tab.has_text(css(".problems li"), "Line 7: ") and not tab.is_visible("Start for real")
  }
}

// The fields are found on the page, so that one that's added later is tried too.
test "every field outlasts a crash, even if it couldn't be saved at first" {
  set_time_limit(2m)
  tab = open_tab("/")
  tab.click("Your commands (optional)")
  fields = tab.texts(css("label")).map(label => css("label", text: label))
  focused = css(":focus")
  tab.set_storage_full(each(false, true))
  for label in ["Servers", "Expected traffic"] { tab.type(label, "7") }

  var typed = List<Text>()
  for field in fields {
    tab.click(field)
    typed.push(if tab.attribute(focused, "type") == "time" { "07:00" } else { "7" })
    tab.type(focused, typed[typed.size - 1])
  }

  tab.set_storage_full(false)
  wait(20s)

  // A crash can take what's in any area but `:unsent`.
  for area in [TabStorageArea.local, :session, :device, :tab] {
    for key in tab.stored_keys(area) { tab.store(area, key, none, is_heard: false) }
  }

  tab.reload()
  tab.click("Your commands (optional)")
  expect tab.value("Servers") == "7" and tab.value("Expected traffic") == "7"
  expect not fields.is_empty()
  for i, field in fields {
    tab.click(field)
    expect tab.value(focused) == typed[i]
  }
}

test "Enter in the restart command or the reserve starts nothing" {
  set_time_limit(2m)
  tab = fill_in_without_trial(steady)
  tab.click("Your commands (optional)")
  tab.type("Restart command", `ssh {name} sudo reboot`)
  tab.press_in(each("Restart command", "Reserve"), "enter")
  expect tab.is_visible("Start for real")
}

// The fields are found on the page, so that one that's added later is tried too.
test "Enter starts nothing in any field of the setup" {
  set_time_limit(2m)
  tab = fill_in_without_trial(steady)
  tab.click("Your commands (optional)")
  labels = tab.texts(css("label"))
  expect labels.size == tab.count(css("input:not([type=file])")) and not labels.is_empty()
  for label in labels {
    tab.click(css("label", text: label))
    expect tab.count(css("input:focus")) == 1
    tab.press("enter")
    expect tab.is_visible("Start for real")
  }
}

test "a rack that's written with other spaces is refused" {
  set_time_limit(2m)
  tab = fill_in_without_trial(steady)
  tab.type("Servers", "c1,Row 1,100\nc2,Row{each("  ", "\u{a0}")}1,100\nx,X,600,skip")
  expect text(tab, ".problems li").starts_with("Line 2: ")
  expect text(tab, ".problems li").contains("spaces") and not tab.is_visible("Start for real")
}

test "the plan is given from the time to try and from now, even with nothing to restart" {
  set_time_limit(2m)
  tab = fill_in_without_trial(steady)
  tab.type("Try it from", "02:00")
  expect tab.texts(css(".outlook, .from-now")) == [
    "From 02:00, it would take 4 batches, and finish at 03:09.",
    "From now, it would take 4 batches, and finish at 10:09.",
  ]
  tab.type("Servers", "a1,A,400,skip")
  expect tab.texts(css(".outlook, .from-now")) == [
    "From 02:00, there would be no batch left to begin.",
    "From now, there would be no batch left to begin.",
  ]
  tab.click("Start for real")
  expect text(tab, ".headline, .account dd") == "The run is complete | 0 | 1"
}

test "a file that isn't plain text is refused, and the list stays" {
  tab = fill_in_without_trial(steady)
  tab.add_file("fleet.csv", "text/csv", [0xff, 0xfe, 0x61, 0x00])
  tab.drop_files("Servers", ["fleet.csv"])
  expect text(tab, ".toast").contains("That file isn't plain text.")
  expect tab.value("Servers") == six_servers
}

test "only the first four mistakes are listed, and the rest are counted" {
  tab = open_tab("/")
  tab.type("Servers", six_servers.replace(",100", ""))
  listed = List.filled_by(4, i => "Line {i + 1}: Give a name, a rack and a capacity.")
  expect tab.texts(css(".problems li")) == listed + ["And 2 more."]
}

test "a signed whole number in the fourth cell is refused, and any other signed text is a state" {
  set_time_limit(2m)
  tab = open_tab("/")
  tab.type("Servers", "{six_servers}\nd1,D,100,+5")
  expect text(tab, ".problems li")
    == "Line 7: There's a number too many. Write 12000, and not 12,000."
  tab.type("Servers", "{six_servers}\nd1,D,100,-5k")
  expect text(tab, ".problems li") == ""
  expect tab.is_visible("1 is in an unknown state, and will count for nothing.")
}
