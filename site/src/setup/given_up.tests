// What the setup does about a server that the last live run gave up on.
import test_tabs { BrowserTab, open_tab }
import ../steps { end_and_close, report, six_servers, start_live_without_trial, steady, text }

with test_tabs

const warning = "The last live run gave up on c1, but your list would count it as serving."
const advice: Text = "{warning} Write “unknown” for a server that hasn't been mended."

fn give_up_on_c1() -> BrowserTab {
  tab = start_live_without_trial(steady)
  report(tab, "c1", :unknown)
  end_and_close(tab)
  tab
}

fn with_c1(row: Str) -> Text { six_servers.replace("c1,C,100", row) }

test "a file that counts a server that was given up on is warned of, until a live run starts" {
  set_time_limit(2m)
  tab = give_up_on_c1()
  expect tab.value("Servers") == with_c1("c1,C,100,unknown") and text(tab, ".given-up") == ""
  tab.add_file("fleet.csv", "text/csv", six_servers.bytes)
  tab.drop_files("Servers", ["fleet.csv"])
  expect text(tab, ".given-up") == advice
  tab.reload()
  expect text(tab, ".given-up") == advice
  for label in ["Rehearse", "Back to setup", "Start for real"] { tab.click(label) }

  expect text(tab, "dialog").contains(warning)
  tab.click("Cancel")
  expect text(tab, ".given-up") == advice
  for label in ["Start for real", "Start anyway"] { tab.click(label) }

  expect text(tab, ".members .name, .in-service dt + dd") == "a1 | b1 | c1 | 600"
  end_and_close(tab)
  expect tab.value("Servers") == six_servers and text(tab, ".given-up") == ""
  tab.click("Start for real")
  expect text(tab, ".in-service dt + dd") == "600"
}

test "a row that's changed by hand is asked about just when it would count" {
  set_time_limit(2m)
  (row, is_counted) =
    each(("c1,C,100", true), ("C1,C,100,skip", true), ("c1,C,100,down", false), ("", false))
  tab = give_up_on_c1()
  tab.type("Servers", with_c1(row))
  expect text(tab, ".given-up") == if is_counted { advice } else { "" }
  tab.click("Start for real")
  expect text(tab, "dialog").contains(warning) == is_counted
  if is_counted { tab.click("Start anyway") }
  expect text(tab, ".in-service dt + dd") == if is_counted { "600" } else { "500" }
}

test "a yes only covers the servers that its question named" {
  set_time_limit(2m)
  first = start_live_without_trial(steady)
  for name in ["c1", "c2"] { report(first, name, :unknown) }

  end_and_close(first)
  first.type("Servers", "{six_servers},unknown")
  first.click("Start for real")
  expect text(first, "dialog").contains(warning)
  open_tab("/").type("Servers", six_servers)
  first.click("Start anyway")
  expect text(first, ".toast").contains("nothing was done")
  first.click("Start for real")
  expect text(first, "dialog").contains("gave up on c1, c2, but your list would count them")
  first.click("Start anyway")
  expect text(first, ".in-service dt + dd") == "600"
}

test "the warning stays while other lines are wrong, and the example is still asked about" {
  set_time_limit(2m)
  tab = give_up_on_c1()
  tab.type("Servers", "{six_servers}\nd1,D")
  expect text(tab, ".given-up") == advice
  tab.type("Servers", six_servers)
  for label in [
    "Clear Expected traffic",
    "Use the example for Expected traffic",
    "Start for real",
  ] {
    tab.click(label)
  }

  expect text(tab, "dialog").contains(warning)
  tab.click("Start anyway")
  expect text(tab, "dialog").contains("Start with example figures?")
  tab.click("Start anyway")
  expect text(tab, ".in-service dt + dd") == "600"
}
