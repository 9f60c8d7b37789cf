import test_tabs { css, open_tab }

with test_tabs

test "the first screen has an example to try" {
  expect open_tab("/").texts(css(".summary"))
    == ["200 servers in 10 racks, with a capacity of 2.36M.", "Traffic peaks at 2.05M at 13:00."]
}

test "mistakes are listed by line, and the text outlasts a reload" {
  tab = open_tab("/")
  tab.type("Servers", "a,A,5\nb,A\na,B,5")
  tab.reload()
  expect tab.texts(css(".problems li"))
    == ["Line 2: Give a name, a rack and a capacity.", "Line 3: a is already on line 1."]
}

test "a file can be dropped in, cleared, and replaced by the example" {
  tab = open_tab("/")
  tab.add_file("fleet.csv", "text/csv", "a,A,5k\nb,A,7k,down".bytes)
  tab.drop_files("Servers", ["fleet.csv"])
  expect tab.is_visible("2 servers in 1 rack, with a capacity of 12k.")
  expect tab.is_visible("1 is in an unknown state, and will count for nothing.")
  tab.click("Clear Servers")
  tab.click("Use the example for Servers")
  expect tab.value("Servers") == example.fleet_text
}
