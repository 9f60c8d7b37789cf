// Steps that the page's tests share. A test's clock starts at 09:00.
import test_tabs { BrowserTab, css, open_blank_tab, role, wait }

pub const steady = "0:00 240"
pub const noon_peak = "0:00 240\n11:00 240\n11:01 440\n12:00 460\n12:01 240"

pub const six_servers = "a1,A,100\na2,A,100\nb1,B,100\nb2,B,100\nc1,C,100\nc2,C,100"

// There are six servers of 100, and the reserve is a quarter. So steady traffic needs three of
// them. The trial has its default size, which is 2.
pub fn fill_in_with_trial(traffic: Str, zone: Str = "UTC") -> BrowserTab {
  tab = open_blank_tab()
  tab.set_time_zone(zone)
  tab.visit("/")
  tab.type("Servers", six_servers)
  tab.type("Expected traffic", traffic)
  tab.type("Reserve", "25")
  tab
}

// Only capacity keeps a batch back.
pub fn fill_in_without_trial(traffic: Str, zone: Str = "UTC") -> BrowserTab {
  tab = fill_in_with_trial(traffic, zone: zone)
  tab.type("Trial size", "0")
  tab
}

pub fn start_live_with_trial(traffic: Str) -> BrowserTab {
  tab = fill_in_with_trial(traffic)
  tab.click("Start for real")
  tab
}

pub fn start_live_without_trial(traffic: Str) -> BrowserTab {
  tab = fill_in_without_trial(traffic)
  tab.click("Start for real")
  tab
}

pub fn go_on(tab: BrowserTab, label: Str) {
  tab.click(label)
  wait(1s)
}

pub fn finish_batch(tab: BrowserTab) {
  for label in ["They're drained", "They've restarted", "They're back in service"] {
    go_on(tab, label)
  }
}

pub fn do_batch(tab: BrowserTab) {
  go_on(tab, "Begin this batch")
  finish_batch(tab)
}

// Confirms each step when it's due, which takes ten minutes.
pub fn do_batch_on_time(tab: BrowserTab) {
  tab.click("Begin this batch")
  wait(3m)
  tab.click("They're drained")
  wait(5m)
  tab.click("They've restarted")
  wait(2m)
  tab.click("They're back in service")
}

pub fn text(tab: BrowserTab, selector: Str) -> Text { tab.texts(css(selector)).join(" | ") }

pub fn halt_by_hand(tab: BrowserTab) {
  tab.click("More")
  tab.click(role(:menuitem, "Halt the run"))
}

pub fn resume(tab: BrowserTab, reason: Str) {
  tab.type("Why it's safe to go on", reason)
  go_on(tab, "Resume")
}

// The newest entry comes first.
pub fn log_of(tab: BrowserTab) -> List<Text> {
  tab.click(role(:tab, "Log"))
  tab.texts(css("tbody td:not(:empty)")).chunks(2).map(cells => cells.join(" "))
}
