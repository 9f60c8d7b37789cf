// Steps that the page's tests share. A test's clock starts at 09:00.
import test_tabs { BrowserTab, css, open_blank_tab, role, wait }

pub const steady = "0:00 240"
pub const noon_peak = "0:00 240\n11:00 240\n11:01 440\n12:00 460\n12:01 240"

pub const six_servers = "a1,A,100\na2,A,100\nb1,B,100\nb2,B,100\nc1,C,100\nc2,C,100"

// There are six servers of 100, and the reserve is a quarter. So steady traffic needs three of
// them. The trial has its default size, which is 2.
pub fn fill_in_with_trial(traffic: Str, zone: Str = "UTC") -> BrowserTab {
  tab = open_blank_tab()
  tab.set_time_zone(zone)
  tab.visit("/")
  tab.type("Servers", six_servers)
  tab.type("Expected traffic", traffic)
  tab.type("Reserve", "25")
  tab
}

// Only capacity keeps a batch back.
pub fn fill_in_without_trial(traffic: Str, zone: Str = "UTC") -> BrowserTab {
  tab = fill_in_with_trial(traffic, zone: zone)
  tab.type("Trial size", "0")
  tab
}

pub fn start_live_with_trial(traffic: Str) -> BrowserTab {
  tab = fill_in_with_trial(traffic)
  tab.click("Start for real")
  tab
}

pub fn start_live_without_trial(traffic: Str) -> BrowserTab {
  tab = fill_in_without_trial(traffic)
  tab.click("Start for real")
  tab
}

// The button for a step takes no second press for a moment, so this waits that out.
pub fn go_on(tab: BrowserTab, label: Str) {
  tab.click(label)
  wait(1s)
}

pub fn finish_batch(tab: BrowserTab) {
  for label in ["They're drained", "They've restarted", "They're back in service"] {
    go_on(tab, label)
  }
}

pub fn do_batch(tab: BrowserTab) {
  go_on(tab, "Begin this batch")
  finish_batch(tab)
}

// Confirms each step when it's due, which takes ten minutes.
pub fn finish_batch_on_time(tab: BrowserTab) {
  wait(3m)
  tab.click("They're drained")
  wait(5m)
  tab.click("They've restarted")
  wait(2m)
  tab.click("They're back in service")
}

pub fn do_batch_on_time(tab: BrowserTab) {
  tab.click("Begin this batch")
  finish_batch_on_time(tab)
}

pub fn call_off(tab: BrowserTab) {
  tab.click("Call off")
  tab.click("They're serving again")
}

pub table News | label: Str {
  stuck        | "It's stuck or unhealthy"
  unknown      | "I don't know its state"
  requeue      | "It's serving, and still needs its restart"
  restarted    | "It has restarted, and is back in service"
  give_up      | "Give up on it"
}

// Opens a server from its tile in the racks, and says what has become of it.
pub fn report(tab: BrowserTab, name: Str, news: News) {
  tab.click(css("button.tile[aria-label^='{name}:']"))
  tab.click(news.label)
}

pub fn adjust(tab: BrowserTab, label: Str, value: Str) {
  tab.click("Adjust")
  tab.type(label, value)
  tab.click("Apply")
}

pub fn halt_by_hand(tab: BrowserTab) {
  tab.click("More")
  tab.click(role(:menuitem, "Halt the run"))
}

pub fn resume(tab: BrowserTab, reason: Str) {
  tab.type("Why it's safe to go on", reason)
  go_on(tab, "Resume")
}

// The menu offers this between any two batches.
pub fn end_run(tab: BrowserTab) {
  for label in ["More", "End the run here", "End the run"] { tab.click(label) }
}

// The card offers this once no server can go.
pub fn list_rest_as_exceptions(tab: BrowserTab) {
  for label in ["List the rest as exceptions", "End the run"] { tab.click(label) }
}

pub fn close_run(tab: BrowserTab) {
  for label in ["Close this run", "Close it"] { tab.click(label) }
}

pub fn end_and_close(tab: BrowserTab) {
  end_run(tab)
  close_run(tab)
}

pub fn text(tab: BrowserTab, selector: Str) -> Text { tab.texts(css(selector)).join(" | ") }

// Opens one of the tabs under the chart, and reads its table.
pub fn rows_under(tab: BrowserTab, name: Str) -> List<Text> {
  tab.click(role(:tab, name))
  width = tab.count(css("thead th"))
  tab.texts(css("tbody td:not(:empty)")).chunks(width).map(cells => cells.join(" | "))
}

// All that the browser has saved for the page.
pub data Saves { job: Text?, draft: Text? }

pub fn saves_of(tab: BrowserTab) -> Saves {
  Saves { job: tab.stored(:unsent, "job"), draft: tab.stored(:unsent, "draft") }
}

// Saves these as another tab would. A tab that's asleep doesn't hear of that, and goes on showing
// what it did.
pub fn save_from_elsewhere(tab: BrowserTab, saves: Saves, is_heard: Bool) {
  tab.store(:unsent, "job", saves.job, is_heard: is_heard)
  tab.store(:unsent, "draft", saves.draft, is_heard: is_heard)
}

// Gives what another tab would save by taking these steps, and leaves this one where it was.
pub fn saves_after(tab: BrowserTab, steps: fn()) -> Saves {
  before = saves_of(tab)
  steps()
  after = saves_of(tab)
  expect after != before
  save_from_elsewhere(tab, before, is_heard: true)
  after
}

// Leaves the tab as if it had slept while another took these steps. A test's tabs never sleep, so
// this one plays both parts.
pub fn sleep_through(tab: BrowserTab, steps: fn()) {
  save_from_elsewhere(tab, saves_after(tab, steps), is_heard: false)
}
