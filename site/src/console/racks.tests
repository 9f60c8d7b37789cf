import test_tabs { css, wait }
import ../steps { do_batch, start_live_without_trial, steady, text }

with test_tabs

test "the racks show what's offered, what's warming and what's done" {
  tab = start_live_without_trial(steady)
  expect tab.name_of(css(".rack:last-child .offered")) == "c1: waiting, 100% of 100"
  do_batch(tab)
  wait(6m)
  expect (tab.attribute("b1: warming, 25% of 100", "style") else "").contains("25%")
  expect text(tab, ".rack small") == "1/2 | 1/2 | 1/2"
  wait(15m)
  tab.click("Begin this batch")
  tab.click("c2 is stuck")
  expect text(tab, ".restarted dt + dd, .rack small") == "3 of 6 | 1/2 | 1/2 | 1/2"
  expect text(tab, ".tally")
    == "Done 3 | Warming 0 | In the batch 2 | Stuck 1 | Unknown 0 | Exception 0 | Waiting 0"
}
