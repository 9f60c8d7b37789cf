# Rolling Restart Conductor

A web page that guides one operator through restarting a fleet of bidding servers while the auctions go on. It names each batch, leads her through draining, restarting and checking it, credits the servers as they warm, pauses for traffic peaks, and keeps a projected finishing time.

It has no server, and never talks to yours. It knows only what you tell it, and keeps that in your browser. It's written in Stet, whose pages are experimental, and has only been tried in Chromium.

    stet run --watch    # serves the page, and prints its address
    stet test           # needs Node 22.15 or later, and Chromium
    stet prove
    stet release        # writes the site to site/dist

## Using it

To see it work, press **Rehearse** and then **Play it for me**. For your own fleet:

1. Paste the servers, one to a line, as in `bid-a01, A, 12000`. A fourth column may say `skip`. If it says anything else but `up`, `ok`, `serving`, `healthy` or `active`, that server is unknown. A blank means up.
2. Paste the day's traffic, as in `18:30, 1.2M`, and set the reserve and the timings. You can add your own commands, which each step fills in for you to copy.
3. Press **Start for real**, and follow the card at the top left. Press **Stuck?** beside a server that hangs. Click any server in the racks to mark it unknown, bring it back, or leave a note. **Adjust** changes the forecast or the timings as you go.
4. At the end, download the report, which has a row for every server.

## The rules

| Rule | Proved | Only tested |
|-|-|-|
| **A batch is offered only if the rest can carry the load.** | In every minute from the offer until the batch should be warm again, the other servers' credited capacity covers the forecast plus the reserve. The batch keeps to the limits on its size and on each rack. | Reading the pasted text, turning it into a figure for each minute, and giving the rule the right time. |
| **An unknown server counts for nothing.** | So does one that's stuck, in a batch or given up on. A restarted one climbs in a straight line from nothing to its full capacity. | That each button reports the right thing about the right server. |
| **Every server is restarted exactly once, or is an exception.** | No server reaches the restart step twice, and no step or report adds or drops one. A run is settled just when each has one restart and is back, or is an exception. Ending a run between batches always settles it. | That a name pasted twice is refused, that a live run can't be closed until it's settled, and what the report lists. |
| **There's no needless pause.** | With no batch out, there's an offer whenever one waiting server fits in the spare capacity that the page works out. | That it doesn't underestimate that spare capacity. |

The proofs are about calls that return, and most are in site/src/rules. The projection, the warnings, saving, and all that's drawn are only tested.

## Where the brief was silent

- A batch's "whole expected duration" includes its warm-up, and the batch gets no credit in its own check. So the reserve holds for that long even if every server in it hangs. It can still be breached if stuck servers stay out into a later peak, or if others fail, and the page warns of that.
- The reserve is a percentage of the forecast. Traffic runs in straight lines between the pasted times, and the day repeats.
- One batch is out at a time, and the next may begin while the last is warming. The racks with the most left to do go first.
- A restart counts from when it's asked for. A server that hangs after that is never queued again. You either see it through yourself and say so, or list it as an exception.
- The projection supposes that each offer is taken at once, that steps take their expected time, and that stuck and unknown servers stay out. It looks a week ahead.
- Time is in whole minutes on the device's clock. A run keeps the offset from UTC that it began with, even if the clocks change.

## The code

In site/src, rules/ is the planner, input/ reads pasted text, and session/ keeps a run's record. None of those has vars or views. desk.stet holds the saved run and the clock, and setup/, console/, chart/ and parts/ draw the page.

It uses Stet's look, data_table, code_view, uploads, icons, dialog, toasts, tabs, menus and tooltips. These were left out:

- **undo**, since undoing a restart on the page wouldn't undo it on the server, and could lead to a second one. A wrong report is corrected by another report.
- **shortcuts**, since a key that was meant for a terminal mustn't confirm a step.
- **tree_view** and **combobox**, since the racks show every server at once, and the table has a search.
- **zoomable** and **panes**, since the chart and the columns fit themselves to the run and the window.
- **sortable**, since the planner chooses the order.
