# Rolling Restart Conductor

A web page that guides one operator through restarting a fleet of bidding servers while the auctions go on. It names each batch, leads her through draining, restarting and checking it, credits the servers as they warm, pauses for traffic peaks, and keeps a projected finishing time. Against a bad release, it begins with a small trial, and halts when servers fail.

It has no server, and never talks to yours. It knows only what you tell it, and keeps that in your browser. It's written in Stet, whose pages are experimental, and has only been tried in Chromium.

    stet run --watch    # serves the page, and prints its address
    stet test           # needs Node 22.15 or later, and Chromium
    stet prove
    stet release        # writes the site to site/dist

## Using it

To see it work, press **Rehearse** and then **Play it for me**. For your own fleet:

1. Paste the servers, one to a line, as in `bid-a01, A, 12000`. A fourth column may say `skip`, for a server that's serving but isn't to be restarted. If it says anything else but `up`, `ok`, `serving`, `healthy` or `active`, that server is unknown. If any row has one of those five words, every row with no state is unknown too. In any other list, a blank means up.
2. Paste the day's traffic, as in `18:30, 1.2M`, and set the reserve, the timings, any slow racks and the trial. You can add your own commands, which each step fills in for you to copy.
3. Press **Start for real**, and follow the card at the top left. Press **Stuck?** beside a server that hangs. Click any server in the racks to mark it unknown, bring it back, or leave a note. **Adjust** changes the forecast or the timings as you go.
4. Once the trial has been watched, press **Approve**. If the release looks wrong, press **Halt** there, or **Halt the run** under More. To go on after any halt, give a reason and press **Resume**.
5. Point at the chart, or Tab to it and use the arrow keys, to read its figures.
6. At the end, download the report, which has a row for every server.

## The rules

| Rule | Proved | Only tested |
|-|-|-|
| **A batch is offered only if the rest can carry the load.** | In every minute from the offer until the batch's slowest server should be warm again, the other servers' credited capacity covers the forecast plus the reserve. The batch keeps to the limits on its size and on each rack. Only the batch that's on offer can begin, judged in a live run by a fresh reading of the clock. Nothing else that you do puts a server in a batch. | That the card and its commands name that batch, that each setting comes from its own field, and that a run starts in your time zone. |
| **A restart is held unless the rest can still carry the load.** | Nothing that you do brings a server to its restart step unless, at that moment, the others cover the forecast plus the reserve until its whole batch should be warm. A drain that's covered is only held by a halt, and a later step never is. The hold's first short minute and its shortage are the right ones. | That the card shows those figures and disables its button, and that the projection and **Play it for me** call the batch off. |
| **No more than a trial is restarted until you approve it.** | Each server that comes to its restart step joins the round, and stays in it until you resume. A round with a trial has no more of them than its size until it's approved. Only your approval does that, and it's taken just when the trial is full, not halted, and has been warm for the whole watch. Every offer keeps to the round's cap, before approval and after. Adjust can't change the trial size. | The card's names and countdown, the log, and that the projection and **Play it for me** approve on time. |
| **A halt stops the run until you resume it.** | A report counts as a failure just when it should, and once in a round. The run halts just when its trial fails, when the count reaches the limit, or when you say so, and it keeps its first reason. From then on, no move begins a batch or brings a server to its restart step. Only resuming lifts it, which is taken just when no batch is out and the reason isn't blank, and begins an empty round. | That a halt outlasts a reload and reaches other tabs, what the card and the log say, that **Play it for me** stops, and that a halted run can be closed. |
| **An unknown server counts for nothing.** | So does one that's stuck, in a batch or given up on. A restarted one climbs in a straight line from nothing, starting when you say that it's back. Once its restart has been asked for, only time or a shorter warm-up for its rack adds to its credit. Each report is taken just when it makes sense, has the effect that it promises, and changes no other server. Ending a run credits none that was out. | That each button reports the right thing about the right server. |
| **A server in a slow rack is never credited faster than its own warm-up allows.** | It climbs over the longer of the two times, and any other server over **Warming up**. The offer, the hold, the trial's watch and closing the run all go by each server's own time. A run that starts from the setup has just the slow racks that were named, and none starts while a name isn't a rack. | Splitting the names at their commas, that Adjust applies those that it read and refuses a wrong one, the message, the marks, the tiles, the chart and the projection. That with no slow racks, the offers and figures are what they were. |
| **Every server is restarted exactly once, or is an exception.** | A batch goes through drain, restart and check together, and in that order. No server reaches the restart step twice, and nothing that you do, Adjust included, adds or drops one. A move is refused if it names another step or batch, or if the run has changed since the view that it names. A run is never replaced by a new one. It's only called complete, and a live one can only be closed, once each server is back from its one restart or is an exception. Ending a run between batches always brings that about. The report's word for a server, restarted or exception, is the right one. | That each button, question and form names the view that you saw, that the report has a row for each server, that a run outlasts a reload, and that a live run asks for no restart while it can't be saved. |
| **A server that you gave up on stays out of the next run.** | A live run is never closed without recording just the servers that it gave up on, and a rehearsal records none. | That they're then marked in your list and nothing else there changes, and that the next run starts from the marked list, even after a failed save or in a tab that slept. |
| **There's no needless pause.** | With no batch out, there's an offer whenever one waiting server could go without breaking the first rule, unless the run is halted or its trial is full. An offer that's still current is never refused. | That servers are tried in the planner's order, and that the batch has no room for one more. |
| **The plan is made from what you pasted.** | If a run starts, it has one server for each row, with that row's name, rack, capacity and state, and no host twice. A row with no state is unknown just when another says that it's up. No two racks differ only in case. The forecast has each pasted figure at its time, and runs in straight lines between them, rounded up. | Splitting the text into rows and cells, telling a heading from a row, reading a number or a time, which spellings are one host, that a time given twice is refused, and that good text is accepted. |

It's also proved that the page asks before it calls a batch off or ends a run, and that a run isn't called complete, or closed if it's live, while a server is warming. The search for a short peak is proved to find one just when there is one, with the right minutes and shortage.

**Where the proofs stop.** They're about calls that return, and reach from a pasted row to the value that's saved, and to the offer that the console is given. Those in app.stet, about asking first and the fresh clock, rely on Stet's experimental model of a page. It's only tested that desk.stet starts a run from the form, and saves each change by way of `Shelf`. So are the question before a run is closed, that a complete run can be closed, the projection, the other warnings and all that's drawn. Nothing can check your reports or the device's clock, and one run knows nothing of the last but the servers that it gave up on.

**Checked at run time.** A saved run is checked as it's read. If it's damaged, so that a batch is at two steps, a restarting server has no restart counted or a trial is over its size, the page says that it couldn't be read.

## Further rules and limits

- **A run goes in rounds.** One begins with the run, and another each time that you resume. A round's servers are those that come to the restart step during it.
- **Each round begins with a trial.** Until you approve it, an offer has at most the **Trial size** (2 by default), less the round's servers so far. Once the trial is full and back in service, you can approve it from the minute when the last of it is fully warm, plus **Watch for** (10 minutes, and at most 360). A rehearsal can skip that wait.
- **Then batches grow.** An offer has at most twice as many servers as the round has restarted and back in service, warm or not, or the trial size if that's more. With a trial size of 0 there's no trial, and neither cap.
- **A server fails** when you report it stuck or unknown after its restart was counted, in any round. It counts once in the current round, whatever you report later.
- **The run halts** when one of the round's servers fails before its trial is approved, when the failures reach **Halt after** (5, or 0 for no limit), even by Adjust, or when you halt it from the trial's card or from More. Nothing is then offered, and a draining batch is held. One that's restarting or being checked goes on, and so do reports, Adjust and ending the run.
- **Only Resume lifts a halt.** It needs no batch to be out, and a reason that isn't blank. The new round has no failures, and needs its own trial. The log has each approval, halt and resumption.
- **Halting by hand asks no question.** Like any move, it's refused from an old view, and the page says so. Until a halt can be saved, only its own tab knows of it.
- **If no server is waiting or draining,** neither a trial nor a halt is shown, or delays completing and closing the run. A halt that comes about then is logged, and stands. It shows if a server is queued again.
- **A server that sticks in its drain, and that you then restart yourself, is no part of the round.** It doesn't fill the trial or raise the cap. If it fails later, that only counts toward the limit, as it does for a server from an earlier round.
- **Adjust can change the watch and the limit, but not the trial size.** A run that was saved before there were such settings goes on with all three at 0, and a setup gets the defaults.
- **The projection supposes approval at the first minute allowed,** or now if that's past, and so does the setup's plan. That wait isn't called a pause for traffic. **Play it for me** approves at that minute, and stops at a halt.
- **Some racks may warm more slowly.** A server in one of the **Slow racks** climbs in a straight line over **They warm in** (40 minutes, from 1 to 360), or over **Warming up** if that's longer. It shows as warming until its own time is up, and a trial's watch and the end of the run wait for that. The Racks tab marks each slow rack with its time. A setup or a run that was saved before there were slow racks has none.
- **Slow racks are named with commas between them.** Case, spaces around a name, repeats and empty entries don't matter. A name that isn't one of the fleet's racks is refused, and you can't start, rehearse or apply until it's mended. A rack with a comma in its own name has to be renamed in your list first.
- **A late restart is held.** A batch goes from drain to restart only if the other servers cover traffic and the reserve in every minute from now until its restart, check and warm-up should be over, both ends included. Otherwise the card gives the first short minute and its shortage, and leads with calling off. The hold lifts by itself once there's cover, unless the run is halted. A batch that's restarting or being checked is never held. In a rehearsal, confirming a drain moves the clock to when it's due, and the batch may be held there.
- **A server that you gave up on stays out.** Closing a live run sets its state to `unknown` in the setup's list, if it still has a row that can be read, and changes nothing else there. To undo that, delete the word, or write `up` if other rows say that they're up. A rehearsal never changes the list.
- **A short peak is announced a day ahead.** The console says so, below the card, if the servers that aren't stuck, unknown or given up on would fall short within 24 hours, even at their full capacity. That stops no offer. A second warning looks one batch's duration ahead, at the capacity that's credited if the batch that's out goes on. That's a slow batch's duration while a server from a slow rack is out or warming.
- **A row with a figure is never a heading.** In either box, a first row is passed over if it begins with a word such as `host` or `time`. But it's kept if any of its cells begins with a digit, even after a sign or another mark. So `host,A,-5` is refused, and so is a real heading such as `time,95th percentile`.
- **A change to the warm-up or the slow racks applies at once, also to servers that are already back,** since it corrects your estimate. So a shorter time can credit them in full, and bring an offer at once.
- **The forecast doesn't follow the clocks.** Time is in whole minutes on the device's clock, and a run keeps the offset from UTC that it began with. If the clocks change, the page says so, and you may have to move the forecast's times.
- **Any tab may lead a run.** If two save within a few milliseconds, the browser may lose one change, such as a halt, or a restart that was confirmed and would be asked for again.

## Where the brief was silent

- A batch's "whole expected duration" includes its warm-up, and the batch gets no credit in its own check. So the reserve holds for that long even if every server in it hangs. It can still be breached if stuck servers stay out into a later peak, or if others fail, and the page warns of that.
- The reserve is a percentage of the forecast. Traffic runs in straight lines between the pasted times, and the day repeats. If both 00:00 and 24:00 are given, the higher is kept.
- Two names are one host if they differ only in case, or by a final dot. A rack that's written in two ways, such as `A` and `a`, is refused.
- One batch is out at a time, and the next may begin while the last is warming. The racks with the most left to do go first.
- A restart counts from when it's asked for. A server that hangs after that is never queued again. You either see it through yourself and say so, or list it as an exception.
- If a restart hung, and you say that it didn't take, the server is an exception. It may have gone down all the same, so it warms from nothing.
- A live run can't be closed until its servers are warm, since the next run would count them in full.
- What you change with Adjust belongs to that run or rehearsal, and isn't copied back to the setup.
- If the browser can't save a live run, the page holds back the offer, the drain and the restart until it can. A batch's check may go on. It tries again every 15 seconds, and until that works, a reload goes back to the last step that was saved.
- The projection supposes that each offer is taken at once, that steps take their expected time, and that stuck and unknown servers stay out. It looks a week ahead. Like **Play it for me**, it calls off a batch that's held when its drain is due, or now if that's past.
- A batch is only warm once its slowest server is. So one with a server from a slow rack needs cover for that longer time, in its offer and at its restart, and any other needs it for the usual time. A server that would leave a batch uncovered is passed over, and the next is tried. One that drops out of a batch no longer lengthens it.
- A slow rack is marked with the time that applies to it, which is **Warming up** if that's longer.

## The code

In site/src, rules/ is the planner, input/ reads pasted text, and session/ keeps a run's record. None of those has vars or views. session/moves.stet says when each of the operator's moves is allowed and what it does, so a new move needs a line in each of its lists. desk.stet holds the saved run and the clock, and setup/, console/, chart/ and parts/ draw the page.

It uses Stet's look, data_table, code_view, uploads, icons, dialog, toasts, tabs, menus and tooltips. The box to copy has code_view's bar, but draws its own lines, since code_view's would wrap a name at its hyphen. These were left out:

- **undo**, since undoing a restart on the page wouldn't undo it on the server, and could lead to a second one. A wrong report is corrected by another report.
- **shortcuts**, since a key that was meant for a terminal mustn't confirm a step.
- **tree_view** and **combobox**, since the racks show every server at once, and the table has a search. **Slow racks** is a plain field and not a MultiSelect, since it's to take names as they're typed, with commas, and refuse a wrong one.
- **zoomable** and **panes**, since the chart and the columns fit themselves to the run and the window.
- **sortable**, since the planner chooses the order.
