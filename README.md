# Rolling Restart Conductor

A web page that guides one operator through restarting a fleet of bidding servers while the auctions go on. It names each batch, leads her through draining, restarting and checking it, credits the servers as they warm, pauses for traffic peaks, and keeps a projected finishing time. Against a bad release, it begins with a small trial, and halts when servers fail.

It has no server, and never talks to yours. It knows only what you tell it, and keeps that in your browser. It's written in Stet, whose pages are experimental, and has only been tried in Chromium.

    stet run --watch    # serves the page, and prints its address
    stet test           # needs Node 22.15 or later, and Chromium
    stet test --scripts # also kills a Chromium, to see what outlasts that
    stet prove
    stet release        # writes the site to site/dist

## Using it

To see it work, press **Rehearse** and then **Play it for me**. For your own fleet:

1. Paste the servers, one to a line, as in `bid-a01, A, 12000`. A fourth column may say `skip`, for a server that's serving but isn't to be restarted. If it has any other word but `up`, `ok`, `serving`, `healthy` or `active`, that server is unknown. If any row has one of those five words, every row with no state is unknown too. In any other list, a blank means up.
2. Paste the day's traffic, as in `18:30, 1.2M`, and set the reserve, the timings, any slow racks and the trial. You can add your own commands, which each step fills in for you to copy.
3. Press **Start for real**, and follow the card at the top left. Press **Stuck?** beside a server that hangs. Click any server in the racks to mark it unknown, bring it back, or leave a note. **Adjust** changes the forecast or the timings as you go.
4. Once the trial has been watched, press **Approve**. If the release looks wrong, press **Halt** there, or **Halt the run** under More. To go on after any halt, give a reason and press **Resume**.
5. Point at the chart, or Tab to it and use the arrow keys, to read its figures.
6. At the end, download the report, which has a row for every server.

## The rules

To *cover* a minute is to have enough credited capacity for its forecast traffic plus the reserve. A *round* lasts from the start of a run, or from Resume, until the next Resume.

**A batch is offered only if the rest can carry the load.**
- Proved: the other servers cover every minute from the offer until the batch's slowest server should be warm. The batch keeps to **Largest batch** and **From one rack**. Only the batch on offer can begin, and a live run reads the clock again to check that. Nothing else puts a server in a batch.
- Only tested: that a run starts in your time zone.

**A restart is held unless the rest can still carry the load.**
- Proved: a batch goes from drain to restart only if the others then cover every minute until it should be warm. If they don't, the hold has the right first short minute and shortage. The only other thing that holds a drain is a halt. Later steps are never held.

**In each round, no more than a trial is restarted until you approve it.**
- Proved: until you approve, no more servers reach the round's restart step than the **Trial size**. You can approve exactly when the trial is full, has been warm for the whole watch, and isn't halted. After that, an offer has at most twice as many servers as the round has brought back, or the trial size if that's more. Adjust can't change the trial size.
- Not covered: a server that sticks in its drain, and that you then restart yourself, doesn't count toward the trial.

**A halt stops the run until you resume it.**
- Proved: a server counts as a failure when you report it stuck or unknown after its restart was asked for, and at most once in a round. The run halts exactly when its trial fails, the failures reach **Halt after**, or you halt it. From then on, no batch begins or goes on to its restart, and the halt keeps its first reason. Only Resume lifts it, which needs a reason and no batch out, and begins a new round.
- Only tested: that a halted run can be closed.

**An unknown server counts for nothing.**
- Proved: nor does one that's stuck, in a batch or given up on, and ending the run doesn't change that. A restarted server climbs in a straight line from nothing, once you say that it's back. After its restart has been asked for, only time or a shorter warm-up adds to its credit. What you report about a server is accepted exactly when it fits that server's state, and changes that server alone, as promised.

**A server in a slow rack is never credited faster than its own warm-up allows.**
- Proved: it climbs over **They warm in** or **Warming up**, whichever is longer. Any other server climbs over **Warming up**. The offer, the hold, the trial's watch and closing the run all use each server's own time. A run starts with exactly the slow racks that the setup names, and doesn't start while a name isn't a rack.
- Only tested: splitting the names at their commas, telling which spellings are one rack, and that Adjust applies the names and refuses a wrong one. Also that with no slow racks, the offers and figures are what they were before.
- Neither proved nor tested: that **Plan at that pace**, which appears when steps run late, keeps the slow racks.

**Every server is restarted exactly once, or is an exception.**
- Proved: a batch's servers go through drain, restart and check together, in that order. No server reaches the restart step twice, and none is added or dropped. A decision made on an old view of the run is refused, and starting a new run never replaces the one in hand. A run is only called complete, and a live one can only be closed, once every server is an exception or is back from its one restart, and none is warming. Ending a run between batches makes exceptions of all that aren't done. The report's word for a server, restarted or exception, is the right one.
- Only tested: that the report has a row for each server, and that a complete run can be closed.

**The next live run never counts a server that you gave up on without asking you.**
- Proved: closing a live run records exactly the servers that it gave up on, and nothing else changes that record. A live run that counts any of them only starts once you've said yes to a question about each one that it counts. The record never stops a rehearsal, or a run that counts none of them.
- Only tested: the question's words, that a yes starts the run, the setup's warning, and telling which spellings are one host. Also that those servers are marked in your list, that nothing else there changes, and that the next run starts from the marked list, even after a failed save or in a tab that slept.

**There's no needless pause.**
- Proved: with no batch out, there's an offer whenever the rest could carry the load without some one waiting server, unless the run is halted or a full trial awaits approval. An offer that's still current can always begin.
- Only tested: the order in which servers are tried, and that a batch has no room for one more.

**The plan is made from what you pasted.**
- Proved: a run starts with one server for each row, with that row's name, rack, capacity and state. No host is listed twice, and no rack is written in two ways. A row with no state is unknown exactly when another row says that its server is up. The forecast has each pasted figure at its time, or the higher of two for one time, and runs in straight lines between them, rounded up.
- Only tested: reading the text. That means splitting it into rows and cells, telling a heading or a comment from a row, so that no other line is dropped, refusing a figure in the fourth cell, reading numbers and times, telling which spellings are one host or one rack, refusing a time that's given twice, and accepting good text.

It's also proved that you're asked before a button calls a batch off or ends a run, and that the search for a short peak finds one exactly when there is one, with the right minutes and shortage.

**Where the proofs stop.** For all of the rules, these parts are only tested:

- **What you see and press:** the cards, including that a rehearsal's always says that it's one, and the commands, tiles, marks, chart, log and other warnings, and the question before a run is closed. So is the wiring: that each setting in the setup and in Adjust comes from its own field, and that each button acts on the server and the view that you saw.
- **The projection and Play it for me,** including when they call a batch off, approve a trial or stop at a halt.
- **Saving:** that a run, with its halt and its slow racks, outlasts a reload and reaches other tabs, and that a live run asks for no restart while it can't be saved. Also that the run and the setup outlast a killed browser. If a save is lost, a restart can be asked for twice.

The proofs don't rule out a crash or a hang. Those about asking first and reading the clock again rely on Stet's experimental model of a page. Nothing can check your reports or the device's clock, and one run knows nothing of the last but the servers that it gave up on.

**Don't open a run in a release from before slow racks.** It credits them too soon, and erases them from the run when it saves. Reload any open tabs after an update. The setup is saved in a new place, so an earlier release shows it as that release left it, without your later edits.

**Checked at run time.** A saved run is checked as it's read. If it's cut short, or damaged so that a batch is at two steps, a restarting server has no restart counted or a trial is over its size, the page says that it couldn't be read. It then lets you start a new run, which knows nothing of that one's restarts, or of any server that was given up on.

## Further rules and limits

- **A run goes in rounds.** One begins with the run, and another each time that you resume. A round's servers are those that come to the restart step during it.
- **Each round begins with a trial.** Until you approve it, an offer has at most the **Trial size** (2 by default), less the round's servers so far. Once the trial is full and back in service, you can approve it from the minute when the last of it is fully warm, plus **Watch for** (10 minutes, and at most 360). A rehearsal can skip that wait.
- **Then batches grow.** An offer has at most twice as many servers as the round has restarted and back in service, warm or not, or the trial size if that's more. With a trial size of 0 there's no trial, and neither cap.
- **A server fails** when you report it stuck or unknown after its restart was counted, in any round. It counts once in the current round, whatever you report later.
- **The run halts** when one of the round's servers fails before its trial is approved, when the failures reach **Halt after** (5, or 0 for no limit), even by Adjust, or when you halt it from the trial's card or from More. Nothing is then offered, and a draining batch is held. One that's restarting or being checked goes on, and so do reports, Adjust and ending the run.
- **Only Resume lifts a halt.** It needs no batch to be out, and a reason that isn't blank. The new round has no failures, and needs its own trial. The log has each approval, halt and resumption.
- **Halting by hand asks no question.** Like any move, it's refused from an old view, and the page says so. Until a halt can be saved, only its own tab knows of it.
- **If no server is waiting or draining,** neither a trial nor a halt is shown, or delays completing and closing the run. A halt that comes about then is logged, and stands. It shows if a server is queued again.
- **A server that sticks in its drain, and that you then restart yourself, is no part of the round.** It doesn't fill the trial or raise the cap. If it fails later, that only counts toward the limit, as it does for a server from an earlier round.
- **Adjust can change the watch and the limit, but not the trial size.** A run that was saved before there were such settings goes on with all three at 0, and a setup gets the defaults.
- **The projection supposes approval at the first minute allowed,** or now if that's past, and so does the setup's plan. That wait isn't called a pause for traffic. **Play it for me** approves at that minute, and stops at a halt.
- **Some racks may warm more slowly.** A server in one of the **Slow racks** climbs in a straight line over **They warm in** (40 minutes, from 1 to 360), or over **Warming up** if that's longer. It shows as warming until its own time is up, and a trial's watch and the end of the run wait for that. The Racks tab marks each slow rack with the time that applies to it. A setup or a run that was saved before there were slow racks has none.
- **A batch is only warm once its slowest server is.** So one with a server from a slow rack needs cover for that longer time, in its offer and at its restart, and any other needs it for the usual time. A server that would leave a batch uncovered is passed over, and the next is tried. One that drops out of a batch no longer lengthens it.
- **Slow racks are named with commas between them.** Case, spaces around a name, the kind or number of spaces in a gap, repeats and empty entries don't matter. A name that isn't one of the fleet's racks is refused, and you can't start, rehearse or apply until it's mended. A rack with a comma in its own name has to be renamed in your list first.
- **A rehearsal says that it's one,** on every card and at the start of the tab's title. Its card shows your commands, but says not to run them, and has no Copy button. Enter in a setup field starts nothing, and a run or a rehearsal opens at the top of the page.
- **A late restart is held.** A batch goes from drain to restart only if the other servers cover traffic and the reserve in every minute from now until its restart, check and warm-up should be over, both ends included. Otherwise the card gives the first short minute and its shortage, and leads with calling off. The hold lifts by itself once there's cover, unless the run is halted. A batch that's restarting or being checked is never held. In a rehearsal, confirming a drain moves the clock to when it's due, and the batch may be held there.
- **A server that you gave up on stays out.** Closing a live run sets its state to `unknown` in the setup's list, if it still has a row that can be read, and changes nothing else there. To undo that, delete the word, or write `up` if other rows say that they're up. A rehearsal never changes the list.
- **You're asked before it's counted again.** While your list would count a server that the last live run gave up on, even as `skip`, the setup warns of it by name, and **Start for real** asks first. If you go on, your list is believed. This lasts through reloads and rehearsals, until the next live run starts. If another tab adds such a server while the question is open, your yes starts nothing.
- **A short peak is announced a day ahead.** The console says so, below the card, if the servers that aren't stuck, unknown or given up on would fall short within 24 hours, even at their full capacity. That stops no offer. A second warning looks one batch's duration ahead, at the capacity that's credited if the batch that's out goes on. That's a slow batch's duration while a server from a slow rack is out or warming.
- **Every line is in the plan or is refused, unless it's blank, a heading or a comment.** In either box, a line is a comment only if its opening `#` stands alone or has white space after it. Any other line that begins with `#`, such as `#REF!,480`, is refused by its number. A row may end in a comment, after a `#` that has a space on each side. A row whose cells are all empty is blank.
- **A server whose fourth cell begins with a digit is refused,** as in `a,A,12,5k` or `d1 rack 7 12k`. So is one whose fourth cell is a whole number with a sign.
- **Racks that differ only in the kind or number of spaces in a gap are refused,** as `A` and `a` are. `Row1` and `Row 1` are two racks, and a zero-width space counts as nothing.
- **A run that was saved before these refusals goes on as it is.** But Adjust reads its boxes by today's rules. So it refuses a line of traffic such as `#note` until that's mended, and a name in **Slow racks** applies to each rack that differs from it only in its spaces.
- **A row with a figure is never a heading.** In either box, a row that comes before all the servers or times is passed over if it begins with a word such as `host` or `time`. But it's kept if any of its cells begins with a digit, even after a sign or another mark. So `host,A,-5` is refused, and so is a real heading such as `time,95th percentile`.
- **A change to the warm-up or the slow racks applies at once, also to servers that are already back,** since it corrects your estimate. So a shorter time can credit them in full, and bring an offer at once.
- **The forecast doesn't follow the clocks.** Time is in whole minutes on the device's clock, and a run keeps the offset from UTC that it began with. If the clocks change, the page says so, and you may have to move the forecast's times.
- **The whole setup outlasts a browser's crash, as a run does.** That includes **Try it from**. A save that fails is tried again every 15 seconds. A setup that an earlier release saved opens as it was left.
- **Any tab may lead a run.** If two save within a few milliseconds, the browser may lose one change, such as a halt, or a restart that was confirmed and would be asked for again.

## Where the brief was silent

- A batch's "whole expected duration" includes its warm-up, and the batch gets no credit in its own check. So the reserve holds for that long even if every server in it hangs. It can still be breached if stuck servers stay out into a later peak, or if others fail, and the page warns of that.
- The reserve is a percentage of the forecast. Traffic runs in straight lines between the pasted times, and the day repeats. If both 00:00 and 24:00 are given, the higher is kept.
- Two names are one host if they differ only in case, or by a final dot. A rack that's written in two ways, such as `A` and `a`, is refused.
- One batch is out at a time, and the next may begin while the last is warming. The racks with the most left to do go first.
- A restart counts from when it's asked for. A server that hangs after that is never queued again. You either see it through yourself and say so, or list it as an exception.
- If a restart hung, and you say that it didn't take, the server is an exception. It may have gone down all the same, so it warms from nothing.
- A live run can't be closed until its servers are warm, since the next run would count them in full.
- What you change with Adjust belongs to that run or rehearsal, and isn't copied back to the setup.
- If the browser can't save a live run, the page holds back the offer, the drain and the restart until it can. A batch's check may go on. It tries again every 15 seconds, and until that works, a reload goes back to the last step that was saved.
- The projection supposes that each offer is taken at once, that steps take their expected time, and that stuck and unknown servers stay out. It looks a week ahead. Like **Play it for me**, it calls off a batch that's held when its drain is due, or now if that's past.

## The code

In site/src, rules/ is the planner, input/ reads pasted text, and session/ keeps a run's record. None of those has vars or views. session/moves.stet says when each of the operator's moves is allowed and what it does, so a new move needs a line in each of its lists. desk.stet holds the saved run, the saved setup and the clock, and setup/, console/, chart/ and parts/ draw the page.

It uses Stet's look, data_table, code_view, uploads, icons, dialog, toasts, tabs, menus and tooltips. A live run's box to copy has code_view's bar, but draws its own lines, since code_view's would wrap a name at its hyphen. These were left out:

- **undo**, since undoing a restart on the page wouldn't undo it on the server, and could lead to a second one. A wrong report is corrected by another report.
- **shortcuts**, since a key that was meant for a terminal mustn't confirm a step.
- **tree_view** and **combobox**, since the racks show every server at once, and the table has a search. **Slow racks** is a plain field and not a MultiSelect, since it's to take names as they're typed, with commas, and refuse a wrong one.
- **zoomable** and **panes**, since the chart and the columns fit themselves to the run and the window.
- **sortable**, since the planner chooses the order.
