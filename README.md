# Rolling Restart Conductor

This web page guides one operator through restarting a fleet of bidding servers while the auctions go on. It names each batch, leads you through draining, restarting and checking it, credits the servers as they warm, pauses for traffic peaks, and keeps a projected finishing time. Against a bad release, it begins with a small trial, and halts when servers fail.

It has no server, and never talks to yours. It knows only what you tell it, and keeps that in your browser. To open it, run `stet run --watch`, which prints its address.

## Running a restart

Try this example first, as a rehearsal.

1. Replace the text in **Servers** with these lines. Each has a name, a rack and a capacity in requests a second.

       a1, A, 100
       a2, A, 100
       b1, B, 100
       b2, B, 100
       c1, C, 100
       c2, C, 100

2. Replace **Expected traffic** with `0:00, 240`, which means 240 all day. The page warns that it has no other figures. A real forecast has a line for each hour or so, such as `18:30, 1.2M`.
3. Set **Reserve** to 25, so that 300 has to stay in service, and leave the other settings alone. The plan says "From 09:00, it would take 3 batches, and finish at 10:30."
4. Press **Rehearse**. The card at the top left offers a1 and b1 as the trial. Press **Begin this batch**, and confirm its drain, restart and check.
5. Press **Skip the wait** to pass their warm-up and watch, and **Approve** at 09:41. Take the next batch, which is a2, b2 and c1, through its steps.
6. Skip the wait until c2 is offered at 09:59, and take that through too. After one more wait, the run is complete at 10:30, and you can download its report.

For your own fleet, set the timings and any slow racks, and press **Start for real**. You can add your own commands, which each step fills in for you to copy. As you go:

- Press **Stuck?** beside a server that hangs. Click any server in the racks to mark it unknown, bring it back or leave a note.
- Press **Adjust** to change the forecast, the settings or the commands for this run.
- If the release looks wrong, press **Halt** on the trial's card, or **Halt the run** under More.
- To read the chart's figures, point at it, or Tab to it and use the arrow keys.

## The rules

To *cover* a minute is to have enough credited capacity for its forecast traffic plus the reserve, which is a percentage of that traffic.

The proofs are about what the page decides. What it shows is only tested, and so is the wiring: that each setting comes from its own field, and that each button acts on the server and the view that you saw.

### Offers and holds

These are proved:

- A batch is offered only if the other servers cover every minute from now until its slowest server should be warm. So the reserve holds for that long even if the whole batch hangs.
- A batch keeps to **Largest batch** and **From one rack**. One batch is out at a time, and the next may begin while the last is warming.
- There's no needless pause. With no batch out, there's an offer whenever any one waiting server could be spared, unless a halt or a trial keeps it back.
- A server joins a batch only when you begin the current offer, which you always can. A live run reads the clock again to check that it's current.
- A batch is held at its drain, and can't go on to its restart, unless the others cover every minute from now until it should be warm, both ends included. A server that has dropped out no longer lengthens that time. The hold names the first short minute and its shortage, and lifts once there's cover. Nothing else holds a drain but a halt, and later steps are never held.
- You're asked before a button calls a batch off.

These are only tested:

- The racks with the most left to do go first. A server that doesn't fit is passed over and the next is tried, until there's no room for one more.
- A held batch's card leads with calling it off.

### What a server counts for

These are proved:

- A server that's unknown, stuck, in a batch or given up on counts for nothing, and ending the run doesn't change that.
- A restarted server climbs in a straight line from nothing, once you say that it's back. That takes **Warming up**, or in one of the **Slow racks**, **They warm in** if that's longer. The offer, the hold, the trial's watch and closing the run all use each server's own time.
- Once a server's restart has been asked for, only time or a shorter warm-up adds to its credit. A change to the warm-up or the slow racks applies at once, even to servers that are back, since it corrects your estimate.
- A run starts with exactly the slow racks that the setup names, and doesn't start while a name isn't one of the fleet's racks.

These are only tested:

- Slow racks are named with commas between them, in any spelling that counts as the same rack. Spaces around a name, repeats and empty entries don't matter. Adjust applies the names too, and refuses a wrong one.
- **They warm in** is from 1 to 360 minutes, and 40 by default. The Racks tab marks each slow rack with its time, and a server shows as warming until its own time is up.

### Restarts and exceptions

These are proved:

- A batch's servers go through drain, restart and check together, in that order. No server is added to a run or dropped from it.
- No server reaches the restart step twice. A restart counts from when it's asked for, so you either see a server that hangs after that through yourself, or list it as an exception.
- What you report about a server is accepted exactly when it fits that server's state, and changes no other server. If you say that a hung restart didn't take, the server is an exception, and warms from nothing in case it went down.
- You can end a run between batches, and you're asked first. Every server that isn't done then becomes an exception.
- A run is only called complete, and a live one can only be closed, once every server is an exception or is back from its restart, and none is warming. The next run would count a warming server in full.
- The report's word for a server, restarted or exception, is the right one.

It's only tested that the report has a row for each server, and that a complete run can be closed, after a question.

### Trials and halts

A run goes in *rounds*. One begins with the run, and another each time that you resume. A round's servers are those that come to the restart step during it.

These are proved:

- Each round begins with a trial. Until you approve it, the round has no more servers than the **Trial size** (2 by default), which Adjust can't change. With a size of 0, there's no trial and no cap on growth.
- You can approve exactly when the trial is full, isn't halted, and has been warm for **Watch for** (10 minutes by default, and at most 360).
- After that, an offer has at most twice as many servers as the round has back in service, warm or not, or the trial size if that's more.
- A server fails when you report it stuck or unknown after its restart was counted, in this round or an earlier one. It counts once in the current round, whatever you report later.
- The run halts exactly when a server of an unapproved trial fails, when the failures reach **Halt after** (5 by default, or 0 for no limit), even by Adjust, or when you halt it.
- A halt keeps its first reason. While it stands, no batch begins or goes on to its restart, but reports, Adjust and ending the run go on.
- Only **Resume** lifts a halt. It needs a reason that isn't blank, and no batch to be out. The new round has no failures.

These are only tested:

- Halting by hand asks no question. The log has each approval, halt and resumption.
- While no server is waiting or draining, neither a trial nor a halt is shown, or delays completing and closing the run. A halt still stands, and shows if a server is queued again.

### Servers that you gave up on

These are proved:

- Closing a live run records exactly the servers that it gave up on, and nothing else changes that record.
- A live run that would count any of them, even as `skip`, only starts once you've said yes to a question about each one that it counts. The record stops no other run, and no rehearsal.

These are only tested:

- Closing a live run marks each of them `unknown` in the setup's list, if it still has a row that can be read, and changes nothing else there. The next run starts from the marked list, even after a failed save or in a tab that slept.
- To undo a mark, delete the word, or write `up` if other rows say that they're up. The setup then warns of that server by name, through reloads and rehearsals, until the next live run starts.
- A yes starts the run from your list as it stands. But if another tab has added such a server since you were asked, nothing starts, and the page says so.

### What you paste

A server's row may have a state in a fourth cell. `skip` is for one that's serving, but isn't to be restarted. `up`, `ok`, `serving`, `healthy` and `active` all mean up, and any other word means unknown.

These are proved:

- A run starts with one server for each row, with that row's name, rack, capacity and state. It never starts from a list that has one host twice, or one rack written in two ways.
- A row with no state is unknown if another row says that its server is up. Otherwise it's up.
- The forecast has each pasted figure at its time, or the higher if both 00:00 and 24:00 are given. It runs in straight lines between them, rounded up, and the day repeats.

Reading the text is only tested. That covers its rows, cells, numbers and times, that good text is accepted, and these rules:

- In either box, every line is in the plan or is refused by its number, unless it's blank, a comment or a heading. A row of empty cells, such as `,,`, is blank.
- A line is a comment if its opening `#` stands alone or has white space after it. Any other line that begins with `#`, such as `#REF!,480`, is refused. A row may end in a comment, after a `#` with a space on each side.
- A heading comes before all the servers or times, and begins with a word such as `host` or `time`. None of its cells may begin with a digit, even after a sign or another mark, so `host,A,-5` and `time,95th percentile` are refused.
- A fourth cell is refused if it begins with a digit, as in `a,A,12,5k` or `d1 rack 7 12k`, or is a whole number with a sign. So is a time that's given twice.
- Two names are one host if they differ only in case, or by a final dot. They're one rack if they differ only in case, or in the kind or number of spaces in a gap. `Row1` and `Row 1` are two racks, and a zero-width space counts as nothing.

### Looking ahead

It's proved that a short peak is found exactly when the servers that aren't stuck, unknown or given up on would fall short within 24 hours, even at full capacity. Its minutes and its shortage are the right ones.

These are only tested:

- A short peak is announced below the card, and stops no offer.
- A second warning looks one batch's duration ahead, at the capacity that's credited if the batch that's out goes on. That's a slow batch's duration while a slow server is out or warming.
- The projection, which is also the setup's plan, looks a week ahead. It supposes that each offer is taken at once, that steps take their expected time, and that stuck and unknown servers stay out.
- It calls off a batch that's held when its drain is due, and approves a trial at the first minute allowed, or does either now if that's past. The wait for a trial isn't called a pause for traffic.
- When steps run late, **Plan at that pace** lengthens their times, and keeps the slow racks.

### Rehearsals

These are only tested:

- A rehearsal says that it's one, on every card and at the start of the tab's title. It shows your commands, but says not to run them, and has no Copy button. It never changes your list.
- Its clock is pretend, so it can skip any wait. Confirming a drain moves the clock to when that's due, and the batch may be held there.
- **Play it for me** calls off and approves as the projection does, and stops at a halt.
- Enter in a setup field starts nothing. A run or a rehearsal opens at the top of the page.

### Saving and tabs

It's proved that a decision made on an old view of the run is refused, and that starting a run never replaces the one in hand.

These are only tested:

- A run, and the whole setup with **Try it from**, outlast a reload or a killed browser, and reach other tabs. Any tab may lead a run, and one that's out of date says that it did nothing.
- A save that fails is tried again every 15 seconds. While a live run can't be saved, its offer, drain and restart are held back, but a check may go on.
- A run starts in your time zone, and counts whole minutes on the device's clock.

A saved run is checked each time that it's read. The page says that it couldn't be read if it's cut short, or if a batch is at two steps, a restarting server has no restart counted or a trial is over its size.

## Known limits

**In a run**

- Nothing can check your reports or the device's clock. A run knows nothing of the last one but the servers that it gave up on.
- The reserve can still be breached if stuck servers stay out into a later peak, or if others fail. The page warns of that.
- A server that sticks in its drain, and that you then restart yourself, is no part of the round, so it gets the release with no approval. It doesn't fill the trial or raise the cap, and its failure only counts toward **Halt after**.
- "Its restart didn't take" isn't offered for a server that's unknown or given up on. If its restart was asked for, you can only bring it back as restarted, and the report then says that it was.
- With slow racks, a pause's card can blame the wrong peak. The pause and its end are right.
- A run keeps the offset from UTC that it began with. If the clocks change, the page says so, and you may have to move the forecast's times.
- A shell's own `${name}` in a command is filled in too, so call such a variable something else.

**In the setup**

- What you change with Adjust isn't copied back, so name any new slow racks again for the next run.
- Marking a server `unknown` in the list overwrites its `skip`. If you undo the mark, write `skip` again, or the server will be restarted.
- **Clear** and **Open a file** replace the text, with no question or undo.
- A rack with a comma in its name can't be made slow, so rename it in your list before you start.
- A top row that begins with a heading's word and has no figure, such as `host,A,#N/A`, is taken for a heading, even just below a real one.

**In the browser**

- If a save is lost, a restart can be asked for twice, or a halt forgotten. That can happen if two tabs save within a few milliseconds, if the browser is killed just after a press, or if you reload while saves are failing. Until a change is saved, only its own tab knows of it.
- If a saved run couldn't be read, you can start a new one, which knows nothing of its restarts or of any server that was given up on.
- Stet's pages are experimental, and this one has only been tried in Chromium. The proofs don't rule out a crash or a hang, and those about asking first and reading the clock again rely on Stet's experimental model of a page.

**With older releases**

- Don't open a run in a release from before slow racks. It credits them too soon, and erases them from the run when it saves. Reload any open tabs after an update.
- Older releases kept the setup in another place. After a rollback to one, you'll see the setup without the edits that you've made since.
- A run or a setup from before slow racks has none. A run from before trials goes on with **Trial size**, **Watch for** and **Halt after** at 0, and a setup gets their defaults.
- An older run goes on as it was saved, but Adjust reads its boxes by today's rules. So a line of traffic such as `#note` has to be mended, and a slow rack's name also covers any rack that differs from it only in its spaces.

## The code

    stet test           # needs Node 22.15 or later, and Chromium
    stet test --scripts # also kills a Chromium, to see what outlasts that
    stet prove
    stet release        # writes the site to site/dist

In site/src, rules/ is the planner, input/ reads what's typed or pasted, and session/ keeps a run's record. None of those has vars or views. session/moves.stet says when each of the operator's moves is allowed and what it does, so a new move needs a line in each of its lists. desk.stet holds the saved run, the setup's draft and the clock, and setup/, console/, chart/ and parts/ draw the page.

Tests lie beside their subjects. The page's tests share the steps in steps.tests, and old_saves.tests has what earlier releases saved. Spec functions and the tests' plain models repeat the code on purpose, so keep them apart from it.

No test checks how fast the plan redraws. Most of that time goes to `Server.credit` and what it calls, where a call or two more can show. After a change there, time the old and new builds turn about in Chromium, with 2,000 servers, with slow racks and without.

The page uses Stet's look, data_table, code_view, uploads, icons, dialog, toasts, tabs, menus and tooltips. A live run's box to copy has code_view's bar, but draws its own lines, since code_view's would wrap a name at its hyphen. These were left out:

- **undo**, since undoing a restart on the page wouldn't undo it on the server, and could lead to a second one. A wrong report is corrected by another report.
- **shortcuts**, since a key that was meant for a terminal mustn't confirm a step.
- **tree_view** and **combobox**, since the racks show every server at once, and the table has a search. **Slow racks** is a plain field and not a MultiSelect, since it's to take names as they're typed, with commas, and refuse a wrong one.
- **zoomable** and **panes**, since the chart and the columns fit themselves to the run and the window.
- **sortable**, since the planner chooses the order.
