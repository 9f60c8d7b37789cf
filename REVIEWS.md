# Reviews

## 2027-01-08, at 0cfab05 (issue 20)

I found one small bug, in a card's explanation. I saw no wrong offer, hold, credit or projected finish.

**What I tried,** all on the built page in Chromium, with a clock that I set:

- 51 random live runs of up to 45 moves, against a model that I wrote in Python. They had slow racks, trials, halts, unknown servers, late steps, Adjust and midnight, and a reload before each move. In all 2,263 states, the offer, the hold, the tiles, the capacity and the projected finish agreed.
- Rack names with accents, markup, digits and commas, and twelve odd values for "They warm in".
- Double clicks on the dialogs' buttons, two tabs, full storage, a save cut short, summer time, a clock set back, and "Plan at that pace" with a slow rack.
- The example played to its end with two slow racks. Its report had each of the 200 servers once.
- Size. A plan for 200 servers took 0.1 to 3 s. For 2,000 it took 1.2 s, or 8.5 s with 49 of 50 racks at 360 minutes.

### Bug

1. **A pause's card can say that a peak leaves no server to spare, when that peak leaves one.** Only the reason is wrong. The pause and its end are right.
   - Input: the servers `a1,A,300`, `c1,C,100` and `x,X,600,skip`, with a reserve of 25%, a trial size of 0 and "Slow racks" `C`. Traffic is `0:00 400`, `9:09 400`, `9:10 640`, `9:11 400`, `9:44 400`, `9:45 780` and `9:46 400`. Start at 09:00.
   - Right: a reason that's true. The peak at 09:10 leaves 200 spare, which is enough for c1. It's the one at 09:45 that keeps c1 back. Without that one, c1 is offered at 09:00.
   - Seen: "The forecast is 640 at 09:10, which needs 800 with the reserve. That leaves no server to spare." The gauge beside it shows 1k in service.

### For the owner to decide

These are known or deliberate gaps that could hurt. I saw each happen. The servers and settings are the ticket's, with no slow racks unless they're named.

1. **The release before slow racks erases them from a run.** With `C` slow and all six back at 09:10, there's 500 in service at 09:31. Opened in that release, the run has 600 and is complete. Type a note there and come back to this release: C is no longer slow, it's still 600, and nothing says so. This needs a rollback, or a tab that's still on the old page. Should the page warn of it?
2. **Undoing an "unknown" mark loses a `skip`.** List `c2,C,100,skip`, mark c2 unknown in the run, give up on it and close. Its row becomes `c2,C,100,unknown`. Delete that word, as the closing question advises, and the next run offers to restart c2. Should the advice say to write `skip` again?
3. **Slow racks that are named in Adjust are forgotten with the run.** After closing it, the setup's "Slow racks" is blank, so the next run would credit those racks over 20 minutes. Unlike a day's forecast, old hardware stays slow. Should closing say so, or carry them over?
4. **Servers that you restart yourself get past the trial.** With a trial of 1 and no traffic, I marked three offers in turn stuck in their drain, and reported each restarted. Half the fleet then had the release with no approval. Reporting one of them unhealthy didn't halt the run, and a fourth was on offer.
5. **A confirmed restart can be asked for again.** I pressed "They've restarted" in one tab and reported on another server in a second, in the same millisecond. In 10 tries of 10, both tabs were left at "Restart 3 servers", with no warning. At 100 ms apart, both changes were kept, so one person is unlikely to meet it.
6. **A rack with a comma in its name can't be made slow.** `Row 1, East` is accepted in a list with tabs, but refused in "Slow racks" as two names. Once a run has begun, its racks can't be renamed.

## 2027-01-08, at 32ce9df (issue 23)

I found two small bugs, both in what a run is started from. The code hasn't changed since the review above, so its findings stand.

**What I tried,** all on the built page in Chromium, where the last review didn't look:

- A tab that's never reloaded. Through 27 random live runs, I compared its cards, gauges, chart, tiles and tables with a freshly loaded tab's. All 1,080 states agreed.
- A killed browser, a frozen tab, and going Back to a run that another tab had moved on. The run survived a kill 0.3 s after a step. A kill in the instant after the click lost that step, as README.md allows.
- 45 odd lists and forecasts, and files with a byte order mark, old line endings, UTF-16 and Latin-1. The last two are refused.
- Commands and the clipboard, the Servers table when sorted and searched, settings of up to 20 digits, and the report and log in three time zones, over a year's end and on a leap day.
- A held Enter key on eight controls, and double clicks on each step with the processor up to six times slower. None confirmed a second step or answered a question.
- Typing in the setup, Adjust and a note. A key took under 50 ms with 200 servers, and under 170 ms with 2,000.

Unless they're named, the servers and settings below are the ticket's, with no slow racks.

### Bugs

1. **A rack that's written with different spaces inside its name becomes two racks that look the same.** Its limit is doubled, and part of a slow rack is credited too soon.
   - Input: the servers `c1,Row 1,100`, `c2,Row 1,100` and `x,X,600,skip`, but with two spaces after `Row` in c2's row. A no-break space there, as in text copied from a web page, does the same. "From one rack" is 1, and "Slow racks" is `Row 1`. Start at 09:00, and have the batch back at 09:10.
   - Right: the list is refused, since README.md says "A rack that's written in two ways, such as `A` and `a`, is refused." Taken as one rack, only one of the two could go at a time, and each would be at 50% after 20 minutes of warming.
   - Seen: c1 and c2 are offered together, and the card labels both "Rack Row 1". At 09:31, c1 is at 50%, and c2 is done, at 100%. The Racks tab has two racks headed "Row 1", and marks one as slow.
2. **A browser crash undoes the last edits to the setup without a word, though the run that was started from them survives.** The next run then restarts a server that was to be skipped.
   - Input: enter the six servers, and wait 12 s. Change a1's row to `a1,A,100,skip`, the reserve to 30 and the traffic to `0:00 200`. Press **Start for real**, kill the browser 20 s later, and open it again. End the run, close it, and start another.
   - Right: the setup is as it was left, and a2, b1 and c1 are offered. That's what happens if the browser is quit normally, or killed after 70 s.
   - Seen, in 2 tries of 2: the first run still has all three changes, so nothing looks lost. Once it's closed, the setup has no `skip`, a reserve of 25 and traffic of 240. The next run offers a1, b1 and c1.

### For the owner to decide

I saw each of these happen.

1. **Opening your list's file again counts a server that you gave up on.** Give up on c1 and close the run, and its row says `unknown`. Open the original file for the next run, and the mark is gone with no warning: 600 is in service, and c1 is in the first batch. Should the page say that the new list counts a server that was given up on?
2. **A restart that didn't take can't always be reported.** Mark a1 unknown at its restart step, or mark it stuck there and give up on it. If you then find it serving the old release, the only way to count it is "It has restarted". The same goes for one that you reported as not having taken, and later marked unknown. When I chose that, the report called it "restarted". Should "its restart didn't take" be offered in these states too?
3. **Enter in a setup field starts a rehearsal, which hands out your real commands.** At 13:00 I typed a restart command and pressed Enter. Two clicks later the card said "Restart 3 servers", with `ssh a1 sudo reboot` to copy, judged by the traffic at 09:00. The top bar shows that it's a rehearsal, but the card and the tab's title don't. Should they?
4. **A row that begins with a spreadsheet's error is dropped as a comment.** In an hourly forecast of 240 with 480 at 09:00, I replaced that row's time with `#REF!`. The peak vanished with no warning, and three servers were offered at 09:00. A server row that begins `#N/A` vanishes too. README.md doesn't mention comments. Should the page say how many lines it passed over?
5. **Clear and Open a file replace the saved list at once, and Ctrl+Z doesn't bring it back.** Opening the traffic's file in the Servers box loses the list, with any `skip` and `unknown` marks. Should they ask first?
6. **A shell's own `${name}` is filled in too.** `for name in {names}; do lb drain ${name}; done` comes out as three loops, each over the whole batch, which drain `$a1`, `$b1` and `$c1`. Should `${name}` be left alone?
