# Reviews

## 2027-01-08, at 0cfab05 (issue 20)

I found one small bug, in a card's explanation. I saw no wrong offer, hold, credit or projected finish.

**What I tried,** all on the built page in Chromium, with a clock that I set:

- 51 random live runs of up to 45 moves, against a model that I wrote in Python. They had slow racks, trials, halts, unknown servers, late steps, Adjust and midnight, and a reload before each move. In all 2,263 states, the offer, the hold, the tiles, the capacity and the projected finish agreed.
- Rack names with accents, markup, digits and commas, and twelve odd values for "They warm in".
- Double clicks on the dialogs' buttons, two tabs, full storage, a save cut short, summer time, a clock set back, and "Plan at that pace" with a slow rack.
- The example played to its end with two slow racks. Its report had each of the 200 servers once.
- Size. A plan for 200 servers took 0.1 to 3 s. For 2,000 it took 1.2 s, or 8.5 s with 49 of 50 racks at 360 minutes.

### Bug

1. **A pause's card can say that a peak leaves no server to spare, when that peak leaves one.** Only the reason is wrong. The pause and its end are right.
   - Input: the servers `a1,A,300`, `c1,C,100` and `x,X,600,skip`, with a reserve of 25%, a trial size of 0 and "Slow racks" `C`. Traffic is `0:00 400`, `9:09 400`, `9:10 640`, `9:11 400`, `9:44 400`, `9:45 780` and `9:46 400`. Start at 09:00.
   - Right: a reason that's true. The peak at 09:10 leaves 200 spare, which is enough for c1. It's the one at 09:45 that keeps c1 back. Without that one, c1 is offered at 09:00.
   - Seen: "The forecast is 640 at 09:10, which needs 800 with the reserve. That leaves no server to spare." The gauge beside it shows 1k in service.

### For the owner to decide

These are known or deliberate gaps that could hurt. I saw each happen. The servers and settings are the ticket's, with no slow racks unless they're named.

1. **The release before slow racks erases them from a run.** With `C` slow and all six back at 09:10, there's 500 in service at 09:31. Opened in that release, the run has 600 and is complete. Type a note there and come back to this release: C is no longer slow, it's still 600, and nothing says so. This needs a rollback, or a tab that's still on the old page. Should the page warn of it?
2. **Undoing an "unknown" mark loses a `skip`.** List `c2,C,100,skip`, mark c2 unknown in the run, give up on it and close. Its row becomes `c2,C,100,unknown`. Delete that word, as the closing question advises, and the next run offers to restart c2. Should the advice say to write `skip` again?
3. **Slow racks that are named in Adjust are forgotten with the run.** After closing it, the setup's "Slow racks" is blank, so the next run would credit those racks over 20 minutes. Unlike a day's forecast, old hardware stays slow. Should closing say so, or carry them over?
4. **Servers that you restart yourself get past the trial.** With a trial of 1 and no traffic, I marked three offers in turn stuck in their drain, and reported each restarted. Half the fleet then had the release with no approval. Reporting one of them unhealthy didn't halt the run, and a fourth was on offer.
5. **A confirmed restart can be asked for again.** I pressed "They've restarted" in one tab and reported on another server in a second, in the same millisecond. In 10 tries of 10, both tabs were left at "Restart 3 servers", with no warning. At 100 ms apart, both changes were kept, so one person is unlikely to meet it.
6. **A rack with a comma in its name can't be made slow.** `Row 1, East` is accepted in a list with tabs, but refused in "Slow racks" as two names. Once a run has begun, its racks can't be renamed.
