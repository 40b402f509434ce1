# Reviews

## 2027-01-08, of d907ece
There's one small bug. I found no way to an unsafe clearance, a lost lock or record, or another's secret. Each case below starts from the sample quarry.

### Bug: after a new job, a request that should clear her is turned away
- **Input:** Ann has her Crusher belt job open, and the instructor gives her Stacker belt. Her screen follows. Without reloading, she locks off Feeder 3 and Changeover, presses "Test for dead" until it reads "Dead", and presses "Ask for clearance".
- **Right answer:** she's cleared. NOTES.md says that she is "exactly when no path is live and she has a 'Dead' that hasn't lapsed", and nothing has changed since she tested the new conveyor.
- **What it did:** "That wasn't saved, because this has changed since you opened it. Please check it and try again." She isn't cleared, and no request is recorded. A second press clears her. Her first press of "Test for dead" got the same words. That one may be meant, to make her look at the new conveyor, but by the time she asks she has been told already.

### For the owner to decide
1. **Advice can recommend a switch that would leave her conveyor live.** This is the open question in NOTES.md.
   - Crusher isolator is welded. Ann, on Crusher belt, locks it off, and her test reads "Live". She does the blackout, tests and is cleared. Her card says "Locking off Crusher isolator would have done", which she has just seen fail. The instructor's replay says the same. The ticket's rule gives Feeder 1. Her card also names it if it's stuck on and nobody has tried it.
   - Feeder 2 is welded. Ann, on Screen belt, locks off Main breaker, Bus tie and Changeover. Her card blames her for three conveyors, while the crew list names none.
2. **The trace can say that she's safe when she isn't.** Feeder 1 is welded. Ann is refused with no locks, and then locks it off. Her screen says "No source can reach Crusher belt" and "No path is live now", though it's running. This follows from hiding welds. Her next test reads "Live", and she's refused.
3. **A blackout that she doesn't lock gets no blame.** Ann locks off Crusher isolator, and turns off Main breaker without locking it. Every conveyor stops, and her card says "Nothing is stopped needlessly." The ticket's rule does give that.
4. **Her old requests have no screen once her job is taken back or the plant is closed.** NOTES.md says that she can still read them, and her log entries. A replay opens if she has kept its address, but nothing links to it, and no screen shows a trainee her log.
5. **Searching the instructor's requests for "Refused" or "Cleared" finds nothing,** though rows show those words. The Answer filter is there instead.
6. **On a slow network, "Turn off" stays busy when she picks another switch.** With 2.5 s of delay, Ann turns off Feeder 2, picks Feeder 1 and presses "Turn off". That press is dropped with no message, and Feeder 1 stays on. "Hang my lock" does the same.

### What I tried
Most of this was on the built server, with Chromium.
- **Advice:** her card, the crew list and the replay matched a model of my own in 64 random plants, with stuck and welded switches and another trainee's lock. The readings and answers matched too.
- **Old data:** a clearance and two requests that were saved by 91b4d07 open, and get the right advice.
- **Phones:** picking a switch brings its buttons into view at seven sizes from 320 to 1024 wide, and under a "Stop work" warning.
- **Repeats:** double clicks on locking, asking, handing back, taking back and answering a warning each act once. A double tap on a switch presses nothing that scrolls under it.
- **Changes under an open page:** closing and reopening, a new feed, a new job, a demotion, and stopping and restarting the server while she's cleared.
- **Strangers and odd input:** a visitor, a trainee with no job, ids that aren't switches, odd part names, joining over an invitation, and an instructor inviting over an admin's.
- **Size:** 120 parts and 200 cables, with 12 trainees making 6,000 requests at once, took 5 s and 175 MB, and all outlasted a restart. Its screens, and a list of 21 such plants, each opened within 2 s.

## 2027-01-08, second review, of 2706e06
This one looked where the first didn't. There's one new bug, on phones. I found no way to an unsafe clearance, a lost lock or record, or another's secret. The code hasn't changed since the first review, so its bug and its list are still open. Each case starts from the sample quarry.

### Bug: on a phone, a link in the repair's text can put "Stop work" off the screen
- **Input:** the instructor gives Ann Crusher belt, and for "What needs repairing" enters `See https://intranet.example.com/manuals/conveyors/crusher_belt_splice_procedure.pdf`. She locks off Crusher isolator, tests and is cleared. At 390 by 800, she picks Main breaker on the diagram, or swipes down to it. The instructor then lays a cable from Bus A to Crusher belt.
- **Right answer:** the red "Stop work" warning is in view. NOTES.md says that a withdrawal puts one "at the top of her every screen", and it does when the repair is "Splice the belt".
- **What it did:** the warning was 371 px above the top of her screen after picking, and 450 px after swiping. Her card's own "Stop work" was out of sight too. She saw the red trace appear, but had to scroll up to be told to stop. The server did withdraw her clearance.
- **With the same input,** the page is 609 px wide, "My jobs" is off the screen when it opens, and the question after "I've finished the repair" runs off the right edge with most of its "All clear" button. A plant named `Ridgeway_Quarry_Maintenance_Crew_B_2027_01_08_morning` also widens the page, to 476 px. A repair of 120 characters in ordinary words doesn't.
- I saw this in Chromium with its phone and touch emulation on, and had no real phone.

### For the owner to decide
1. **"Take back" needs two presses for anyone whom the instructor has watched at work.** With the plant's page open, he watches three trainees finish and remove their locks. For each, his first press gets "That wasn't saved, because this has changed since you opened it", though her row is up to date and has been still for 15 s. The second works. It's like the first review's bug, but comes in an ordinary class.
2. **One Backspace too many removes a cable, with no question or undo.** He picks Loadout belt, types "bus" in "Cables to", and presses Backspace four times. Its cable to Battery switch is removed and saved. If he doesn't notice, the exercise has lost its backup feed, and Bo is cleared on Loadout belt with only Feeder 4 locked off.
3. **"Done" drops a part's new name,** on a screen that says "Each change is saved at once." He types "Bus Z" for Bus A, and presses "Done" without "Rename". It's still Bus A, and he's told only when he next opens the drawing.
4. **Someone who leaves with her locks on holds those switches for good.** Cy locks off Main breaker and is cleared, and her account is disabled. Even after closing and reopening the plant, nobody can turn Main breaker on or take back her job, and she stays on the list of those who haven't stopped work. SPEC.md asks for this, and the way round is to copy the plant.
5. **Her card can say "Latest test: Dead" beside a conveyor that's shown as running.** Bo turns off Feeder 1, Ann tests, and Bo turns it on again. README.md names this gap. She's refused if she asks.

### What I tried
All of this was on the built server, most of it with Chromium.
- **Drawing:** a real drag, two instructors renaming one part, quick changes to "Cables to" on a slow network, and renaming or removing a conveyor while "Give a job" is open.
- **The instructor's screens:** every sort in the three tables, their filters by person with names that have commas, quotes or tags, odd addresses, and double clicks on his buttons.
- **Accounts:** inviting an address that's taken, a disabled invitation's link, changing a password with two sessions, Back and a second tab after signing out, and restarting with a trainee's address as ADMIN_EMAIL.
- **Hosting:** plain HTTP under a LAN name, nine tabs in one browser, and an SMTP relay that deferred an invitation, which came 5 minutes later. I didn't try `stet release` or the backup script.
- **Losing the server:** with it frozen, her card and her list of jobs stopped saying that she's cleared within 25 s. Back didn't bring up a withdrawn clearance as good, and a press made offline went through afterwards.
- **The disk:** killing the server amid 24 trainees' requests lost none of the 3,195 that it had answered. It refuses a journal that's cut short, or a folder that another server has open, and opens one through a link.
- **Size:** with 23 trainees cleared in a chain of 120 parts and a trace showing, the instructor's page followed a turn within 1 s. A list of 300 plants opened in 2.5 s. In a tangle of 200 cables on a phone, names are only 6 px high at full zoom.
