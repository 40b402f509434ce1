# Reviews

## 2027-01-08, of d907ece
There's one small bug. I found no way to an unsafe clearance, a lost lock or record, or another's secret. Each case below starts from the sample quarry.

### Bug: after a new job, a request that should clear her is turned away
- **Input:** Ann has her Crusher belt job open, and the instructor gives her Stacker belt. Her screen follows. Without reloading, she locks off Feeder 3 and Changeover, presses "Test for dead" until it reads "Dead", and presses "Ask for clearance".
- **Right answer:** she's cleared. NOTES.md says that she is "exactly when no path is live and she has a 'Dead' that hasn't lapsed", and nothing has changed since she tested the new conveyor.
- **What it did:** "That wasn't saved, because this has changed since you opened it. Please check it and try again." She isn't cleared, and no request is recorded. A second press clears her. Her first press of "Test for dead" got the same words. That one may be meant, to make her look at the new conveyor, but by the time she asks she has been told already.

### For the owner to decide
1. **Advice can recommend a switch that would leave her conveyor live.** This is the open question in NOTES.md.
   - Crusher isolator is welded. Ann, on Crusher belt, locks it off, and her test reads "Live". She does the blackout, tests and is cleared. Her card says "Locking off Crusher isolator would have done", which she has just seen fail. The instructor's replay says the same. The ticket's rule gives Feeder 1. Her card also names it if it's stuck on and nobody has tried it.
   - Feeder 2 is welded. Ann, on Screen belt, locks off Main breaker, Bus tie and Changeover. Her card blames her for three conveyors, while the crew list names none.
2. **The trace can say that she's safe when she isn't.** Feeder 1 is welded. Ann is refused with no locks, and then locks it off. Her screen says "No source can reach Crusher belt" and "No path is live now", though it's running. This follows from hiding welds. Her next test reads "Live", and she's refused.
3. **A blackout that she doesn't lock gets no blame.** Ann locks off Crusher isolator, and turns off Main breaker without locking it. Every conveyor stops, and her card says "Nothing is stopped needlessly." The ticket's rule does give that.
4. **Her old requests have no screen once her job is taken back or the plant is closed.** NOTES.md says that she can still read them, and her log entries. A replay opens if she has kept its address, but nothing links to it, and no screen shows a trainee her log.
5. **Searching the instructor's requests for "Refused" or "Cleared" finds nothing,** though rows show those words. The Answer filter is there instead.
6. **On a slow network, "Turn off" stays busy when she picks another switch.** With 2.5 s of delay, Ann turns off Feeder 2, picks Feeder 1 and presses "Turn off". That press is dropped with no message, and Feeder 1 stays on. "Hang my lock" does the same.

### What I tried
Most of this was on the built server, with Chromium.
- **Advice:** her card, the crew list and the replay matched a model of my own in 64 random plants, with stuck and welded switches and another trainee's lock. The readings and answers matched too.
- **Old data:** a clearance and two requests that were saved by 91b4d07 open, and get the right advice.
- **Phones:** picking a switch brings its buttons into view at seven sizes from 320 to 1024 wide, and under a "Stop work" warning.
- **Repeats:** double clicks on locking, asking, handing back, taking back and answering a warning each act once. A double tap on a switch presses nothing that scrolls under it.
- **Changes under an open page:** closing and reopening, a new feed, a new job, a demotion, and stopping and restarting the server while she's cleared.
- **Strangers and odd input:** a visitor, a trainee with no job, ids that aren't switches, odd part names, joining over an invitation, and an instructor inviting over an admin's.
- **Size:** 120 parts and 200 cables, with 12 trainees making 6,000 requests at once, took 5 s and 175 MB, and all outlasted a restart. Its screens, and a list of 21 such plants, each opened within 2 s.
