# Notes

## Who may see and do what
- **A visitor** can sign in, or join as a trainee.
- **A trainee** sees only the plants where she has a job. There she sees the diagram, everyone's locks, and who is repairing what. She turns switches, hangs and removes her own locks, tests her conveyor for dead, asks for her own clearance and answers her own "Stop work" warnings.
- **An instructor** sees every plant, lock, reading, request and warning. Instructors draw plants, turn switches, mark them as stuck or welded and give out jobs, to themselves too.
- **An admin** is an instructor who also gives out roles.

## Rules that always hold
1. Nobody is cleared to work, or stays cleared, while any path connects her conveyor to a source without crossing an unwelded switch that she herself has locked off.
2. A lock hangs only on a switch. That switch is off, and can't be turned on, taken out of the plant or made into another kind of part.
3. Only its owner hangs a lock or removes it.
4. A stuck switch doesn't move.
5. Nobody is cleared unless she asked for it herself.
6. Only an instructor draws a plant, marks a switch as stuck or welded, or gives out a job.
7. A trainee changes nothing in a plant where she has no job. She can still answer her warning there.
8. Every request for clearance that's answered is recorded, with who asked, her conveyor and the answer that she was given. No record is ever changed or removed.
9. A trainee never sees another's requests, readings, warnings or email address, or that a switch is stuck before someone has tried it.
10. A repair is finished only by its trainee, and only while she's cleared for it.
11. Every job is on a conveyor that's in its plant, and every lock's owner has a job there.
12. A clearance lasts until its trainee ends it, or it's withdrawn because a path is live or the plant is closed. Until then her job isn't replaced or taken back.
13. When a clearance ends by anything but her own handing back or finishing, its trainee is warned, and only she can end that warning. Until she does, she isn't cleared in that plant.
14. Once an instructor closes a plant, nobody is cleared in it, and every lock is still there.
15. A trainee's call moves no switch but the one that she turns, and that move is logged.
16. A stuck switch that has been found stays shown until an instructor frees or removes it.
17. Nobody becomes cleared unless her own latest test of that conveyor read "Dead" and hasn't lapsed.
18. A trainee is never shown a welded switch that she hasn't found herself. Only a test's reading may hint at it.
19. Advice changes no answer, clearance, lock, switch or record.
20. A trainee is given advice only on a clearance that she has been granted.
21. A trainee whose clearance is withdrawn sees "Stop work" without scrolling, whatever anyone has typed.

## Other rules
- Power runs either way along a cable, and through panels and other conveyors. A backup feed always counts as a source.
- Until her repair is finished she can test for dead, even while she's cleared or has a warning, but not in a closed plant. It reads "Live" if power really reaches her conveyor, whoever has locked what, and otherwise "Dead". It names no switch, moves nothing and is logged with its reading.
- A test lapses when she hangs or removes a lock in that plant, a cable is added to it, her clearance ends, or her job is replaced or taken back. Nothing else makes it lapse, and lapsing withdraws no clearance.
- Her card and the crew list show her latest reading, or that she needs to test, even while she's cleared. They show neither once her repair is finished.
- She's cleared exactly when no path is live and she has a "Dead" that hasn't lapsed. A refusal is recorded with "A path is live", "Not tested dead" or both, which her card, the lists of requests and the replay give.
- A request from before there were tests never says "Not tested dead", and whoever was cleared then stays cleared.
- A trainee is shown her live paths only after a refusal or a withdrawal. The trace then follows her changes until she's cleared, and she always has to ask again.
- A weld may be hidden from her, so with no live path her job's screen says only "No path to Crusher belt looks live" and "No path looks live now.", fault or no fault. A clearance, the instructor's trace and a replay say that no source can reach it.
- While she's cleared, none of her locks in that plant comes off. She finishes the repair or hands the clearance back first.
- Nobody cuts off another's lock or hands back her clearance, even if she has gone home.
- An instructor may rewire a plant while someone is cleared. If that opens a path to her conveyor, the same change withdraws her clearance.
- Each withdrawal is logged, and puts a "Stop work" warning at the top of her every screen. It gives the reason, and the names that the plant and the conveyor had then. Her job's screen gives the reason too.
- A warning stays in view as she scrolls. A new one is brought into view if others fill their box, or she has zoomed in.
- No text that anyone enters widens a screen, from 320 px up. A long word breaks, and a long name in the header is cut short.
- A warning stays until she presses "I've stopped work", whatever becomes of the plant or her job, and it holds up no instructor. The plant's page lists who hasn't pressed it.
- Pressing it is logged once, and changes no job, lock or switch. Until then her requests in that plant are turned away, and aren't recorded.
- Within a minute of losing the server, her page says "Clearance can't be confirmed" in place of saying that she's cleared, until it has caught up. The clearance itself is unchanged, and so is her table of past requests. A screen that opens on a clearance says that it's checking until the server has confirmed it.
- While her card says that she's cleared, it has a line of advice that follows the plant: "Stopped needlessly: Loadout belt, Stacker belt. Locking off Crusher isolator would have done, barring a hidden fault." If there's no switch to name, the second sentence is "No lock was needed." If there's no conveyor to name, the whole line is "Nothing is stopped needlessly."
- The switches that would have done are the nearest ones. They're the first in each direction from her conveyor that isn't welded or stuck on, less each that the others make unnecessary.
- Another conveyor is stopped needlessly if nobody is cleared on it and it has no power now, but would have with the nearest switches off and her other switches on, whoever else has locked those. A stuck switch, and every other switch, stays as it is.
- Her switches are those that she has locked, and those that she turned off from her job's screen and that nobody has moved since, even on an earlier job in that plant. Turning off one that's already off doesn't count. Nor does a turn in the plant that this one was copied from, or one from before turns were kept. No other trainee is told who turned a switch.
- While she's cleared, the crew list names the conveyors that she has stopped needlessly, if there are any. The replay of a granted request, however old, has the whole line for the plant, her turns and the others' clearances as they stood. One from before those were kept goes by her locks alone. A refused one's has none.
- Advice goes by the stuck and welded switches that its screen shows. So her card and a replay go by those that she knew of, and the crew list by them all. The two can then name different conveyors.
- Advice lists names in the reader's alphabetical order, whatever their case, and Feeder 2 comes before Feeder 10.
- Where a switch's controls are below the diagram, as on a phone, her job's screen scrolls to them when she picks a switch on the diagram.
- A switch sticks where it is. One that's stuck off can still be locked. Once a trainee has tried it, everyone in the plant sees that it's stuck.
- A welded switch turns and takes locks as usual, but always passes power, so a lock on it cuts no path. A switch isn't marked as welded while it's locked or stuck, or as stuck while it's welded. It can be freed at any time.
- Instructors see welded switches and the true power. A trainee's pages treat one as sound until she finds it, and so do an instructor's for a job of his own.
- She finds a welded switch when she's refused, or withdrawn by rewiring, while it has her lock and lies on a live path that doesn't double back or pass through a source. It's then shown to her alone, until it's freed or removed, or her job is replaced or taken back.
- An instructor may give a job that can't be isolated, and is warned of it. Once its trainee is shown her live paths, she's told so too, and to tell him, if one has no switch that she could lock off as far as she knows.
- A trainee has one job in a plant at a time, and several may share a conveyor. A new job replaces her old one and leaves her locks, but isn't given while she's cleared.
- If her conveyor changes while her job's screen is open, her first test or request may be stopped to make her look, and no later one. One that she pressed while it still showed the old conveyor is turned away.
- An invitation isn't removed while a job names it.
- Of the others' jobs, a trainee sees only the unfinished ones: who, which conveyor, and whether they're cleared.
- In "Cables to", a click on a cable's × removes it at once. A key removes one only after a question that names both of its ends.
- A plant has up to 12 by 10 parts, each with a name of its own, and up to 200 cables. Case, extra spaces and invisible characters don't make a name different.
- The lists of requests and a replay give the reasons for a refusal as they were at that answer, and so does her card until she asks again.
- On the diagram, each cable has a lane of its own, and a gap between parts widens to fit its lanes. Where two cables cross, one hops over the other.
- Two people may have one name. Where two accounts' names read the same, as parts' names do, an instructor sees each one's email address beside it. A lock's tag on the diagram has room only for a first name.
- A plant is never deleted. Closing one keeps trainees out and withdraws every clearance, so each has to ask again once it reopens. If anyone is cleared, the page first names them and asks the instructor to confirm. If someone else is cleared meanwhile, it stays open and he has to try again.
- A withdrawal from before there were warnings has none. A clearance in a plant that was already closed by then stays until it's withdrawn.
- A trainee can still read her own requests and log entries once a plant is closed or her job is taken back. A request shows the plant as it stood then. Its replay has only the welded switches that she had found by that answer, even for an instructor.
- A copy of a plant has its drawing and its switches as they stand, but no locks, jobs, warnings or records. Its stuck and welded switches are hidden again.
- In a day, by UTC, one account may ask for clearance 500 times, and make 5,000 moves, which are turns, locks and tests. Handing back, removing a lock and answering a warning are never limited.
- The Activity tab shows a plant's newest 1,000 entries. Instructors' own changes aren't logged.
