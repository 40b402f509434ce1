# Notes

SPEC.md and README.md say what the app does, and who may do what. These are the rules that must always hold, and then the others that neither of those gives.

## Rules that always hold
1. Nobody is cleared to work, or stays cleared, while any path connects her conveyor to a source without crossing an unwelded switch that she herself has locked off.
2. Nobody becomes cleared unless she asked for it herself, and her own latest test of that conveyor read "Dead" and hasn't lapsed.
3. A clearance lasts until its trainee ends it, or it's withdrawn because a path is live or the plant is closed. Until then her job isn't replaced or taken back.
4. A repair is finished only by its trainee, and only while she's cleared for it.
5. Once an instructor closes a plant, nobody is cleared in it, and every lock is still there.
6. When a clearance ends by anything but her own handing back or finishing, its trainee is warned, and sees "Stop work" without scrolling, whatever anyone has typed. Only she can end that warning, and until she does, she isn't cleared in that plant.
7. A lock hangs only on a switch, and only its owner hangs it or removes it. That switch is off, and can't be turned on, taken out of the plant or made into another kind of part.
8. A stuck switch doesn't move. Once it has been found, it stays shown until an instructor frees or removes it.
9. Every job is on a conveyor that's in its plant, and every lock's owner has a job there.
10. Only an instructor draws a plant, marks a switch as stuck or welded, or gives out a job.
11. A trainee changes nothing in a plant where she has no job, though she can still answer her warning there. Her call moves no switch but the one that she turns, and that move is logged.
12. Every request for clearance that's answered is recorded, with who asked, her conveyor and the answer that she was given. No record is ever changed or removed.
13. A trainee never sees another's requests, readings, warnings or email address, a stuck switch that nobody has tried, or a welded one that she hasn't found herself. Only a test's reading may hint at a weld.
14. A trainee is given advice only on a clearance that she has been granted, and advice changes no answer, clearance, lock, switch or record.

## Other rules

### Plants
- Power runs either way along a cable, and through panels and other conveyors. A backup feed always counts as a source.
- A plant has up to 12 by 10 parts, each with a name of its own, and up to 200 cables. Case, extra spaces and invisible characters don't make a name different.
- In "Cables to", a click on a cable's × removes it at once. A key removes one only after a question that names both of its ends.
- Closing a plant keeps trainees out, and each who was cleared has to ask again once it reopens. The page first names them and asks the instructor to confirm. If someone else is cleared meanwhile, it stays open and he has to try again. A clearance that an earlier release left in a closed plant stays until it's withdrawn.
- A copy of a plant has its drawing and its switches as they stand, but no locks, jobs, turns, warnings or records. Its stuck and welded switches are hidden again. Its name ends in " (copy)", unless that would make it longer than 60 characters.

### Jobs
- A trainee has one job in a plant at a time, and several may share a conveyor. A new job replaces her old one and leaves her locks.
- An instructor may give a job that can't be isolated, and is warned of it. Once its trainee is shown her live paths, she's told so too, and to tell him, if one has no switch that she could lock off as far as she knows.
- If her conveyor changes while her job's screen is open, her first test or request may be stopped to make her look, and no later one. One that she pressed while it still showed the old conveyor is turned away.
- Of the others' jobs, a trainee sees only the unfinished ones: who, which conveyor, and whether they're cleared.
- Nobody cuts off another's lock or hands back her clearance, even if she has gone home.
- An invitation isn't removed while a job names it.

### Stuck and welded switches
- A switch sticks where it is, and one that's stuck off can still be locked. Once a trainee has tried it, everyone in the plant sees that it's stuck.
- A switch isn't marked as welded while it's locked or stuck, or as stuck while it's welded. It can be freed at any time.
- Instructors see every weld and the true power, except on a job of their own. A trainee's pages treat a welded switch as sound until she finds it. She does that when she's refused, or withdrawn by rewiring, while it has her lock and lies on a live path that doesn't double back or pass through a source. It's then shown to her alone, until it's freed or removed, or her job is replaced or taken back.

### Testing and asking
- Until her repair is finished she can test for dead, even while she's cleared or has a warning. It reads "Live" if power really reaches her conveyor, whoever has locked what, and names no switch. Until then too, her card and the crew list show her latest reading, or that she needs to test.
- A test lapses when she hangs or removes a lock in that plant, a cable is added to it, her clearance ends, or her job is replaced or taken back. Nothing else makes it lapse, and lapsing withdraws no clearance.
- A refusal is recorded with "A path is live", "Not tested dead" or both. The lists of requests and its replay give those reasons as they were at that answer, and so does her card until she asks again.
- A trainee is shown her live paths only after a refusal or a withdrawal. The trace then follows her changes until she's cleared, and she always has to ask again.
- With no live path, her job's screen says only "No path to Crusher belt looks live" and "No path looks live now", fault or no fault. A clearance, the instructor's trace and a replay say that no source can reach it.
- Within a minute of losing the server, her page says "Clearance can't be confirmed" in place of saying that she's cleared, until it has caught up. A screen that opens on a clearance says that it's checking until the server has confirmed it.

### Warnings
- An instructor may rewire a plant while someone is cleared. If that opens a path to her conveyor, the same change withdraws her clearance.
- Each withdrawal is logged, and puts a warning at the top of her every screen, with the reason and the names that the plant and the conveyor had then. Her job's screen gives the reason too. The warning stays in view as she scrolls, and a new one is brought into view if others fill their box or she has zoomed in.
- A warning stays until she presses "I've stopped work", whatever becomes of the plant or her job. That press is logged once, and changes no job, lock or switch. Until then her requests in that plant are turned away unrecorded, and the plant's page lists her, but no instructor is held up.

### Advice
- While her card says that she's cleared, it has a line of advice that follows the plant: "Stopped needlessly: Loadout belt, Stacker belt. Locking off Crusher isolator would have done, barring a hidden fault." With no switch to name, the second sentence is "No lock was needed." With no conveyor to name, the whole line is "Nothing is stopped needlessly." Names are in the reader's alphabetical order, whatever their case, and Feeder 2 comes before Feeder 10.
- It names the nearest switches, which are the first in each direction from her conveyor that isn't welded or stuck on, less each that the others make unnecessary. It names each other conveyor that nobody is cleared on and that has no power now, but would have with the nearest switches off and her other switches on, whoever else has locked those. A stuck switch, and every other switch, stays as it is.
- Her switches are those that she has locked, and those that she turned off from her job's screen and that nobody has moved since, even on an earlier job in that plant. Turning off one that's already off doesn't count. No other trainee is told who turned a switch.
- The crew list has just the conveyors, while she's cleared and there are any. The replay of a granted request has the whole line, for the plant, her turns and the others' clearances as they stood. Where an earlier release didn't keep those, it goes by her locks alone.

### Records
- A replay shows the plant as it stood at that answer. It has only the welded switches that she had found by then, even for an instructor.
- In a day, by UTC, one account may ask for clearance 500 times, and make 5,000 moves, which are turns, locks and tests. Handing back, removing a lock and answering a warning are never limited.
- The Activity tab shows a plant's newest 1,000 entries. Instructors' own changes aren't logged.

### Screens
- No text that anyone enters widens a screen, from 320 px up. A long word breaks, and a long name in the header is cut short.
- Where a switch's controls are below the diagram, as on a phone, her job's screen scrolls to them when she picks a switch on the diagram.
- On the diagram, each cable has a lane of its own, and a gap between parts widens to fit its lanes. Where two cables cross, one hops over the other.
- Two people may have one name. Where two accounts' names read the same, as parts' names do, an instructor sees each one's email address beside it. A lock's tag on the diagram has room only for a first name.
