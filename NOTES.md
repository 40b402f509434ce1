# Notes

## Open questions
- **May a plant be closed while someone is cleared to work in it?** Today it may, and she stays cleared but can't see her job or hand it back. If it's then rewired, her clearance is withdrawn, but she isn't shown "Stop work" until it's opened again. Refusing to close it would be safer, but one trainee who went home cleared would then keep it open.
- **Must a trainee see "Stop work" before her job changes?** Today an instructor may replace or take back a withdrawn job at once, which removes that warning. The alternative is to wait until she has acknowledged it.
- **May two people have the same name?** Today they may, and an instructor's lists of crew, locks and requests show them alike. Those lists could show their email addresses too.
- **Are 500 requests and 5,000 turns and locks a day enough for one account?** The brief has no limit, but without one a trainee can fill the server in minutes. Records are never removed, so at these limits she can still add about 10 MB a day in the largest plant, and more if it's full of locks.
- **May an instructor cut off a lock whose owner has gone home?** The brief only says what trainees may remove. We chose the safer reading, so nobody may. The same goes for a clearance that she never handed back. Neither keeps anyone else from being cleared, and the instructor can copy the plant to start afresh.
- **What if a plant is rewired while someone is cleared to work on it?** We let the instructor do that. If it opens a path to her conveyor, the same change withdraws her clearance.
- **Do trainees know which switches are stuck?** We chose not, until one of them tries to turn it.

## Who may see and do what
- **A visitor** can sign in, or join as a trainee.
- **A trainee** sees only the plants where she has a job. There she sees the diagram, everyone's locks, and who is repairing what. She turns switches, hangs and removes her own locks, and asks for her own clearance.
- **An instructor** sees every plant, lock and request. Instructors draw plants, turn switches, mark them as stuck and give out jobs, to themselves too.
- **An admin** is an instructor who also gives out roles.

## Rules that always hold
1. Nobody is cleared to work while any path connects her conveyor to a source without crossing a switch that she herself has locked off.
2. A lock hangs only on a switch. That switch is off, and can't be turned on, taken out of the plant or made into another kind of part.
3. Only its owner hangs a lock or removes it.
4. A stuck switch doesn't move.
5. Nobody is cleared unless she asked for it herself.
6. Only an instructor draws a plant, marks a switch as stuck or gives out a job.
7. A trainee changes nothing in a plant where she has no job.
8. Every request for clearance that's answered is recorded, with who asked, her conveyor and the answer that she was given. No record is ever changed or removed.
9. A trainee never sees another's requests, or that a switch is stuck before someone has tried it.
10. A repair is finished only by its trainee, and only while she's cleared for it.
11. Every job is on a conveyor that's in its plant, and every lock's owner has a job there.
12. A clearance lasts until its trainee ends it, or a live path withdraws it. Until then her job isn't replaced or taken back.

## Other rules
- Power runs either way along a cable, and through panels and other conveyors. A backup feed always counts as a source.
- A trainee is shown her live paths only after a refusal or a withdrawal. The trace then follows her changes until she's cleared, and she always has to ask again.
- While she's cleared, none of her locks in that plant comes off. She finishes the repair or hands the clearance back first.
- A switch sticks where it is. One that's stuck off can still be locked. Once a trainee has tried it, everyone in the plant sees that it's stuck.
- An instructor may give a job that can't be isolated, and is warned of it.
- A trainee has one job in a plant at a time, and several may share a conveyor. A new job replaces her old one and leaves her locks, but isn't given while she's cleared.
- An invitation isn't removed while a job names it.
- Of the others' jobs, a trainee sees only the unfinished ones: who, which conveyor, and whether they're cleared.
- A plant has up to 12 by 10 parts, each with a name of its own, and up to 200 cables. Case, extra spaces and invisible characters don't make a name different.
- A plant is never deleted. Closing one keeps trainees out, and keeps its locks and clearances.
- A trainee can still read her own requests and log entries once a plant is closed or her job is taken back. A request shows the plant as it stood then.
- A copy of a plant has its drawing and its switches as they stand, but no locks, jobs or records. Its stuck switches are hidden again.
- In a day, by UTC, one account may ask for clearance 500 times, and turn or lock switches 5,000 times. Handing back and removing a lock are never limited.
- The Activity tab shows a plant's newest 1,000 entries. Instructors' own changes aren't logged.
