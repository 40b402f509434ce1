# Notes

## Open questions
- **May an instructor cut off a lock whose owner has gone home?** The brief only says what trainees may remove. We chose the safer reading, so nobody may. A forgotten lock doesn't keep anyone else from being cleared, and the instructor can copy the plant to start afresh.
- **What if a plant is rewired while someone is cleared to work on it?** We let the instructor do that. If it opens a path to her conveyor, the same change withdraws her clearance.
- **Do trainees know which switches are stuck?** We chose not, until one of them tries to turn it.

## Who may see and do what
- **A visitor** can sign in, or join as a trainee.
- **A trainee** sees only the plants where she has a job. There she sees the diagram, everyone's locks, and who is repairing what. She turns switches, hangs and removes her own locks, and asks for her own clearance.
- **An instructor** sees every plant, lock and request. Instructors draw plants, turn switches, mark them as stuck and give out jobs, to themselves too.
- **An admin** is an instructor who also gives out roles.

## Rules that always hold
1. Nobody is cleared to work while any path connects her conveyor to a source without crossing a switch that she herself has locked off.
2. A switch that has anyone's lock on it is off, and can't be turned on or taken out of the plant.
3. Only its owner hangs a lock or removes it.
4. A stuck switch doesn't move.
5. Nobody is cleared unless she asked for it herself.
6. Only an instructor draws a plant, marks a switch as stuck or gives out a job.
7. A trainee changes nothing in a plant where she has no job.
8. Every request for clearance that's answered is recorded, and no record is ever changed or removed.
9. A trainee never sees another's requests, or that a switch is stuck before someone has tried it.
