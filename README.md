# Lockout Yard

Lockout Yard is a training app for maintenance crews. They practice cutting every source of power to a conveyor before they repair it, while other crews work on the same imaginary plant.

An instructor draws the plant and gives each trainee a conveyor. He can set traps, too. A *stuck* switch won't move, and a *welded* one turns and takes locks but always passes power. These are the *hidden faults*.

The trainee turns switches off, hangs her own locks on them, tests her conveyor for dead and asks for clearance. A path from a source to her conveyor is *live* unless it crosses an unwelded switch that she herself has locked off. She's cleared exactly when no path is live and her test read "Dead". If she's refused, the diagram traces the paths that she missed. If she's cleared, she's told which other conveyors she has stopped needlessly. If a new cable then opens a path, or the plant is closed, she's warned to stop work.

Anyone can join as a trainee. She sees only the plants where she has a job, and there she sees the diagram, everyone's locks and who is repairing what. An instructor sees every plant, lock, reading, request and warning, and can replay any request on the plant as it stood then. He can also turn switches, and give himself a job. An admin is an instructor who also gives out roles, on the People screen, and admins can demote or disable each other.

## Running it

You need Stet, and Node 22.15 or later. Start the server from this folder:

    ADMIN_EMAIL=you@example.com ADMIN_PASSWORD=a-long-password stet run --watch

Once it prints `Open http://127.0.0.1:8081`, open that address. You can play both parts yourself:

1. Sign in as you@example.com, with the password a-long-password.
2. Press "Load the sample quarry", and then "Give a job".
3. Choose Loadout belt as the conveyor. Type "Admin" under "Trainees", pick yourself, and press "Give the job".
4. Press "Plants". Under "Your own jobs", press "Loadout belt".
5. Pick Feeder 4 on the diagram, and press "Turn off" and then "Hang my lock". The belt stops.
6. Press "Test for dead", which reads "Dead", and then "Ask for clearance". You're refused, and the diagram traces a path from Battery bank. Battery switch is off, but anyone could turn it on.
7. Pick Battery switch, and press "Hang my lock". A new lock calls for a new test, so press "Test for dead" and "Ask for clearance" again. Your card says "Cleared to work".
8. Press "I've finished the repair", and then "All clear". Your card says "Repair finished".
9. Press "Remove my lock". Then pick Feeder 4, and press "Remove my lock" and "Turn on". Your card says "Job complete", and the belt runs again.

To add a trainee, open the address in a private window and press "Create an account". The code that would be mailed to her is printed by `stet run`.

`stet prove` checks the proofs, and `stet test` runs the tests.

## What's proved

These hold for every plant and every call, and not just the ones that someone has tried.

**Clearances.** Nobody is cleared, or stays cleared, while a path of any length is live. She's cleared only by her own request, and only with a "Dead" from her own true test. That test lapses just when NOTES.md says, except that an instructor's change that touches only jobs could also start hers afresh. A clearance lasts until she ends it, a path opens or the plant is closed. In those last two cases she's warned, and can't be cleared there until she has answered. She finishes a repair only while she's cleared for it.

**Locks and switches.** A lock hangs only on a switch that's off, and that switch can't be turned on, removed or marked as welded while it's there. Only its owner hangs or removes it, and not even she can remove it while she's cleared. So nothing that another trainee does can make one of her paths live. A stuck switch never moves, and once it's found it stays shown until it's freed or removed. A trainee's call moves only the switch that she turns, and that move is logged. If she turned it off, it counts as hers until it next moves. She changes only an open plant where she has a job, and never its drawing, which switches are faulty or anyone's conveyor.

**Records.** Each answered request adds exactly one record, with the plant as it stood and the answer that she was given. No record or log entry is ever changed or removed, and no plant is deleted. Nobody adds more than 500 requests in a day.

**She isn't turned away for nothing.** In an open plant where she has a job, she can turn, lock, unlock, test, ask and hand back whenever the rules allow it. A daily limit never stops her unlocking or handing back. She's always sent each of her warnings, and can always answer it.

**Secrets.** A stuck switch that nobody has tried makes no difference to her job's view, her requests, her warnings, a replay, the log or the reply to any of her actions, unless she tries that very switch. The same goes for a weld that she hasn't found, except when she tests or asks. She finds a weld only under her own lock, as she's refused or her clearance is withdrawn. Once that search is made, her diagram has just the paths that are really live. Her job's view doesn't show whether someone else has been refused, or what they read or found. A request, a log entry or a warning opens only for its own trainee or an instructor.

**The trace and the advice,** as far as their screen knows of the hidden faults. The trace lists a route exactly when some path is live, and each route that it lists is live. It marks every live path that doesn't double back, as far as its first source. If her locks isolate her conveyor, so would the switches that the advice names, and none of those could be left out. The advice names just the conveyors that NOTES.md calls stopped needlessly.

src/store_rules.stet has each rule that a save must pass, and those are checked again as the server runs.

### Where the proofs stop

- They trust Stet's store, and that sign-in gives the right user and role. They don't cover a call that panics, or how long one takes.
- They end at the values that the server returns, and that the trace and the advice work out. Sending and drawing those is only tested.
- The secrets about faults and other trainees are proved of one reply at a time, and not of what a call saves for later. A new export isn't covered until it's added to src/secrecy.stet.
- The store's rules can't tell which call made a change. So they would let a new call of a trainee's turn a switch, give her a true reading or end her warning, if it logged that, or show her a weld under her lock that's on no live path. They would also let an instructor's call save a cable to a missing part. No call does that today, but it isn't proved.
- They cover this build's changes, and not the rows that another release saved. A new release checks those as it starts, and won't start on an unsafe clearance, or on a lock, a job or a fault that's out of place.

Four more rules aren't proved, but are checked on every call. Only an instructor sets someone else's name. Nobody logs more than 5,000 turns, locks and tests in a day. A new warning never takes the place of one that's there. A new part never takes the id of one that's there, and the proofs about locks and jobs rely on that check.

## What's only tested

The whole page is only tested, by scenes that open it for each person. That includes its words, when it shows advice and which plant it gives that, the warning on every screen, "Clearance can't be confirmed" and the layout of the cables. Narrow screens were tried in Chromium, and not on a real phone.

The trace and the advice are also compared with slow models, in generated plants. Only that comparison shows that the trace marks nothing but live paths and lists the shortest routes, and so that she finds no weld off a live path. That every refusal and every withdrawal by rewiring looks for welds is only tested too.

On the server, it's only tested that an instructor's valid changes are accepted, and that he's shown everything. So is what goes into a copy of a plant, which faults a replay has, which sources and words a refusal gives, and the names and the reason in the warning that she's sent. The same goes for logging each withdrawal, for the log's entries other than turns, tests and answered warnings, and for counting each record toward the right trainee's day.

Some secrets are only tested. A trainee is never sent another's email address. Her list of jobs has only her own plants, and gives away no hidden fault. No reply beyond those above shows that someone else was refused or warned, or what she read or found.

Tests alone cover accounts, roles and invitations, a drawing's limits, crews who act at once, slow or repeated calls, crashes and the largest plant.

## Known limits

**The trace and the advice go by the faults that their screen shows.** Her card and replays go by the faults that she knew of, and the crew list by them all, so they can name different conveyors. A weld that she hasn't found can leave her trace with no path to a conveyor that's running, so her job's screen says only that none "looks live". It can also make her advice name a switch that wouldn't have done, and so can a stuck switch that nobody has tried, so advice ends "barring a hidden fault". Her test and her clearance always go by the real welds.

There are also these smaller limits:
- A "Dead" stays on her card even if someone then turns the power back on. She's still refused if she asks.
- "Take back" needs a second press if the instructor has watched that job change.
- On a slow network, a press of "Turn off" or "Hang my lock" on a second switch is dropped while the first is being saved.
- On the drawing screen, "Done", or picking another part, doesn't save a name that was typed without "Rename".
- A trainee may always read her own requests and log entries. But no screen shows her the log, or leads to her requests once the plant is closed or her job is taken back. A replay's address still opens.
- Searching the requests for "Refused" finds nothing. The Answer filter does that.

## Finding your way

NOTES.md has the exact rules, and AGENTS.md says how to change the code.

- share/ has what both sides use. circuit.stet says when a conveyor is isolated, paths.stet has the search behind that, and advice.stet says what she has stopped needlessly.
- src/ is the server. Start at plant.stet and state.stet, which say what's saved. store_rules.stet says how that may change, and access.stet who may see it.
- site/src/ is the page, which starts at app.stet. lanes.stet and geometry.stet lay out the cables.

The page uses Stet's look, data tables, zoomable frame, tabs, menus, dialogs, toasts and MultiSelect. It leaves out extra/sortable, which reorders lists, since a part is dragged to a free spot on a grid. The drawing screen scrolls and doesn't use extra/zoomable, where a drag would pan. It also leaves out extra/panes, since the side column has to drop below the diagram on a phone.

## Putting it online
Stet's pages are experimental, and `stet doc KNOWN.pages` lists their known bugs.

For a hosting service, run `stet release --verify --target x86_64-linux-gnu` and then `stet deploy docker`, which adds a Dockerfile and out/backup. Ship everything in out/, and give it these settings. `stet doc DEPLOY BACKUPS` has the rest.
- HOST=0.0.0.0 serves other machines, and PORT is 8080 by default. HOSTS lists the names that people call it by, separated by commas, such as notes.example.com or a router's nas.lan or nas.fritz.box. The server refuses any other, apart from an address or a local name such as localhost.
- STET_BEHIND_PROXY=https says that a proxy in front of it handles TLS. With no proxy, as on a local network, set it to `none`. Passwords and cookies then travel unencrypted.
- DATA is the folder that it saves in, which has to be on a disk that lasts. After the first start, set DATA_THERE=1, so that it won't start empty if that disk is missing. Back it up with `out/backup --from FOLDER --to NEW_FOLDER`, and never with cp.
- ADMIN_EMAIL and ADMIN_PASSWORD add an admin. Use an address that's yours, since its mail can reset the password. If no admin can sign in, a new address adds another.
- SMTP is the mail relay's HOST:PORT, and SMTP_LOGIN is user:password@HOST if it needs a login. MAIL_FROM is the sender's address, and SITE_URL is where a mail's links lead.
