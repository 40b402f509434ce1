# Lockout Yard

A training app where maintenance crews practice cutting every source of power to a conveyor, while other crews work on the same imaginary plant.

An instructor draws the plant, marks switches as stuck or welded and gives out jobs. Each trainee turns off switches, hangs her own locks, tests for dead and asks for clearance. If she's refused, she's told why, and the diagram traces every path that's still live. Once she's cleared, she's told which conveyors she has stopped needlessly, and which switches would have done. The instructor follows everyone's locks as they're hung, and can replay any request on the plant as it stood then. If he rewires or closes the plant under someone who's cleared, she's told to stop work until she answers. NOTES.md has the rules, and who may do what.

## Starting it

    ADMIN_EMAIL=you@example.com ADMIN_PASSWORD=a-long-password stet run --watch

Open http://127.0.0.1:8081, sign in, and press "Load the sample quarry". To try it alone, give yourself a job, which then appears under the plants. Anyone can join as a trainee with a mailed code, which `stet run` prints. An admin makes instructors on the People screen, and admins can demote or disable each other. This and `stet test` need Node 22.15 or later.

## What's proved
**Every change that the server can save** follows these rules, and is checked again as it's saved (src/state.stet, src/plant_rules.stet):
- Nobody is cleared, or stays cleared, while any path of any length connects her conveyor to a source without crossing an unwelded switch that she has locked off.
- Nobody becomes cleared unless her job has a reading of "Dead". A job gets a reading only from its trainee's own logged test, and it's "Live" exactly when power really reaches her conveyor at that moment. A "Dead" stays even if someone then turns the power back on.
- Her reading goes when she hangs or removes a lock, a cable is added, her clearance ends or she's given other work. Nothing else takes it away, except an instructor who starts her job afresh while giving out jobs or taking them back.
- Only a switch is welded. It isn't marked as welded while it's locked, and is never both welded and stuck.
- She finds a weld only when she's refused, or her clearance is withdrawn for a live path, and only if it's real and has her lock. It stays found until it's freed or removed, or her job is replaced or taken back.
- Every lock is on a switch that's off. That switch isn't turned on, taken out or made into another kind of part while the lock is there.
- Only its owner hangs a lock or removes it, and she can't remove it while she's cleared.
- Only a switch is off or stuck, and a stuck one doesn't move. It's found only when someone's try at a stuck switch is logged, and then stays found until an instructor frees or removes it.
- A trainee's change moves at most one switch in a plant, and logs which one and which way.
- A switch is kept as one that she turned off only by her own logged turn, which moved it. It stays hers until it next moves or is removed, and no longer.
- Every job is on a conveyor that's in its plant, and every lock's owner has a job there.
- A job goes through its stages in order. Only a trainee's own call gets her cleared or refused, and she finishes a repair only under her clearance for it.
- A clearance lasts until its trainee ends it, or it's withdrawn because a path is live or the plant is closed. Until then nobody can replace her job or take it back.
- The change that closes a plant leaves nobody cleared in it, and every lock there. Nobody becomes cleared in a closed plant.
- A change that ends her clearance, unless it's her own handing back or finishing, saves a warning for her with the plant, the conveyor and a true reason. Nothing else adds one.
- A warning stays as it is until its own trainee answers it, which is logged. Until then no request of hers is recorded in that plant, so she isn't cleared there.
- A trainee changes only an open plant where she has a job. She can't change its drawing, which switches are stuck or welded, or what anyone was given to repair.
- A job never becomes cleared or refused without a new recorded request. Each is filed under the trainee who asked, with her conveyor, the drawing, switches and locks as they stood, the welds that she had found, her own turns, the conveyors that others were cleared on, and the right answer and reasons. That answer is the one that her job was given.
- A recorded request or log entry is never changed or removed, and a plant is never deleted.
- Nobody adds more than 500 requests to the records in a day.

It's proved from these that nothing another trainee may do can make one of her paths live.

**The server lets a trainee do her job** (src/work.stet, src/requests.stet), in any open plant where she has one. A daily limit can stop her turning, locking, testing or asking, but never unlocking or handing back. Apart from that:
- She can turn any switch that isn't stuck, except to turn on one that's locked. If it's stuck she's told so, and only that one is marked as found.
- She can hang a lock on any switch that's off and doesn't have hers, and can remove any of her own unless she's cleared.
- She can test until her repair is finished, even with a warning. Her reply and the log have the true reading, which takes the place of her earlier one.
- A request for her conveyor is answered unless she's already cleared, has finished or has a warning there. She's cleared exactly when no path is live and her reading is "Dead". The search for a path always ends.
- Each answered request adds exactly one record, even for a second refusal. Her reply, her job and that record have the same answer.
- Once she's cleared, she can finish or hand the clearance back.
- She moves no switch but the one that she turns, and her job's view has exactly the stuck switches that have been found, and the welds that she has found on this job.
- Each switch that she turns off is kept as hers. Her job's view has exactly her own turns, and the conveyors on which someone is cleared.

**She can always see and answer her warnings** (src/warnings.stet), whatever has become of the plant or her job. Her list has one for each plant where she's warned, and no other. An answer is never refused, and changes no job, lock or switch. If it's for the warning that she has now, it ends that one and is logged once, and otherwise it does nothing.

**The trace and the advice go by the faults that their screen shows,** so the next two rules hold only as far as that screen knows. Her card and replays go by the faults that she knew of, and the crew list by them all, so they can name different conveyors. A weld that she hasn't found can leave her trace with no path to a conveyor that's running, so her job's screen says only that none "looks live". It can also make her advice name a switch that wouldn't have done, and so can a stuck switch that nobody has tried, so advice ends "barring a hidden fault". Her test and her clearance always go by the real welds.

**The trace misses no live path** (share/tracing.stet).
- It lists no route and marks no part exactly when no path is live. Each route that it lists is live.
- It marks every live path that doesn't double back, as far as the first source that it meets.
- A part has power just when a source reaches it without crossing a switch that's off.

**The advice would have done** (share/advice.stet).
- If her own locks isolate her conveyor, so would locking off just the switches that it names.
- None of those is welded or stuck on, and none could be left out. Each is the first usable switch on some path from her conveyor.
- It names just the conveyors that nobody is cleared on and that have no power, but would have with those switches off and the others that she has locked or turned off back on, while stuck switches stay put.
- So it never names one that someone is cleared on, or her own while that's isolated. It names none if she has locked and turned off only those switches.

**The search for welds finds those that explain a refusal or a withdrawal** (src/clearance.stet, src/secrecy.stet). It finds exactly the ones that have her lock and are on the real plant's trace. With those shown, her diagram has just the paths that are really live at that moment. That every refusal, and every withdrawal by rewiring, makes this search is only tested.

**A new job starts with no reading and no found welds** (src/clearance.stet), even if it's the same job again.

**Secrets** (src/secrecy.stet, src/access.stet):
- An untried stuck switch makes no difference to her job's view, her requests, her warnings, a replay or the log. Nor does it change the reply to any of her seven actions, or the words that turn one away, unless she tries to move that very switch.
- A weld that she hasn't found makes no difference to those screens either, or to her reply for any action but testing and asking.
- Her job's view is the same whether another trainee has been refused or is still isolating, and whatever that trainee's reading and found welds are.
- A recorded request, log entry or warning opens only for the trainee it's filed under, or an instructor.

### Where the proofs stop
- They trust Stet's store, and that sign-in gives the right user and role. They don't cover a call that panics, or how long one takes.
- They end at the values that the server returns and that the trace works out. Sending and drawing those is only tested.
- The first three secrets are proved of one reply at a time, and not of what a call saves for later. A new export isn't covered until it's added to src/secrecy.stet.
- The store's rules can't tell which call made a change. So they would let a new call of a trainee's turn a switch, give her a true reading or end her warning, if it logged that, or show her a weld under her lock that's on no live path. They would also let an instructor's save a cable to a missing part. No call does that today, but it isn't proved.
- They cover this build's changes, and not the rows that another release saved.

## What's checked as it runs
- A new release doesn't start if a saved plant has an unsafe clearance, a lock that's not on an off switch or whose owner has no job, a job that's not on a conveyor, something other than a switch that's off, stuck or welded, a switch that's both stuck and welded, or a found weld that isn't there.
- Only an instructor sets someone else's name.
- Nobody logs more than 5,000 turns, locks and tests in a day.
- A new warning never takes the place of one that's there.
- A new part never takes the id of one that's there. The proofs about locks and jobs rely on this check.

## What's only tested
- The page, including that a warning is on every screen, the question before closing, and "Clearance can't be confirmed", which is tried with generated outages. Also that the trace marks nothing but live paths and lists the shortest routes, for which it's compared with a slow model that lists every path in generated plants. That she finds no weld off a live path rests on that comparison.
- When advice is shown, which plant and faults each screen gives it, which turns and clearances the crew list and a replay give it, its words and their order. The page works it out from what it has already been sent, and makes no call for it. It's also compared with a slow model, in generated plants and generated classes.
- That her job's screen says "looks live" and her advice "barring a hidden fault", whichever switch is welded.
- That no text widens a screen, which is tried with the longest names at five widths from 320 px, and that a warning is in view wherever she has scrolled. These ran in Chromium, and not on a real phone.
- That no key in "Cables to" removes a cable without a question, and that a new job stops at most her first test or request.
- The warnings that a job can't be isolated, that a replay and a copy have the right welds, that a copy has nobody's turns, and that a replay has every stuck switch that had been found.
- That cables have lanes of their own and hop where they cross, which is tried on generated drawings, what's in the first screenful, and that a phone scrolls to a picked switch's controls.
- That an instructor's valid changes are accepted, and that she's shown every lock, weld, reading, request and unanswered warning, and each namesake's address.
- That a request or a test which the network repeats is recorded once, which sources a refusal's record names, and the words for its reasons.
- That each withdrawal is logged, what the log's other entries say, and whom they're filed under.
- That the warning she's sent has the saved one's names and reason.
- That each record counts toward the right trainee's day, and that she isn't stopped before her limit.
- That a trainee's list of jobs has only her own plants and doesn't give away a stuck or welded switch, and that no other reply shows that someone else was refused or warned, or what she read or found.
- That a trainee is never sent another's email address.
- Accounts, roles and invitations, a drawing's limits, drawing on a slow network, crews acting at once, lost replies, crashes, and the largest plant.

## Finding your way
- share/ has what both sides use. circuit.stet says when a conveyor is isolated, and paths.stet has the search behind that. advice.stet says what she has stopped needlessly.
- src/ is the server. Start at plant.stet, state.stet and access.stet.
- site/src/ is the page, which starts at app.stet. lanes.stet and geometry.stet lay out the cables.

The page uses Stet's look, data tables, zoomable frame, tabs, menus, dialogs, toasts and MultiSelect. It leaves out extra/sortable, which reorders lists, since a part is dragged to a free spot on a grid. The drawing screen scrolls and doesn't use extra/zoomable, where a drag would pan. It also leaves out extra/panes, since the side column has to drop below the diagram on a phone.

## Putting it online
Stet's pages are experimental, and `stet doc KNOWN.pages` lists their known bugs.

For a hosting service, run `stet release --verify --target x86_64-linux-gnu` and then `stet deploy docker`, which adds a Dockerfile and out/backup. Ship everything in out/, and give it these settings. `stet doc DEPLOY BACKUPS` has the rest.
- HOST=0.0.0.0 serves other machines, and PORT is 8080 by default. HOSTS lists the names that people call it by, separated by commas, such as notes.example.com or a router's nas.lan or nas.fritz.box. The server refuses any other, apart from an address or a local name such as localhost.
- STET_BEHIND_PROXY=https says that a proxy in front of it handles TLS. With no proxy, as on a local network, set it to `none`. Passwords and cookies then travel unencrypted.
- DATA is the folder that it saves in, which has to be on a disk that lasts. After the first start, set DATA_THERE=1, so that it won't start empty if that disk is missing. Back it up with `out/backup --from FOLDER --to NEW_FOLDER`, and never with cp.
- ADMIN_EMAIL and ADMIN_PASSWORD add an admin. Use an address that's yours, since its mail can reset the password. If no admin can sign in, a new address adds another.
- SMTP is the mail relay's HOST:PORT, and SMTP_LOGIN is user:password@HOST if it needs a login. MAIL_FROM is the sender's address, and SITE_URL is where a mail's links lead.
