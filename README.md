# Lockout Yard

A training app where maintenance crews practice cutting every source of power to a conveyor, while other crews work on the same imaginary plant.

An instructor draws the plant, marks switches as stuck and gives out jobs. Each trainee turns off switches, hangs her own locks and asks for clearance. If she's refused, the diagram traces every path that's still live. The instructor follows everyone's locks as they're hung, and can replay any request on the plant as it stood then. NOTES.md has the rules, and who may do what.

## Starting it

    ADMIN_EMAIL=you@example.com ADMIN_PASSWORD=a-long-password stet run --watch

Open http://127.0.0.1:8081, sign in, and press "Load the sample quarry". To try it alone, give yourself a job, which then appears under the plants. Anyone can join as a trainee with a mailed code, which `stet run` prints. An admin makes instructors on the People screen, and admins can demote or disable each other. This and `stet test` need Node 22.15 or later.

## What's proved
These hold for every change that the server can save, and are checked again as it's saved (src/state.stet, src/plant_rules.stet):
- Nobody is cleared, or stays cleared, while any path of any length connects her conveyor to a source without crossing a switch that she has locked off.
- A lock goes only on a switch that's off, and that switch isn't turned on or taken out while the lock is there.
- Only its owner hangs a lock or removes it.
- A stuck switch doesn't move.
- Only a trainee's own call can get her cleared.
- A trainee changes only an open plant where she has a job. She can't change its drawing, which switches are stuck, or which conveyor anyone was given.
- A recorded request or log entry is never changed or removed.

These are proved too:
- The function that answers a request clears an unfinished job whenever no path is live, so it doesn't keep the first rule by refusing everyone.
- Nothing that another trainee may do can make one of her paths live.
- A recorded request or log entry opens only for the trainee it's filed under, or an instructor. Filing it under the right one is only tested.

## What's only tested
- The page, including the trace, which is compared with a slow model that lists every path in generated plants.
- That each answered request is recorded once, and what the log says.
- That a trainee sees only her own plants, and can't tell that a switch is stuck before it's tried, or that someone else was refused.
- Accounts and roles, crews acting at once, lost replies, crashes, and the largest plant.

## Finding your way
- share/ has what both sides use. circuit.stet says when a conveyor is isolated, and paths.stet has the search behind that.
- src/ is the server. Start at plant.stet, state.stet and access.stet.
- site/src/ is the page, which starts at app.stet.

The page uses Stet's look, data tables, zoomable frame, tabs, menus, dialogs, toasts and MultiSelect. It leaves out extra/sortable, which reorders lists, since a part is dragged to a free spot on a grid. The drawing screen scrolls and doesn't use extra/zoomable, where a drag would pan. It also leaves out extra/panes, since the side column has to drop below the diagram on a phone.

## Putting it online
Stet's pages are experimental, and `stet doc KNOWN.pages` lists their known bugs.

For a hosting service, run `stet release --verify --target x86_64-linux-gnu` and then `stet deploy docker`, which adds a Dockerfile and out/backup. Ship everything in out/, and give it these settings. `stet doc DEPLOY BACKUPS` has the rest.
- HOST=0.0.0.0 serves other machines, and PORT is 8080 by default. HOSTS lists the names that people call it by, separated by commas, such as notes.example.com or a router's nas.lan or nas.fritz.box. The server refuses any other, apart from an address or a local name such as localhost.
- STET_BEHIND_PROXY=https says that a proxy in front of it handles TLS. With no proxy, as on a local network, set it to `none`. Passwords and cookies then travel unencrypted.
- DATA is the folder that it saves in, which has to be on a disk that lasts. After the first start, set DATA_THERE=1, so that it won't start empty if that disk is missing. Back it up with `out/backup --from FOLDER --to NEW_FOLDER`, and never with cp.
- ADMIN_EMAIL and ADMIN_PASSWORD add an admin. Use an address that's yours, since its mail can reset the password. If no admin can sign in, a new address adds another.
- SMTP is the mail relay's HOST:PORT, and SMTP_LOGIN is user:password@HOST if it needs a login. MAIL_FROM is the sender's address, and SITE_URL is where a mail's links lead.
