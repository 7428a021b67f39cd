# Room by Room Punch List

The last repairs of a renovation, shared between a site manager and their contractors. The manager lists defects. Contractors mark their repairs done, and record any damage that they've left for another trade. The app says which rooms are worth inspecting, and traces every follow-up to the defect that began it. It works on a phone, and everyone's screen follows the others' changes.

## Starting it

    ADMIN_EMAIL=you@example.com ADMIN_PASSWORD=a-long-password stet run

Open http://127.0.0.1:8080 and sign in with those, which make you the manager. Add the rooms, and invite your contractors under People. Each chooses a password by a mailed link, which `stet run` prints instead of sending. The server also starts with no settings, but nobody can sign in until it has a manager. Any manager can demote or disable another.

To check it, run `stet prove` and `stet test --scripts`. The tests need Node 22.15 or later, Chromium and Python 3.9 or later.

## What's proved

[NOTES.md](NOTES.md) has the rules. These are proved of every mutation, and checked again as each change is saved:
- Only its own contractor marks a repair done. Only a manager accepts one, and only if it's done and isn't their own.
- Only a manager sends back, reopens or withdraws a repair, and a reason is saved when they do. Its contractor needs none to take back their own "done".
- Only a manager lists a defect, edits or reassigns a repair, or changes the rooms. A contractor can add a repair only as a follow-up to one of their own.
- Every repair has a room and someone responsible, and starts out open.
- Following a follow-up's causes always ends at the original defect that's saved with it.
- No repair is deleted. Each change to one adds an event in the caller's name, and no event or note is rewritten.
- A contractor adds photos only to their own repairs, and removes only their own photos.

These are proved of the functions that decide them:
- The server's list of rooms has every room, and calls one ready exactly when it has a repair awaiting acceptance and nothing open. It never calls one signed off while it has either.
- The check of who may act always lets a contractor finish their own open repair, and lets a manager accept or send back one that someone else has done. That the call then saves it is only tested.
- One function can read a saved note, and it gives it only to a manager or to the contractor it was saved for. That it's saved for the right contractor, and that no reply passes it on to another, is only tested.

The proofs take Stet's store and its sign-in on trust.

## What's only tested

Everything else, including all that the page draws, the totals, gathering follow-ups into trees, the wording of the history, due dates, the spreadsheet, accounts, and keeping strangers out. The tests open the page as several people at once, with stale screens, races, lost replies and crashes. test/large_site.py runs the built server with 400 rooms and 2,000 repairs, and compares it with a plain model.

## What it doesn't do

It doesn't mail people about their repairs, and it doesn't work offline. Photos are kept as they were sent, at full size and with any location that the camera put in them.

## Reading the code

Start in src/ with state.stet (the data), rules.stet and lineage.stet (how it may change), access.stet (who may see and do what) and readiness.stet. The page is in site/src/, and what both sides need is in share/.

The page uses Stet's look, data_table, tree_view, zoomable, uploads, icons, dialog, menus and toasts. It leaves out:
- combobox, since a phone's own picker is easier to use on site for choosing a room or a contractor.
- sortable, since dragging a repair between statuses would skip the reason or the follow-ups that a move asks for.
- tabs, since an inspection needs a room's open and finished repairs in view together.

## Putting it online
Stet's pages are experimental, and `stet doc KNOWN.pages` lists their known bugs.

For a hosting service, run `stet release --verify --target x86_64-linux-gnu` and then `stet deploy docker`, which adds a Dockerfile and out/backup. Ship everything in out/, and give it these settings. `stet doc DEPLOY BACKUPS` has the rest.
- HOST=0.0.0.0 serves other machines, and PORT is 8080 by default. HOSTS lists the names that people call it by, separated by commas, such as notes.example.com or a router's nas.lan or nas.fritz.box. The server refuses any other, apart from an address or a local name such as localhost.
- STET_BEHIND_PROXY=https says that a proxy in front of it handles TLS. With no proxy, as on a local network, set it to `none`. Passwords and cookies then travel unencrypted.
- DATA is the folder that it saves in, which has to be on a disk that lasts. After the first start, set DATA_THERE=1, so that it won't start empty if that disk is missing. Back it up with `out/backup --from FOLDER --to NEW_FOLDER`, and never with cp.
- ADMIN_EMAIL and ADMIN_PASSWORD add the first manager. Use an address that's yours, since its mail can reset the password. If no manager can sign in, a new address adds another.
- SMTP is the mail relay's HOST:PORT, and SMTP_LOGIN is user:password@HOST if it needs a login. MAIL_FROM is the sender's address, and SITE_URL is where a mail's links lead.
