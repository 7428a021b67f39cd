# Room by Room Punch List

The last repairs of a renovation, shared between a site manager and their contractors. The manager lists defects. Contractors mark their repairs done, and record any damage that they've left for another trade. A repair can wait for others, so that trades come in the right order, and it then waits for the damage that they leave in its room too. The app says which rooms are worth inspecting, and traces every follow-up to the defect that began it. It works on a phone, and everyone's screen follows the others' changes.

## Starting it

    ADMIN_EMAIL=you@example.com ADMIN_PASSWORD=a-long-password stet run

Open http://127.0.0.1:8080 and sign in with those, which make you the manager. Add the rooms, and invite your contractors under People. Each chooses a password by a mailed link, which `stet run` prints instead of sending. The server also starts with no settings, but nobody can sign in until it has a manager. Any manager can demote or disable another.

To check it, run `stet prove --thorough` and `stet test --scripts`. The tests need Node 22.15 or later, Chromium and Python 3.9 or later.

## What's proved

[NOTES.md](NOTES.md) has the rules. A repair is *open* until its contractor marks it *done*, and then awaits acceptance. An open repair is *held* while one that it directly waits for is open. A *note* is any note on a repair, a reason, or what's said with "done".

The proofs share these gaps:
- They cover only the server. That a form sends what was entered, and that the page and the spreadsheet show what the server sent, is only tested.
- They take Stet's store and its sign-in on trust, and say nothing of a call that panics. Who can make someone a manager is only tested.
- That titles, notes and due dates are saved and sent as they were typed is only tested.
- Rows that an earlier release saved are checked only for a room, a contractor, a true original defect and no circle of waits, as the server starts. Where that release didn't save a repair's first contractor, or which photos are evidence, working that out is only tested.

**What can be saved.** These are proved of every change, and checked again as it's saved:
- Only its own contractor marks a repair done, and never while it's held.
- Only a manager accepts a repair, and only if it's done and isn't their own.
- Only a manager sends back, reopens or withdraws a repair, and a reason is saved when they do. Its contractor needs none to take back their own "done".
- Only a manager lists a defect, edits or reassigns a repair, or changes the rooms.
- A contractor can add a repair only as a follow-up to one that they have or once had. They can't if more than 2,000 follow-ups that are counted against them would then be open or done.
- Every repair has a room and someone responsible, and starts out open. None is listed for, given to or reopened for someone who has no account.
- No follow-up is recorded for a repair that's withdrawn.
- A new follow-up is counted against someone who has or once had the repair that caused it. No contractor can put it down to another.
- A repair waits for at most 10 others. A new wait is for a repair that exists and isn't withdrawn.
- Once a repair is listed, its waits change only while it's open, and only by a manager or as a follow-up is recorded. Its history says just which were added and removed.
- Recording a follow-up takes no wait from another repair. It adds only a wait for that follow-up, and only to a repair in the same room that directly waited for its cause.
- No repair is deleted. Each change to one, and each note, adds one event to its history, which says who did what and when. Nothing else adds an event, and no event or note is rewritten.
- A listed repair's event is saved as an edit exactly when its title, details, room or due date has changed, even if it's also a reassignment.
- Only a manager or its contractor adds a note to a repair.
- A contractor who has made 500 of a repair's events adds no note to it, and doesn't take back "done". The counting, and that the limit is 500, are only tested.
- A new title, or a room's or a person's new name, has a character that can be read. Which characters count is only tested.
- A contractor adds photos only to their own repairs, and removes only their own photos.
- Accepting, sending back or reassigning a repair makes its photos evidence for good, and only a manager removes those. That a contractor can remove any other photo of their own is only tested.

Two more are checked on every change, which isn't saved if it breaks one. It's proved that the checks are enough:
- Following a follow-up's causes always ends at its original defect. Its cause never changes, and nor does whom it's counted against.
- No repair waits for itself, directly or through others of any status. So while anything is open, some open repair isn't held. It's also proved that listing a repair, recording follow-ups and changing waits never close such a circle.

**What an action does:**
- A contractor can always mark their own open repair done, with no follow-ups, unless it's held. Until they reach the limit of 500 events, they can also send a note with "done", and take "done" back. A manager can always send a done repair back, or accept it if it's someone else's. The new status is then saved.
- The exception is that each of those is refused if the repair has had a new event since the person saw it, and so is a "done" with follow-ups. A repair gets no event from a photo, from a follow-up of its own, or from being held or freed. So a manager can accept one without having seen its latest follow-up.
- When a "done" with follow-ups is saved, one open repair is added for each, and no other. Every follow-up has the cause, room and contractor that were asked for.
- A follow-up is counted against the contractor who records it, whoever sends it with "done", or the one whom a manager names. A manager has to name someone unless the repair has never changed hands. If they don't, it's counted against that repair's contractor.
- A new defect or follow-up, and a manager's change to a repair's waits, are saved with just the waits that the server was sent. For a follow-up that waits for another in the same "done" form, that's only tested.
- When a follow-up is saved, each open repair that was already listed in its room and directly waited for its cause waits for it too, in the same change. There are just two exceptions. One is a repair that has 10 waits by that follow-up's turn in the form, counting finished ones. The other is a repair that the follow-up waits for, directly or through others. If two new waits would close a circle together, which is left out is only tested.
- An invitation is never withdrawn while that person has an open repair, and no other code removes an account.

That a valid defect, follow-up, wait or note is never refused is only tested. That includes a "done" with follow-ups, and a follow-up that meets one of the two exceptions.

**What people are sent:**
- The list of rooms has every room. A room is called ready exactly when it has a repair awaiting acceptance and nothing open, and not ready exactly when it has an open one. With neither, it's signed off if it has an accepted repair, and otherwise has no defects.
- A room's list has just the repairs in that room. The "All repairs" table has one line for every repair, with its waits.
- "My work" has just the person's own open and done repairs, each in the right section: to do, held or awaiting acceptance.
- A tree of follow-ups has an original defect and each follow-up that traces to it, once, and no other. Every follow-up is in a tree on the Follow-ups screen, and every repair is in the tree on its own page.
- In all of those, and on its own page, a repair has its true status, cause and original defect.
- Outside the table, a repair also names just the follow-ups that it caused, apart from withdrawn ones, and just the repairs that it's holding up. If it's open or done, it names just the open ones that it waits for.
- Outside the table, a repair is called held exactly when it is, and is then never offered "done". Which buttons are offered otherwise is only tested.
- A note can be read by just the managers and the contractor who had the repair when it was written. A reason for sending back or reopening also goes to whoever has the repair now, and is always in the history that they're sent.
- For anyone else, a repair's history and its own summary are the same whatever the note says. That the lists and other replies give nothing away is only tested.

## What's only tested

Everything else, including all that the page draws, the totals, the names and titles in a reply, how "My work" is grouped and sorted, deadlines passing up the line, whom a room is waiting on, the lists of waits on a repair's page, what a form offers to wait for, a follow-up's status and room where its cause names it, the wording of the history, due dates, that rooms' names differ, the spreadsheet, accounts, and keeping strangers out. That a note has something to read is checked by its type as each call arrives.

- The tests open the page as several people at once, with stale screens, races, lost replies and crashes.
- src/presses.tests changes each list in many ways, and presses at generated times afterward. It's proved only that the page asks whether a list has just changed before it sends Accept or "Not done yet".
- src/unpicked_waits.tests types and picks waits in each form, which has to save them all or nothing.
- src/printing.tests compares the lists and a repair's page with their printouts.
- src/rules.tests breaks each rule about saved data on purpose, and names the rule that has to refuse it.
- src/privacy.tests writes every kind of note in two worlds, also on repairs that change hands, and compares all that another contractor is sent. src/access.tests does that for email addresses.
- src/model.tests compares the totals, the lists, the order of "My work" and the refusals with a plain model, on generated steps.
- test/large_site.py runs the built server with 400 rooms and 2,000 repairs, and compares it with another. It also loads the lists with all the follow-ups that one contractor may add, and times them with 2,000 repairs that each wait for the ten before. And it sends a "done" with 2,000 follow-ups to a room where as many repairs are waiting, and loads a history to which three contractors have each added 500 of the longest notes.

## Limits

- For one second after anything in a list of repairs changes on screen, a press on Accept or "Not done yet" in that list does nothing, and says so. Opening a screen isn't a change. After that second, a press goes to whichever repair is there, since the page can't know which was meant.
- Once a contractor has made 500 of one repair's events, their further notes on it are refused, including one that's sent with "done", and so is their "Not done yet". They can still mark it done without a note, and record follow-ups. Managers have no limit, and another contractor has their own 500.
- A history that was already too long to load before that limit stays as it is, so that repair's page doesn't open.

## What it doesn't do

It doesn't mail people about their repairs, and it doesn't work offline. Photos are kept as they were sent, at full size and with any location that the camera put in them. Notes and photos are limited only for each repair, and not for a person or for the site, so one account could fill the server.

## Reading the code

Start in src/ with state.stet (the data), rules.stet and lineage.stet (how it may change), access.stet (who may see and do what), handovers.stet (who has had a repair), holds.stet and circles.stet (what waiting means), follow_up_waits.stet (who waits for a new follow-up) and readiness.stet. The claims about a reply are on its query, apart from those in privacy.stet. The page is in site/src/, and what both sides need is in share/.

The page uses Stet's look, data_table, tree_view, zoomable, uploads, icons, dialog, menus, toasts, and combobox for choosing waits. It leaves out:
- combobox for choosing a room or a contractor, since a phone's own picker is easier to use on site.
- sortable, since dragging a repair between statuses would skip the reason or the follow-ups that a move asks for.
- tabs, since an inspection needs a room's open and finished repairs in view together.

## Putting it online
Stet's pages are experimental, and `stet doc KNOWN.pages` lists their known bugs.

For a hosting service, run `stet release --verify --target x86_64-linux-gnu` and then `stet deploy docker`, which adds a Dockerfile and out/backup. Ship everything in out/, and give it these settings. `stet doc DEPLOY BACKUPS` has the rest.
- HOST=0.0.0.0 serves other machines, and PORT is 8080 by default. HOSTS lists the names that people call it by, separated by commas, such as notes.example.com or a router's nas.lan or nas.fritz.box. The server refuses any other, apart from an address or a local name such as localhost.
- STET_BEHIND_PROXY=https says that a proxy in front of it handles TLS. With no proxy, as on a local network, set it to `none`. Passwords and cookies then travel unencrypted.
- DATA is the folder that it saves in, which has to be on a disk that lasts. After the first start, set DATA_THERE=1, so that it won't start empty if that disk is missing. Back it up with `out/backup --from FOLDER --to NEW_FOLDER`, and never with cp. Do that before an upgrade, since an earlier release may refuse what a later one has saved.
- ADMIN_EMAIL and ADMIN_PASSWORD add the first manager. Use an address that's yours, since its mail can reset the password. If no manager can sign in, a new address adds another.
- SMTP is the mail relay's HOST:PORT, and SMTP_LOGIN is user:password@HOST if it needs a login. MAIL_FROM is the sender's address, and SITE_URL is where a mail's links lead.
