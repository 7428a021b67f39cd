# Room by Room Punch List

This web app keeps the list of last repairs at the end of a renovation, for a site manager and their contractors. The manager lists defects. Contractors mark their repairs done, and record any damage that they've left, such as an electrician's hole that now needs plaster. The app says which rooms are worth inspecting, and traces every such *follow-up* to the defect that began it. It works on a phone, and everyone's screen follows the others' changes.

A repair is *open* until its contractor marks it *done*, and then awaits acceptance. It can wait for other repairs, so that trades come in the right order, and is *held* while one of those is open. [NOTES.md](NOTES.md) has the rules in full.

## Trying it

Start the server in this folder. It saves everything in data/.

    ADMIN_EMAIL=you@example.com ADMIN_PASSWORD=a-long-password stet run

1. **Add a room.** Open http://127.0.0.1:8080 and sign in with that address and password, which make you the manager. Press "Add rooms", type `Kitchen`, and press "Add room" and then "Close".
2. **Invite a contractor.** Under "People", press "Invite someone". Give the name `Eli` and the email `eli@example.com`, and press "Send invitation".
3. **List a defect.** Under "Rooms", press "List defects". Type `Move the socket`, choose the Kitchen and Eli, and press "Add to the list" and then "Close".
4. **Sign in as Eli.** The server has printed his invitation instead of mailing it. Open its link in a private window, choose a password of at least 8 characters, and press "Set password". Press "Sign in with it", and sign in as `eli@example.com`. "My work" shows #1.
5. **Mark it done, with a follow-up.** Press "Mark done" and "Add a follow-up". Type `Plaster the hole`, choose Eli, who is the only contractor so far, and press "It's done". In the manager's window the Kitchen is "Not ready", and says "Waiting on Eli, with 1 follow-up open".
6. **See the room become ready.** As Eli, press "Mark done" on #2, and then "It's done". The manager's window now has the Kitchen under "Ready for inspection", with "2 repairs to check".
7. **Accept the work.** As the manager, open the Kitchen and press "Accept" on #1. Wait a second, and accept #2. The room is "Signed off", and "Follow-ups" shows that #1 caused #2.

## What's proved

The proofs are about the server. They take Stet's store and its sign-in on trust, and say nothing of a call that panics. These are the rules of [SPEC.md](SPEC.md):
- Only its own contractor marks a repair done. If it's open and isn't held, they always can from a screen that's up to date, if they send no note or follow-up with it.
- Only a manager accepts a repair or sends it back, and sending it back saves a reason. From a screen that's up to date, they can always do either to a done repair, except that nobody accepts their own.
- A room is called ready exactly when it has a repair awaiting acceptance and no open repairs or follow-ups. The list of rooms leaves none out.
- Every repair has a room and a responsible contractor.
- Every follow-up traces back to its original defect, and is sent to the page with the right one. The tracing is checked on every change, and it's proved that the check is enough.

These are the main ones of the rest:
- Only a manager changes the rooms, lists a defect, or edits, reassigns, withdraws or reopens a repair.
- A contractor records a follow-up only to a repair that they have or once had, and can't put it down to someone else. A follow-up that's saved has the cause, room and contractor that were asked for.
- An open repair that's already listed, and directly waits for another, also waits for each new follow-up that the other leaves in its room. The exceptions are when it has 10 waits, and when that would close a circle.
- No held repair is marked done. No repair waits for itself, even through others, which is checked on every change in the same way as the tracing.
- No repair is deleted, and its history is never rewritten. Each change to it adds one event, which says who did what and when.
- A note can be read by just the managers and the contractor who had the repair when it was written. A reason for sending back or reopening also goes to whoever has it now. For anyone else, the repair's history and summary are the same whatever the note says.
- Accepting, sending back or reassigning a repair makes its photos evidence, which only a manager can remove.
- A room's list, "My work", "All repairs" and each tree of follow-ups are sent just the repairs that belong in them, with their true statuses.

## What's only tested

- Everything that the page does is only tested, including that a form sends what was entered and that a screen shows what was sent. The exception is that it's proved to ask whether a list has just changed before it sends Accept or "Not done yet".
- So are accounts and roles, keeping strangers out, and that no other reply gives a note away.
- So are totals, sorting, due dates, the spreadsheet, the wording of the history, whom a room is waiting on, and the counting of a contractor's 500 events.
- So is that a valid defect, follow-up, wait or note is never refused, and that text is saved as it was typed.
- Rows that an earlier release saved are checked as the server starts, but only for a room, a contractor, a true original defect and no circle of waits. Working out a first contractor or evidence that it didn't save is only tested.

The tests open the page as several people at once, with stale screens, races, lost replies and crashes. They also break each rule about saved data on purpose, compare the server with a plain model, and run the built server with 400 rooms and 2,000 repairs.

To check it all, run `stet prove --thorough` and `stet test --thorough --scripts`. The tests need Node 22.15 or later, Chromium and Python 3.9 or later.

## Limits

- It doesn't mail people about their repairs, and it doesn't work offline.
- For one second after anything in a list of repairs changes on screen, a press on Accept or "Not done yet" in that list does nothing, and says so. Opening a screen isn't a change. After that second, a press goes to whichever repair is there.
- Once a contractor has made 500 of one repair's events, their further notes on it are refused, even with "done", and so is their "Not done yet". They can still mark it done without a note, add photos and record follow-ups. Managers have no limit, and another contractor has their own 500.
- A history that was already too long to load before that limit stays as it is, so that repair's page doesn't open.
- Notes and photos have no total for a person or for the site, so one account could fill the server. Photos keep their full size, and any location that the camera put in them.
- Nobody is told when a repair doesn't gain a wait for a follow-up, because that would close a circle or because it has 10 waits, counting finished ones. It can then be marked done with the damage still open.
- If a repair gains a wait while a manager is changing its waits, "Keep mine" drops the new one without naming it.
- A manager can accept a repair without having seen its latest follow-up or photo. Until then, its contractor can swap a photo that isn't yet evidence, and that leaves no trace.
- A list shows a note only until the repair's next event, even if that's just a new wait. The note is then only in the history.
- An invitation that the mail relay refuses looks as if it was sent, and only the server's log says otherwise.
- A room goes on "Waiting on" a contractor who has been disabled. One who is made a manager keeps their repairs, but has no "My work".
- Two contractors can have the same name and trade, and then look alike in the forms.
- On a phone, a very long word in the title of what's holding a repair up makes its page wider than the screen.

## Reading the code

The server is in src/, the page is in site/src/, and what both need is in share/. Start with state.stet for the data, rules.stet for how it may change, and access.stet for who may see and do what. [AGENTS.md](AGENTS.md) says how to make a change.

The page uses Stet's look, data_table, tree_view, zoomable, uploads, icons, dialog, menus and toasts, and combobox for choosing waits. It leaves out combobox for a room or a contractor, since a phone's own picker is easier to use on site. It leaves out sortable, since dragging a repair between statuses would skip its reason or its follow-ups, and tabs, since an inspection needs a room's open and finished repairs in view together.

## Putting it online

Stet's pages are experimental, and `stet doc KNOWN.pages` lists their known bugs.

For a hosting service, run `stet release --verify --target x86_64-linux-gnu` and then `stet deploy docker`, which adds a Dockerfile and out/backup. Ship everything in out/, and give it these settings. `stet doc DEPLOY BACKUPS` has the rest.
- HOST=0.0.0.0 serves other machines, and PORT is 8080 by default. HOSTS lists the names that people call it by, separated by commas, such as notes.example.com or a router's nas.lan or nas.fritz.box. The server refuses any other, apart from an address or a local name such as localhost.
- STET_BEHIND_PROXY=https says that a proxy in front of it handles TLS. With no proxy, as on a local network, set it to `none`. Passwords and cookies then travel unencrypted.
- DATA is the folder that it saves in, which has to be on a disk that lasts. After the first start, set DATA_THERE=1, so that it won't start empty if that disk is missing. Back it up with `out/backup --from FOLDER --to NEW_FOLDER`, and never with cp. Do that before an upgrade, since an earlier release may refuse what a later one has saved.
- ADMIN_EMAIL and ADMIN_PASSWORD add the first manager, and nobody can sign in until there is one. Use an address that's yours, since its mail can reset the password. If no manager can sign in, a new address adds another.
- SMTP is the mail relay's HOST:PORT, and SMTP_LOGIN is user:password@HOST if it needs a login. MAIL_FROM is the sender's address, and SITE_URL is where a mail's links lead.
