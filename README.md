# Room by Room Punch List

The last repairs of a renovation, shared between a site manager and their contractors. The manager lists defects. Contractors mark their repairs done, and record any damage that they've left for another trade. A repair can wait for others, so that trades come in the right order, and it then waits for the damage that they leave in its room too. The app says which rooms are worth inspecting, and traces every follow-up to the defect that began it. It works on a phone, and everyone's screen follows the others' changes.

## Starting it

    ADMIN_EMAIL=you@example.com ADMIN_PASSWORD=a-long-password stet run

Open http://127.0.0.1:8080 and sign in with those, which make you the manager. Add the rooms, and invite your contractors under People. Each chooses a password by a mailed link, which `stet run` prints instead of sending. The server also starts with no settings, but nobody can sign in until it has a manager. Any manager can demote or disable another.

To check it, run `stet prove --thorough` and `stet test --scripts`. The tests need Node 22.15 or later, Chromium and Python 3.9 or later.

## What's proved

[NOTES.md](NOTES.md) has the rules. The proofs take Stet's store and its sign-in on trust, and say nothing of a call that panics.

**Of what's saved.** These are proved of every mutation, and checked again as each change is saved:
- Only its own contractor marks a repair done. Only a manager accepts one, and only if it's done and isn't their own.
- Only a manager sends back, reopens or withdraws a repair, and a reason is saved when they do. Its contractor needs none to take back their own "done".
- Only a manager lists a defect, edits or reassigns a repair, or changes the rooms. A contractor can add a repair only as a follow-up to one that they have or once had, and not if more than 2,000 that are counted against them would then be open or awaiting acceptance.
- Every repair has a room and someone responsible, and starts out open. None is listed for, given to or reopened for someone who has no account.
- Following a follow-up's causes always ends at the original defect that's saved with it. Its cause wasn't withdrawn when it was recorded.
- No held repair is marked done.
- No repair waits for itself, directly or through others of any status. So while anything is open, some open repair isn't held.
- What a listed repair waits for changes only while it's open, and only by a manager or as a follow-up is recorded. That's an event of its own, which saves just what was added and removed. It has at most 10 waits, and a new one is for a repair that exists and isn't withdrawn.
- Whoever records follow-ups, another repair loses no wait by it. It gains only waits for those follow-ups, and only if it's in their room and directly waited for their cause.
- Damage is counted only against someone who has had its cause, that never changes, and no contractor puts it down to another. Those who have had a repair are its contractor and just those whom its reassignments name, plus any first contractor whom an earlier release didn't save. Finding that one is only tested.
- No repair is deleted. Each change to one adds one event, in the caller's name, which says what happened and when. There's no event without such a change or a note, and no event or note is rewritten.
- Only a manager or its contractor adds a note to a repair, and the note is saved for that contractor. A reason is a note, and so is what's said with "done".
- A new title, or a room's or a person's new name, has a character that can be read. Which characters count is only tested.
- A contractor adds photos only to their own repairs, and removes only their own photos.
- Accepting, sending back or reassigning a repair marks all of its photos as evidence. That's never undone, and only a manager removes such a photo. Finding the photos of a repair that an earlier release accepted, sent back or reassigned goes by the times that were saved, and is only tested. That a contractor can remove any other photo of their own is only tested too.

Rows that an earlier release saved are checked only for a room, a person's name, a true trail and no circle of waits, as the server starts.

**Of what a call does:**
- On a screen that's up to date, a contractor can always mark their own open repair done unless it's held, a manager can always accept one that someone else has done, and a manager can always send a done one back. The new status is then saved. On an older screen each is refused.
- When "done" comes with follow-ups and is taken, an open repair is added for each, and no other.
- A follow-up is saved with the cause, room and contractor that were asked for, whether it comes with "done" or by itself. That a valid one is taken is only tested.
- A follow-up is counted against the contractor who records it, whoever sends it with "done", or the one whom a manager names. If a manager names nobody, it's taken only if the repair has never changed hands, and is counted against its contractor.
- A defect, a follow-up that's recorded by itself, and a manager's change are saved with just the waits that were asked for. So is a follow-up that's sent with "done" and waits for no other in its form. What the rest wait for is only tested, and so is that valid waits are taken.
- When a follow-up is taken, with "done" or by itself, each open repair that was listed in its room and directly waited for its cause waits for it too, as part of the same change. The only exceptions are a repair that the follow-up waits for, directly or through others, and one that had 10 waits by that follow-up's turn in the form. That neither gets the form refused is only tested, and so is which of two waits is added if together they'd close a circle.
- The call that withdraws an invitation never does so while that person has an open repair. The compiler lets no other code call the library's functions for removing an account.

**Of what people are sent.** These stop at the server's reply, and don't cover the page or the spreadsheet's cells:
- The list of rooms has every room. A room is called ready exactly when it has a repair awaiting acceptance and nothing open, and not ready exactly when it has an open one. With neither, it's signed off if it has an accepted repair, and otherwise has no defects.
- A room's list has just the repairs in that room, and the table has one line for every repair. "My work" has just the caller's open repairs that aren't held to do, just their held ones as held, and just their done ones awaiting acceptance.
- A repair is sent with its true status, its cause and the defect where its trail ends, whether by itself, in a room, in a tree, in "My work" or in the table. Outside the table, it also names just the follow-ups that it caused and that aren't withdrawn.
- Outside the table, a repair is called held exactly when it's open and directly waits for an open one, and is then never offered "done". An open or done one names just the open repairs that it waits for, and each names just those that it's holding up. The table has each repair's saved waits.
- A tree has an original defect and each follow-up that traces to it, once, and no other. Every follow-up is in one of the Follow-ups screen's trees, and a repair's own tree has that repair.
- One function can read a saved note, and it gives it to just the managers and the contractor it was saved for, and if it's a reason for sending back or reopening, to whoever has the repair now. Whoever has a repair is sent every such reason in its history. For anyone else, a repair's history and its own summary are the same whatever the note says, and so is a refusal of them. That other replies are too is only tested.

## What's only tested

Everything else, including all that the page draws, the totals, the names and titles in a reply, how "My work" is grouped and sorted, deadlines passing up the line, whom a room is waiting on, the lists of waits on a repair's page, what a form offers to wait for, a follow-up's status and room where its cause names it, the wording of the history, due dates, that rooms' names differ, the spreadsheet, accounts, and keeping strangers out. That a note has something to read is checked by its type as each call arrives.

- The tests open the page as several people at once, with stale screens, races, lost replies and crashes.
- src/rules.tests breaks each rule about saved data on purpose, and names the rule that has to refuse it.
- src/privacy.tests writes every kind of note in two worlds, also on repairs that change hands, and compares all that another contractor is sent. src/access.tests does that for email addresses.
- src/model.tests compares the totals, the lists, the order of "My work" and the refusals with a plain model, on generated steps.
- test/large_site.py runs the built server with 400 rooms and 2,000 repairs, and compares it with another. It also loads the lists with all the follow-ups that one contractor may add, and times them with 2,000 repairs that each wait for the ten before. And it sends a "done" with 2,000 follow-ups to a room where as many repairs are waiting.

## What it doesn't do

It doesn't mail people about their repairs, and it doesn't work offline. Photos are kept as they were sent, at full size and with any location that the camera put in them. Notes and photos have no total, for a person or for the site, so one account could fill the server.

## Reading the code

Start in src/ with state.stet (the data), rules.stet and lineage.stet (how it may change), access.stet (who may see and do what), handovers.stet (who has had a repair), holds.stet and circles.stet (what waiting means), follow_up_waits.stet (who waits for a new follow-up) and readiness.stet. The claims about a reply are on its query, apart from those in privacy.stet. The page is in site/src/, and what both sides need is in share/.

The page uses Stet's look, data_table, tree_view, zoomable, uploads, icons, dialog, menus, toasts, and combobox for choosing waits. It leaves out:
- combobox for choosing a room or a contractor, since a phone's own picker is easier to use on site.
- sortable, since dragging a repair between statuses would skip the reason or the follow-ups that a move asks for.
- tabs, since an inspection needs a room's open and finished repairs in view together.

## Putting it online
Stet's pages are experimental, and `stet doc KNOWN.pages` lists their known bugs.

For a hosting service, run `stet release --verify --target x86_64-linux-gnu` and then `stet deploy docker`, which adds a Dockerfile and out/backup. Ship everything in out/, and give it these settings. `stet doc DEPLOY BACKUPS` has the rest.
- HOST=0.0.0.0 serves other machines, and PORT is 8080 by default. HOSTS lists the names that people call it by, separated by commas, such as notes.example.com or a router's nas.lan or nas.fritz.box. The server refuses any other, apart from an address or a local name such as localhost.
- STET_BEHIND_PROXY=https says that a proxy in front of it handles TLS. With no proxy, as on a local network, set it to `none`. Passwords and cookies then travel unencrypted.
- DATA is the folder that it saves in, which has to be on a disk that lasts. After the first start, set DATA_THERE=1, so that it won't start empty if that disk is missing. Back it up with `out/backup --from FOLDER --to NEW_FOLDER`, and never with cp. Do that before an upgrade, since an earlier release may refuse what a later one has saved.
- ADMIN_EMAIL and ADMIN_PASSWORD add the first manager. Use an address that's yours, since its mail can reset the password. If no manager can sign in, a new address adds another.
- SMTP is the mail relay's HOST:PORT, and SMTP_LOGIN is user:password@HOST if it needs a login. MAIL_FROM is the sender's address, and SITE_URL is where a mail's links lead.
