# Notes

## Open questions
- What should happen to a repair whose history was already too long to load before the limit of 500 events? For now its contractor can add no more notes, but none is removed, so its page still doesn't open. Sending a history a part at a time would open it.

## Rules that always hold
Who may see what:
- Only people whom a manager has invited can sign in, and nobody else sees anything.
- Everyone on the site sees every room, repair, photo, follow-up and wait, and who did what to each.
- A reason for sending back or reopening is read by just the managers, the contractor who had the repair when it was written, and the one who has it now.
- Any other note is read by just the managers and the contractor who had the repair when it was written. That includes what's said with "done", and a reason for withdrawing.
- Only managers see email addresses.

Who may do what:
- Only a manager adds, renames or removes a room, lists a defect, or changes what a repair is, where it is, when it's due or whose it is.
- A contractor can mark only their own repairs done. Nobody can do it for them, not even a manager.
- No held repair is marked done. A contractor can always mark any other open repair of theirs done, though perhaps without a note. An open repair is held exactly while one that it directly waits for is open.
- A listed repair's waits change only while it's open, and only when a manager changes them or a follow-up is recorded. Only a manager removes one.
- Recording a follow-up changes another repair's waits only by adding that follow-up, and only for an open repair in its room that directly waits for its cause.
- A form that saves has saved every wait that was entered in it.
- A follow-up, its waits, the waits for it and the "done" that it came with are saved together or not at all, so nobody is freed in between.
- Only a manager accepts a repair, and only once it's marked done. Nobody accepts their own.
- A repair is never sent back, reopened or withdrawn without a reason, and only a manager does those.
- A follow-up is recorded only by a manager, or by a contractor who has or once had the repair that caused it. Having once had a repair lets them change nothing else about it.
- A note is added only by a manager or by its repair's contractor.
- No contractor can remove a photo that was on a repair when it was accepted, sent back or reassigned, even if it's later reopened or given back.

What's always true of the list:
- Every repair has a room and a responsible contractor, and starts out open. An open repair's contractor has an account.
- A room is ready for inspection exactly when it has a repair awaiting acceptance and no open repairs or follow-ups.
- Every follow-up traces back to one original defect, and what caused it never changes.
- No repair ever waits for itself, directly or through others of any status. So while anything is open, some open repair isn't held.
- Damage is counted only against someone who has had the repair that caused it. That never changes, and no contractor can put it down to another.
- No repair is ever deleted. Every change to one is in its history, under the name of whoever made it, and history is never rewritten.
- Each event in a history says what really happened to its repair, and when.
- A repair's history says that it was edited whenever its title, details, room or due date changes.

## Other rules that people will notice
- A server holds one renovation. It may have several managers, who all have the same powers.
- A follow-up holds up only the room where its work is.
- A repair may be accepted in a room that isn't ready, or with its follow-ups open.
- A contractor can take back "done" until the manager has decided, unless they've reached the limit of 500 events. The follow-ups that they recorded stay.
- A follow-up can be recorded at any time, even after its cause is accepted, unless that cause was withdrawn. It can be for any room and any contractor, including the one who caused it.
- A contractor can't record a follow-up while 2,000 that are counted against them are open or awaiting acceptance. A manager still can.
- A contractor's 500 events on a repair are all those in their name, whenever they were made. That includes listing it as a follow-up, and the waits that their follow-ups added to it. Past the limit they're still offered a note and "Not done yet", and are told why those are refused. They can still add photos.
- If a follow-up that's sent with "done" is refused, nothing is saved, and the repair stays open.
- Escape or Cancel discards what's typed in a dialog. If the "done" dialog is closed by a reload or by someone else's change, its text is quoted in a notice, and its follow-ups have to be entered again. It stays open if its repair becomes held, and "done" is then refused.
- Only an open repair can be edited, reassigned or withdrawn. An accepted or withdrawn one can be reopened, unless its contractor's invitation has been withdrawn. The manager then lists it again.
- A save that both edits and reassigns a repair is one event, which says both, and is a reassignment in every other way. One that an earlier release saved says only who was given the repair.
- A withdrawn repair counts toward no total and holds up no room. Its follow-ups stand, and still trace back to it.
- A decision or a note is refused if the repair has changed since the person saw it. A new note or a change to its waits counts as a change, but a new photo, a follow-up, or being held or freed doesn't.
- For one second after a list of repairs changes on screen, a press on Accept or "Not done yet" in it does nothing, and says so, even from the keyboard. A room's repairs are one list, and so is "My work". Any change to a repair in it counts, even one that its row doesn't show, and so does a new day. Opening a screen doesn't, but its catching up after Back does. A repair's own page has no such wait.
- Other trades can tell that a repair was sent back or has changed, but not why.
- A room is "signed off" when it has an accepted repair and none that's open or awaiting acceptance. Rooms with no defects are left out of that count.
- A name, a title, a note or a reason needs a letter, a digit, a punctuation mark or a symbol. Spaces and invisible characters don't count. One that was saved without any is kept, and its form shows "(blank)".
- No two rooms share a name, even on different floors, whatever its case, spacing or invisible characters. Rooms stay in the order they were added, and one that has any repair on record can't be removed.
- A new due date is refused once it has passed in every time zone. An open repair is overdue from the day after, by the reader's own calendar. A due date shows its year unless that's the current one.
- A contractor's rooms with work to do are sorted by earliest due date, and then with those first where nobody else has an open repair, held or not. Those say "Waiting only on you", which promises that finishing their work there makes the room ready. For the sorting, a repair to do counts as due on the earliest date among itself, those it's holding up, those they're holding up, and so on. The date shown, and being overdue, stay its own.
- A contractor's follow-up is counted against them, and one that's sent with "done" against whoever marked it done.
- A manager who records a follow-up by itself has to name which of the repair's contractors caused it, unless it has only ever had one. They can name someone since disabled, promoted or withdrawn. A manager who once had the repair is asked too.
- If an earlier release reassigned a repair, its first contractor counts as having had it only if they marked it done, or a note or a follow-up was saved while it was theirs. Otherwise they can't be named or record a follow-up on it. The manager is still asked, and the form says that someone may be missing.
- A manager or a repair's contractor can add photos to it, up to 12 of 15 MB each. Those that only a manager can remove count toward the 12. A contractor can remove any other that they added, and a manager can remove any. Photos aren't part of the history.
- Work can be given to an invited contractor before they've signed in, but not to a manager or to someone who's disabled. Someone who is disabled or promoted keeps their repairs until those are reassigned.
- On paper, each column has its heading, and a table that's narrowed names each filter and any search. Buttons aren't printed, but a repair's photos are.
- A new invitation is refused if its address has an account or is already invited. "Invite again" mails a new link and ends the old one, and changes nothing else.
- An invitation can't be withdrawn while that person has open repairs.

## Waits
- A repair can wait for up to 10 others, in any room and of any contractor. One that's named twice counts once.
- Whoever lists a defect or records a follow-up can say what it waits for. One that's sent with "done" can also wait for earlier ones in that form, which count toward the 10.
- When anyone records a follow-up, with "done" or by itself, each open repair that's already listed in its room, and directly waits for its cause, waits for it too. That's an ordinary wait from then on. Other follow-ups in the same form get just the waits that were chosen for them.
- A form's follow-ups are added in its order, until a repair waits for 10. One that by then waits for that repair, directly or through others of any status, is passed over with no message, and takes none of the 10. All of them are still recorded, with the waits that were chosen.
- Such a wait is added only at the moment of recording. Moving, reopening or sending back a repair adds none, and nor does a new wait for the cause.
- A wait that someone chooses is refused if it names an unknown or withdrawn repair, or would close a circle. The refusal names a choice that's wrong, and nothing is saved. A wait for a repair that was withdrawn later can stay.
- Each change to a listed repair's waits is one event, which says what was added and removed. All that it gains from one form's follow-ups are one event, in the name of whoever recorded them. Being held or freed is none.
- A form offers the open repairs of the room that's chosen, then other open ones, and then finished ones. It shows the first 30, and the rest are found by number, title, room or contractor. The list stays between its dialog's left and right edges, and a long one can hang below it.
- While a field for waits has text that hasn't been picked, other than spaces, its form saves nothing and stays open, and says beside that field to pick a repair or clear the text. Enter picks the repair that's highlighted in the list. Spaces alone bring up no list.
- Refusing "done" names what's holding the repair up. A held repair is open in every other way: it keeps its room from being ready, and can be overdue.
- When a repair is open again, so that those waiting for it are held again, done and accepted ones keep their status. A done one warns of it, and can still be accepted.
- "My work" has held repairs in their own section, by number, and counts them apart if there are any. There and in a room's list, a held repair names what's holding it up, with its room and contractor, and any repair names those that it's holding up.
- A room's "Waiting on" names only contractors with an open repair there that isn't held, and says how many are held. If all are, it's waiting on work in another room.
- A repair's page lists all that it waits for and all that wait for it, with their statuses. The last column of the table and of the spreadsheet has the numbers that it waits for, in rising order.
- In a list, "Caused #4" gives that follow-up's status, and its room if that differs.
