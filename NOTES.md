# Notes

There are no open questions about the spec.

## Rules that always hold
Who may see what:
- Only people whom a manager has invited can sign in, and nobody else sees anything.
- Everyone on the site sees every room, repair, photo, follow-up and wait, and who did what to each. Only managers see email addresses.
- A note is read by just the managers and the contractor who had the repair when it was written. That includes a reason, and what's said with "done". A reason for sending back or reopening is also read by whoever has the repair now.

Who may do what:
- Only a manager adds, renames or removes a room, lists a defect, or changes what a repair is, where it is, when it's due or whose it is.
- A contractor can mark only their own repairs done. Nobody can do it for them, not even a manager.
- No held repair is marked done. A contractor can always mark any other open repair of theirs done, though perhaps without a note. An open repair is held exactly while one that it directly waits for is open.
- Only a manager accepts a repair, and only once it's marked done. Nobody accepts their own.
- A repair is never sent back, reopened or withdrawn without a reason, and only a manager does those.
- A follow-up is recorded only by a manager, or by a contractor who has or once had the repair that caused it. Having once had a repair lets them change nothing else about it.
- A listed repair's waits change only while it's open, and in just two ways. A manager changes them, or they gain a follow-up as it's recorded, if that's in the repair's room and the repair directly waits for its cause.
- A note is added only by a manager or by its repair's contractor.
- No contractor can remove a photo that was on a repair when it was accepted, sent back or reassigned, even if it's later reopened or given back.

What's always true of the list:
- Every repair has a room and a responsible contractor, and starts out open. An open repair's contractor has an account.
- A room is ready for inspection exactly when it has a repair awaiting acceptance and no open repairs or follow-ups.
- Every follow-up traces back to one original defect, and what caused it never changes.
- Damage is counted only against someone who has had the repair that caused it. That never changes, and no contractor can put it down to another.
- No repair ever waits for itself, directly or through others of any status. So while anything is open, some open repair isn't held.
- A form is saved whole or not at all, with every wait that was entered in it. That takes in a "done", its follow-ups and the waits for them, so nobody is freed in between.
- No repair is ever deleted, and history is never rewritten. Every change to a repair is an event in its history, which says what really happened, when, and who did it. It says "edited" whenever the title, details, room or due date changed.

## Other rules that people will notice
### People and rooms
- A server holds one renovation. It may have several managers, who all have the same powers, and any of them can demote or disable another.
- Work can be given to an invited contractor before they've signed in, but not to a manager or to someone who's disabled. Someone who is disabled or promoted keeps their repairs until those are reassigned.
- A new invitation is refused if its address has an account or is already invited. "Invite again" only mails a new link, which ends the old one. An invitation can't be withdrawn while that person has open repairs.
- A name, a title, a note or a reason needs a letter, a digit, a punctuation mark or a symbol. One that was saved without any is kept, and its form shows "(blank)".
- No two rooms share a name, even on different floors, whatever its case, spacing or invisible characters. Rooms stay in the order they were added, and one that has any repair on record can't be removed.
- A room is "signed off" when it has an accepted repair and none that's open or awaiting acceptance. Rooms with no defects are left out of that count.
- A room's "Waiting on" names only contractors with an open repair there that isn't held, and says how many are held. If all are, it's waiting on work in another room.

### Repairs
- A contractor can take back "done" until the manager has decided, and needs no reason. The follow-ups that they recorded stay.
- A repair may be accepted in a room that isn't ready, or with its follow-ups open.
- Only an open repair can be edited, reassigned or withdrawn. A save that both edits and reassigns it is one event, which says both, unless an earlier release saved it.
- A withdrawn repair counts toward no total and holds up no room. Its follow-ups stand, and still trace back to it.
- An accepted or withdrawn repair can be reopened. If its contractor's invitation has been withdrawn, Reopen is offered but refused, and the manager lists it again.
- A decision or a note is refused if the repair has had a new event since the person saw it. A note or a change to its waits is an event, but a photo, a follow-up of its own, or being held or freed isn't.
- Every event in a contractor's name counts toward their 500 on a repair, whenever it was made. That includes listing it as a follow-up, and the waits that their follow-ups add to it. At the limit, a note and "Not done yet" are still offered, and say why they're refused.
- A new due date is refused once it has passed in every time zone. An open repair is overdue from the day after, by the reader's own calendar. A due date shows its year unless that's the current one.
- A manager or a repair's contractor can add photos to it, up to 12 of 15 MB each. A manager can remove any, and a contractor any of their own that isn't kept as evidence. Evidence counts toward the 12.

### Follow-ups
- A follow-up can be recorded at any time, even after its cause is accepted, unless that cause was withdrawn. It can be for any contractor, including the one who caused it, and in any room. It holds up only the room where its work is.
- A contractor's follow-up is counted against them, and one that's sent with "done" against whoever marked it done. A manager who records one by itself has to name which of the repair's contractors caused it, unless it has only ever had one. That goes for a manager who once had it too, and they can name someone since disabled, promoted or withdrawn.
- If an earlier release reassigned a repair, its first contractor counts as having had it only if they marked it done, or a note or a follow-up was saved while it was theirs. The manager is still asked, and the form says that someone may be missing.
- A contractor can't record a follow-up while 2,000 that are counted against them are open or awaiting acceptance. A manager still can.

### Waits
- A repair can wait for up to 10 others, in any room and of any contractor. One that's named twice counts once.
- Whoever lists a defect or records a follow-up can say what it waits for. One that's sent with "done" can also wait for earlier ones in that form, which count toward the 10.
- A wait that someone chooses is refused if it names an unknown or withdrawn repair, or would close a circle, and the refusal names a choice that's wrong. A wait for a repair that was withdrawn later can stay.
- As a follow-up is recorded, and at no later time, each open repair in its room that directly waits for its cause waits for it too, unless that repair is in the same form. A form's follow-ups are added in its order, until the repair waits for 10. One that by then waits for that repair, directly or through others of any status, is passed over and takes none of the 10. A follow-up is recorded whether or not anything waits for it.
- Each change to a listed repair's waits is one event, which says what was added and removed. All that it gains from one form's follow-ups are one event, in the name of whoever recorded them.
- A held repair keeps its room from being ready, and can be overdue. Refusing "done" names what's holding it up.
- When a repair is open again, the open ones that wait for it are held again. Done and accepted ones keep their status. A done one warns of it, and can still be accepted.

### Screens
- "My work" sorts the rooms with work to do by earliest due date, and then puts those first where nobody else has an open repair, held or not. Those say "Waiting only on you", which promises that finishing there makes the room ready. For the sorting, a repair to do counts as due on the earliest date among itself, those it's holding up, those they're holding up, and so on. The date shown, and being overdue, stay its own.
- "My work" has held repairs in their own section, by number, and counts them apart if there are any.
- In a list, a held repair names what's holding it up, with its room and contractor, and any repair names those that it's holding up. "Caused #4" gives that follow-up's status, and its room if that differs, and isn't shown if it's withdrawn.
- A repair's page lists all that it waits for and all that wait for it, with their statuses. The last column of the table and of the spreadsheet has the numbers that it waits for, in rising order.
- For the second's pause after a list changes, a room's repairs are one list, and so is "My work". Any change to a repair in it counts, even one that its row doesn't show, and so do a new day and catching up after Back. The pause applies to the keyboard too, and not on a repair's own page.
- A field for waits offers the open repairs of the room that's chosen, then other open ones, and then finished ones. It shows the first 30, and the rest are found by number, title, room or contractor. Enter picks the one that's highlighted, and spaces alone bring up no list. The list stays between its dialog's left and right edges, and a long one can hang below it.
- While that field has text that hasn't been picked, other than spaces, its form saves nothing and stays open, and says beside the field to pick a repair or clear the text.
- Escape or Cancel discards what's typed in a dialog. If the "done" dialog is closed by a reload or by someone else's change, its text is quoted in a notice, and its follow-ups have to be entered again. It stays open if its repair becomes held, and "done" is then refused.
- On paper, each column has its heading, and a table that's narrowed names each filter and any search. Buttons aren't printed, but a repair's photos are.
