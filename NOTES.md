# Notes

## Rules that always hold
Who may see what:
- Only people whom a manager has invited can sign in, and nobody else sees anything.
- Everyone on the site sees every room, repair, photo and follow-up, and who did what to each.
- A reason for sending back or reopening is read by just the managers, the contractor who had the repair when it was written, and the one who has it now.
- Any other note is read by just the managers and the contractor who had the repair when it was written. That includes what's said with "done", and a reason for withdrawing.
- Only managers see email addresses.

Who may do what:
- Only a manager adds, renames or removes a room, lists a defect, or changes what a repair is, where it is, when it's due or whose it is.
- A contractor can mark only their own repairs done. Nobody can do it for them, not even a manager.
- Only a manager accepts a repair, and only once it's marked done. Nobody accepts their own.
- A repair is never sent back, reopened or withdrawn without a reason, and only a manager does those.
- A follow-up is recorded only by a manager, or by a contractor who has or once had the repair that caused it. Having once had a repair lets them change nothing else about it.
- A note is added only by a manager or by its repair's contractor.
- No contractor can remove a photo that was on a repair when it was accepted, sent back or reassigned, even if it's later reopened or given back.

What's always true of the list:
- Every repair has a room and a responsible contractor, and starts out open. An open repair's contractor has an account.
- A room is ready for inspection exactly when it has a repair awaiting acceptance and no open repairs or follow-ups.
- Every follow-up traces back to one original defect, and what caused it never changes.
- Damage is counted only against someone who has had the repair that caused it. That never changes, and no contractor can put it down to another.
- No repair is ever deleted. Every change to one is in its history, under the name of whoever made it, and history is never rewritten.
- Each event in a history says what really happened to its repair, and when.

## Other rules that people will notice
- A server holds one renovation. It may have several managers, who all have the same powers.
- A follow-up holds up only the room where its work is.
- A repair may be accepted in a room that isn't ready, or with its follow-ups open.
- A contractor can take back "done" until the manager has decided. The follow-ups that they recorded stay.
- A follow-up can be recorded at any time, even after its cause is accepted, unless that cause was withdrawn. It can be for any room and any contractor, including the one who caused it.
- A contractor can't record a follow-up while 2,000 that are counted against them are open or awaiting acceptance. A manager still can.
- If a follow-up that's sent with "done" is refused, nothing is saved, and the repair stays open.
- Escape or Cancel discards what's typed in a dialog. If the "done" dialog is closed by a reload or by someone else's change, its text is quoted in a notice, and its follow-ups have to be entered again.
- Only an open repair can be edited, reassigned or withdrawn. An accepted or withdrawn one can be reopened, unless its contractor's invitation has been withdrawn. The manager then lists it again.
- A withdrawn repair counts toward no total and holds up no room. Its follow-ups stand, and still trace back to it.
- A decision or a note is refused if the repair has changed since the person saw it. A new note counts as a change, but a new photo or follow-up doesn't.
- Other trades can tell that a repair was sent back or has changed, but not why.
- A room is "signed off" when it has an accepted repair and none that's open or awaiting acceptance. Rooms with no defects are left out of that count.
- A name, a title, a note or a reason needs a letter, a digit, a punctuation mark or a symbol. Spaces and invisible characters don't count. One that was saved without any is kept, and its form shows "(blank)".
- No two rooms share a name, even on different floors, whatever its case, spacing or invisible characters. Rooms stay in the order they were added, and one that has any repair on record can't be removed.
- A new due date is refused once it has passed in every time zone. An open repair is overdue from the day after, by the reader's own calendar. A due date shows its year unless that's the current one.
- A contractor's rooms are sorted by earliest due date, and then with those that wait only on them first.
- A contractor's follow-up is counted against them, and one that's sent with "done" against whoever marked it done.
- A manager who records a follow-up by itself has to name which of the repair's contractors caused it, unless it has only ever had one. They can name someone since disabled, promoted or withdrawn. A manager who once had the repair is asked too.
- If an earlier release reassigned a repair, its first contractor counts as having had it only if they marked it done, or a note or a follow-up was saved while it was theirs. Otherwise they can't be named or record a follow-up on it. The manager is still asked, and the form says that someone may be missing.
- A manager or a repair's contractor can add photos to it, up to 12 of 15 MB each. Those that only a manager can remove count toward the 12. A contractor can remove any other that they added, and a manager can remove any. Photos aren't part of the history.
- Work can be given to an invited contractor before they've signed in, but not to a manager or to someone who's disabled. Someone who is disabled or promoted keeps their repairs until those are reassigned.
- A new invitation is refused if its address has an account or is already invited. "Invite again" mails a new link and ends the old one, and changes nothing else.
- An invitation can't be withdrawn while that person has open repairs.
