# Notes

## Open questions
- **Which room does a follow-up hold up?** A cable that's pulled in the kitchen can leave a hole in the hall. We count a follow-up only in the room where its work is, so the kitchen can be ready while the hall waits.
- **May the manager accept a repair in a room that isn't ready, or while its follow-ups are open?** We let them. Readiness says where a visit is worthwhile, and each follow-up is accepted by itself.
- **Is there only one manager?** We let a manager appoint others, so that a site isn't stuck when one is away. They all have the same powers.
- **Is there more than one renovation?** We keep one on each server.

## Rules that always hold
Who may see what:
- Only people whom a manager has invited can sign in, and nobody else sees anything.
- Everyone on the site sees every room, repair, photo and follow-up, and who did what to each.
- A note, or a reason for sending work back, is read only by managers and by the contractor who had the repair when it was written.
- Only managers see email addresses.

Who may do what:
- Only a manager adds, renames or removes a room, lists a defect, or changes what a repair is, where it is, when it's due or whose it is.
- A contractor can mark only their own repairs done. Nobody can do it for them, not even a manager.
- Only a manager accepts a repair, and only once it's marked done. Nobody accepts their own.
- A repair is never sent back, reopened or withdrawn without a reason, and only a manager does those.
- A follow-up is recorded only by the contractor whose repair caused it, or by a manager.

What's always true of the list:
- Every repair has a room and a responsible contractor, and starts out open.
- A room is ready for inspection exactly when it has a repair awaiting acceptance and no open repairs or follow-ups.
- Every follow-up traces back to one original defect, and what caused it never changes.
- No repair is ever deleted. Every change to one is in its history, under the name of whoever made it, and history is never rewritten.
