# Reviews

## 2027-01-08, of d04f634
One bug, in the page. I found none in the server. E, P and D are contractors, as in the ticket.

### The bug: a wait that's typed but not picked is dropped, and the form says nothing
- **Input:** E's #1, "Move the socket", and D's #2, "Paint the wall", are open in the Kitchen. On #2's page, the manager presses Change under "Waits for", and types `#1` in "What has to be done first?". They move on with Tab, without picking from the list, and press Save. The field still reads `#1`, like any field that's filled in.
- **Right answer:** #2 waits for #1, or else the form stays open and says that a repair has to be picked. NOTES.md says that whoever lists a repair can say what it waits for, and that a wait that names an unknown repair is refused. Nothing that's entered should be lost by a save that seems to work.
- **What it did:** the dialog closed as it does after a save, with no message. #2 waits for nothing, so the painter isn't held, and wouldn't be by E's follow-ups either.
- **The other three forms do it too:**
  - "New defect", with `#1` typed and then "Add to the list", says "Listed #3 Paint", with no wait. The `#1` is left in the field for the next defect.
  - A follow-up in the "done" form, with `#2` typed, is recorded with no wait. P then marked it done with #2 still open. E can't put that right, since only a manager changes waits.
  - "Record a follow-up", with `#2, #4` typed, shows "No repair matches.", but Enter records it with no waits. So does `1 2`, the spreadsheet's own way of writing them, in "New defect".

### For the owner to decide
I saw each of these. All but the first are named in README.md or NOTES.md.
1. **"Keep mine" removes a wait that the manager was never shown.** #2 waits for #1, and the manager is adding #3 in its Change dialog. Meanwhile E marks #1 done with a hole, #4. Save is stopped by "This changed while you were editing", with "Keep mine" and "Use theirs", but the dialog never names #4. "Keep mine" and Save leave "1 3", and the history says that the manager "stopped it waiting for #4". Should it keep both, or name what would go?
2. **Finished waits use up the 10.** The painter waits for #1 and for nine repairs that are already accepted. E marks #1 done with a hole in that room. The painter gains no wait, nobody is told, and his "done" is taken with the hole open. Should the manager be told?
3. **A wait that would close a circle is left out with no message,** which is NOTES.md's open question. E says that his hole waits for the painter, who is then freed, and marks his wall done with the hole open. So a contractor can overrule the ticket's wait, and the painter's history has no trace of it.
4. **One contractor can break a repair's page for good.** A script added 20,000 notes of 2,000 emoji to their own repair in 48 s. Its history then gets a 507, and the manager's page for it says only "Something went wrong." That's the only page that can edit, reassign or withdraw it, and no note can be removed. At 16,000 notes the history was still sent. Should notes have a limit?
5. **Photos have no total, and keep their location.** One contractor recorded three follow-ups for himself and put 536 MB of photos on them in about a second. He may record 2,000. Another trade gets a photo byte for byte, as the page warns.
6. **The "done" form's follow-ups are lost** by a reload, or if a manager moves that repair to another room while it's open. A notice quotes their titles, and nothing else.
7. **Damage can be counted against the wrong contractor on old data.** I listed and reassigned a repair with the build of 4296664, and then upgraded. Its first contractor is refused a follow-up. The manager has to name someone, and can name only the second, though the reply does flag that one may be missing.

### What I tried, and found right
- **The rules,** on the built server, against a model of my own: 8,000 random steps on 16 sites, with follow-ups, full lists of waits, circles, moves, reassignments and reopenings. Refusals, waits, ready rooms and the order of "My work" all matched. So did the spreadsheet's waits and the number of events after a kill and a restart.
- **Callers:** a stranger, a disabled contractor, a contractor promoting himself or adding a photo to another's repair, and ADMIN_EMAIL set to a contractor's address. In 150 races of a doubled "done" against the painter's, he was never freed and nothing was saved twice.
- **The page,** in Chromium against that server: a lost reply, a restart during "It's done", a slow network, "My work" being sorted again behind an open form, removing a follow-up that a later one waits for, and several defects in a row. At 390 pixels the list of waits stays inside all four dialogs, even with a long title chosen.
- **Odd text:** commas, quotes, line breaks and formulas in titles and rooms, through the table's search and filters and the spreadsheet.
- **Size:** 1,200 people, and 2,000 follow-ups with the longest text and 10 waits each, whose lists took about 0.1 s. With a chain 2,000 deep, each screen that lists it drew within 3 s. Scrolling a tree of 301 shows every row.
