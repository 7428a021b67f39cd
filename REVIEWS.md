# Reviews

## 2027-01-08, of d04f634
One bug, in the page. I found none in the server. E, P and D are contractors, as in the ticket.

### The bug: a wait that's typed but not picked is dropped, and the form says nothing
- **Input:** E's #1, "Move the socket", and D's #2, "Paint the wall", are open in the Kitchen. On #2's page, the manager presses Change under "Waits for", and types `#1` in "What has to be done first?". They move on with Tab, without picking from the list, and press Save. The field still reads `#1`, like any field that's filled in.
- **Right answer:** #2 waits for #1, or else the form stays open and says that a repair has to be picked. NOTES.md says that whoever lists a repair can say what it waits for, and that a wait that names an unknown repair is refused. Nothing that's entered should be lost by a save that seems to work.
- **What it did:** the dialog closed as it does after a save, with no message. #2 waits for nothing, so the painter isn't held, and wouldn't be by E's follow-ups either.
- **The other three forms do it too:**
  - "New defect", with `#1` typed and then "Add to the list", says "Listed #3 Paint", with no wait. The `#1` is left in the field for the next defect.
  - A follow-up in the "done" form, with `#2` typed, is recorded with no wait. P then marked it done with #2 still open. E can't put that right, since only a manager changes waits.
  - "Record a follow-up", with `#2, #4` typed, shows "No repair matches.", but Enter records it with no waits. So does `1 2`, the spreadsheet's own way of writing them, in "New defect".

### For the owner to decide
I saw each of these. All but the first are named in README.md or NOTES.md.
1. **"Keep mine" removes a wait that the manager was never shown.** #2 waits for #1, and the manager is adding #3 in its Change dialog. Meanwhile E marks #1 done with a hole, #4. Save is stopped by "This changed while you were editing", with "Keep mine" and "Use theirs", but the dialog never names #4. "Keep mine" and Save leave "1 3", and the history says that the manager "stopped it waiting for #4". Should it keep both, or name what would go?
2. **Finished waits use up the 10.** The painter waits for #1 and for nine repairs that are already accepted. E marks #1 done with a hole in that room. The painter gains no wait, nobody is told, and his "done" is taken with the hole open. Should the manager be told?
3. **A wait that would close a circle is left out with no message,** which is NOTES.md's open question. E says that his hole waits for the painter, who is then freed, and marks his wall done with the hole open. So a contractor can overrule the ticket's wait, and the painter's history has no trace of it.
4. **One contractor can break a repair's page for good.** A script added 20,000 notes of 2,000 emoji to their own repair in 48 s. Its history then gets a 507, and the manager's page for it says only "Something went wrong." That's the only page that can edit, reassign or withdraw it, and no note can be removed. At 16,000 notes the history was still sent. Should notes have a limit?
5. **Photos have no total, and keep their location.** One contractor recorded three follow-ups for himself and put 536 MB of photos on them in about a second. He may record 2,000. Another trade gets a photo byte for byte, as the page warns.
6. **The "done" form's follow-ups are lost** by a reload, or if a manager moves that repair to another room while it's open. A notice quotes their titles, and nothing else.
7. **Damage can be counted against the wrong contractor on old data.** I listed and reassigned a repair with the build of 4296664, and then upgraded. Its first contractor is refused a follow-up. The manager has to name someone, and can name only the second, though the reply does flag that one may be missing.

### What I tried, and found right
- **The rules,** on the built server, against a model of my own: 8,000 random steps on 16 sites, with follow-ups, full lists of waits, circles, moves, reassignments and reopenings. Refusals, waits, ready rooms and the order of "My work" all matched. So did the spreadsheet's waits and the number of events after a kill and a restart.
- **Callers:** a stranger, a disabled contractor, a contractor promoting himself or adding a photo to another's repair, and ADMIN_EMAIL set to a contractor's address. In 150 races of a doubled "done" against the painter's, he was never freed and nothing was saved twice.
- **The page,** in Chromium against that server: a lost reply, a restart during "It's done", a slow network, "My work" being sorted again behind an open form, removing a follow-up that a later one waits for, and several defects in a row. At 390 pixels the list of waits stays inside all four dialogs, even with a long title chosen.
- **Odd text:** commas, quotes, line breaks and formulas in titles and rooms, through the table's search and filters and the spreadsheet.
- **Size:** 1,200 people, and 2,000 follow-ups with the longest text and 10 waits each, whose lists took about 0.1 s. With a chain 2,000 deep, each screen that lists it drew within 3 s. Scrolling a tree of 301 shows every row.

## 2027-01-08, a second review, of e84038c
Four bugs, worst first. I looked where the review above didn't, on the built server and in Chromium. The code is the same, so its bug is still open.

### 1. A press on Accept can accept another repair, which has just moved under it
- **Input:** E's #1, "Move the socket", and D's #2, "Paint the wall", await acceptance in the Kitchen. The manager has that room open on a phone, where a reply takes 1 s. They tap Accept on #1, which shows a spinner, and tap the same spot again 1.1 s after the first tap.
- **Right answer:** only #1 is accepted. The second tap came about 30 ms after #2 moved into its place, so nobody could have meant it for #2. The page already stops some such presses, with "That changed just as you pressed it, so nothing was done."
- **What it did:** it accepted both, with a toast for each, and the Kitchen was "Signed off" with the wall never inspected. That happened 3 times of 3, and also with a mouse, and with replies of 0.5 s and 2 s. To undo it the manager has to reopen #2, so D sees "Sent back" and has to mark it done again.
- **One click can do it too, on a fast network.** Only #2 awaits acceptance, and the manager's mouse is on its way to that Accept, from 100 or 300 pixels off. E marks #1 done about 0.1 to 0.3 s before the click, which then accepts #1. With a finger, or a mouse that's at rest there, that press is stopped. So is a quick double click.

### 2. An edit that's saved with a reassignment is missing from the history
- **Input:** E's #1, "Move the socket", is open in the Kitchen, where #2 is done. In "Edit or reassign", the manager changes its title to "Rewire the hall", its details, its room to the Hall and its contractor to P, and saves once.
- **Right answer:** the history says that it was edited as well as given to P. NOTES.md says that every change to a repair is in its history, and that each event says what really happened. An edit by itself shows as "edited it".
- **What it did:** the history has only "listed it" and "gave it to Pat". So it reads as if E had been asked to rewire the hall, and nothing shows the move that made the Kitchen ready.

### 3. A printed table has no column headings, and doesn't show its filter
- **Input:** the ticket's case 1, once E has recorded the hole. Print "All repairs", and then "Follow-ups". I printed to PDF.
- **Right answer:** each column has its heading, as on the screen, and a list that's filtered says so. The app has a style for printing, and a punch list is often handed over on paper.
- **What it did:** every heading is blank. The painter's row ends in "1 3" and the hole's in "#1", with nothing to say that one is "Waits for" and the other "Goes back to". "Who left work for whom" reads just "Eli Pat 1 1". Filtered by contractor to Eli, the sheet says "All repairs" and "1–1 of 1", with no sign of a filter, so it looks as if nothing on the site is open.

### 4. On a phone, a long word makes a held repair's page wider than the screen
- **Input:** #2 waits for #1, "Fix per https://example.com/drawings/kitchen_layout_rev_C.pdf". Open #2's page on a screen 390 pixels wide.
- **Right answer:** the title wraps in "Held up by", as it does under "Waits for" on that page.
- **What it did:** the page is 410 pixels wide. With a word of 85 characters it's 696, and the room and contractor in that notice are off the edge too. This one is only cosmetic.

### For the owner to decide
I saw each of these. The first three follow from rules in README.md or NOTES.md.
1. **The photo that's kept as evidence may be one that the manager never saw.** E marks #1 done with a photo. The manager looks at it, and goes back to the room. E removes it and adds another, and the row still says "1 photo". Accept is taken, the first photo is gone, and the history has no trace. Should photos stay from "done" onward?
2. **Accept is taken from a screen that hasn't had the latest follow-up.** E recorded a hole in the Hall after the manager's last look at #1, and nothing stopped the Accept. The hole stays open.
3. **A room goes on "Waiting on Eli" after Eli is disabled.** Neither the room's card nor the repair's page says that nobody can finish it. A contractor who's promoted keeps his repairs, but loses "My work".
4. **The ticket's new wait takes the manager's note off the painter's list.** "Use the green, not the white" shows under #2 in D's "My work" until E records the hole. When D is freed, it's only in #2's history. Should it stay until D has answered or finished?
5. **An invitation that the mail relay refuses looks as if it was sent.** The call succeeds and the person is listed as invited. Only the server's log says that the mail was given up.
6. **Two contractors can have the same name and trade,** and the forms then offer two choices that look alike.

### What I tried, and found right
- **Accounts:** addresses with capitals, accents and punctuation, and the links of someone who is disabled, promoted or withdrawn before accepting. A new password ends other sessions. In 60 races of two managers demoting each other, one was always left. A restart doesn't bring back a disabled first manager.
- **Mail:** with the relay down and the server killed, the good invitations went out after the restart, and the refused ones held up none.
- **Photos:** 14 chosen at once, removing one from the viewer, and uploads that took up to 167 s on a slow link.
- **Screens:** they catch up after signing in again, after 45 s without the server and after a change of role, and with nine tabs open. "It's done" while offline is saved once. A note that's begun for one repair or contractor doesn't go to another. Back after signing out shows nothing. Plain HTTP under a local name works, from the invitation to "done".
- **Dates and size:** a date that's half typed or has a five-digit year, three time zones and languages, 600 trees on one screen, and printing a tree of 301.
- **Storage:** a second server on the same folder is refused, and a folder behind a link works. A log that's cut short loses its end with a warning, and a photo that's cut short isn't sent.
- **Not tried:** out/backup, since this machine's Stet lacks the tool that `stet deploy` needs.
