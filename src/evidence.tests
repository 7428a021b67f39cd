import server/attachments
import server/backend_uploads { SavedFile }
import ./state { Deed, Event }

// Returns whether a photo from an earlier release is evidence, given one event and when it came.
fn is_evidence_after(deed: Deed, delay: Duration, number: Int = 1) -> Bool {
  file = SavedFile { file: attachments.fake_file(), name: "wall.png", media_type: "image/png" }
  photo = Photo { repair: 1, file, by: "eli", at: Moment.epoch() + 1h }
  var db = State {}
  db.history.put((number, 2), Event { at: photo.at + delay, by: "mia", deed })
  includes(db, photo)
}

test "a photo from an earlier release is evidence if its repair was judged no sooner than it was added" {
  deed = each(Deed.accepted, Deed.sent_back, Deed.reassigned("pat"))
  expect is_evidence_after(deed, 1ms) and is_evidence_after(deed, 0ms)
  expect not is_evidence_after(deed, -1ms) and not is_evidence_after(deed, 1ms, number: 2)
}

test "nothing else makes such a photo evidence" {
  for deed in [Deed.listed, :edited, :noted, :marked_done, :taken_back, :withdrawn, :reopened] {
    expect not is_evidence_after(deed, 1ms)
  }
}
