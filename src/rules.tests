// These tests break each rule on purpose. The mutations never do, so nothing else would notice if
// one were weakened.
import server/attachments
import server/backend_uploads { SavedFile }
import server/private_rows { Private }
import ../share/status { Status }
import ./state { Cause, Event, Photo, Profile, Room, Work }

// Mia is the manager. Repair 1 is in the hall, and has the given status and contractor.
fn site(status: Status, contractor_id: Str) -> State {
  var db = State {}
  for id in ["mia", "eli", "pat"] { db.profiles.put(id, Profile { name: id, trade: "" }) }
  for id in ["hall", "porch"] { db.rooms.put(id, Room { name: id, floor: "" }) }
  force(edit db, "mia", 1, Repair { work: work_for(contractor_id), cause: none, status })
  db.photos.put("before", photo_by("mia"))
  db
}

fn work_for(contractor_id: Str, room_id: Str = "hall") -> Work {
  Work { title: "Dead socket", description: "", room_id, contractor_id, due: none }
}

fn caused_by(repair: Int, origin: Int) -> Cause { Cause { repair, contractor_id: "eli", origin } }

// Saves a repair with an event and a note, and without any of the mutations' checks.
fn force(edit db: State, by: Str, number: Int, repair: Repair) {
  revision = repair.revision + 1
  db.repairs.put(number, Repair { ..repair, revision })
  db.history.put((number, revision), Event { at: Moment.epoch(), by, deed: :edited })
  db.notes.put((number, revision), Private(repair.work.contractor_id, "Because."))
}

fn first(db: State) -> Repair { db.repairs.get(1) else panic("the site has it") }

fn is_allowed(
  user_id: Str,
  status: Status = :open,
  whose: Str = "eli",
  make_edit: fn(edit State),
) -> Bool {
  before = site(status, whose)
  role = if user_id == "mia" { Role.manager } else { Role.contractor }
  var after = copy before, tx = saved_state.fake_tx(user_id, Moment.epoch(), role.rank())
  make_edit(edit after)
  saved_state.run_rules(before, after, edit tx)
  tx.broken_rule is none
}

fn may_add(user_id: Str, repair: Repair) -> Bool {
  is_allowed(user_id, db => force(edit db, user_id, 2, repair))
}

fn may_move(user_id: Str, from: Status, to: Status, whose: Str = "eli") -> Bool {
  is_allowed(user_id, from, whose, db => force(edit db, user_id, 1, Repair {
    ..first(db),
    status: to,
  }))
}

test "only a manager changes who is on the site" {
  pat = Profile { name: "Pat", trade: "Plasterer" }
  expect is_allowed("mia", db => db.profiles.put("pat", pat))
  expect not is_allowed(each("eli", "pat"), db => db.profiles.put("pat", pat))
}

test "only a manager changes the rooms" {
  attic = Room { name: "Attic", floor: "" }
  expect is_allowed("mia", db => db.rooms.put("attic", attic))
  expect not is_allowed("eli", db => db.rooms.put("attic", attic))
}

test "a contractor adds only follow-ups to their own repairs" {
  defect = Repair { work: work_for("pat"), cause: none }
  follow_up = Repair { ..defect, cause: caused_by(1, origin: 1) }
  expect may_add("mia", defect) and not may_add("eli", defect)
  expect may_add("mia", follow_up) and may_add("eli", follow_up) and not may_add("pat", follow_up)
}

test "a repair starts out open" {
  expect not may_add("mia", Repair {
    work: work_for("pat"),
    cause: none,
    status: each(:done, :accepted, :withdrawn),
  })
}

test "only a manager changes the work, and only while it's open" {
  (who, status) = (each("mia", "eli", "pat"), each(Status.open, Status.done, Status.accepted))
  is_reassigned = is_allowed(who, status, db => force(edit db, who, 1, Repair {
    ..first(db),
    work: work_for("pat"),
  }))

  expect is_reassigned == (who == "mia" and status is :open)
}

test "of every change of status by everyone, just these are allowed for Eli's repair" {
  var allowed = List<Text>()
  for who in ["mia", "eli", "pat", ""] {
    for from in Status.all {
      for to in Status.all {
        if from != to and may_move(who, from, to) {
          allowed.push("{who}: {from.name} to {to.name}")
        }
      }
    }
  }

  expect allowed == [
    "mia: open to withdrawn",
    "mia: done to open",
    "mia: done to accepted",
    "mia: done to withdrawn",
    "mia: accepted to open",
    "mia: accepted to withdrawn",
    "mia: withdrawn to open",
    "eli: open to done",
    "eli: done to open",
  ]
}

test "a manager can't accept a repair that's their own" {
  expect not may_move("mia", :done, :accepted, whose: "mia")
}

test "sending back, reopening or withdrawing takes a reason" {
  (from, to) = each(
    (Status.done, Status.open),
    (Status.accepted, Status.open),
    (Status.open, Status.withdrawn),
  )
  expect not is_allowed("mia", from, db => {
    force(edit db, "mia", 1, Repair { ..first(db), status: to })
    db.notes.remove((1, 2))
  })
}

test "a repair is never deleted, or changed off the record" {
  expect not is_allowed("mia", db => db.repairs.remove(1))
  expect not is_allowed("eli", db => db.repairs.put(1, Repair { ..first(db), status: :done }))
}

test "history is only added to, in one's own name" {
  expect not is_allowed("mia", db => force(edit db, "eli", 1, first(db)))
  expect not is_allowed("mia", db => db.history.remove((1, 1)))
  expect not is_allowed("mia", db => db.notes.put((1, 1), Private("eli", "Something else.")))
}

test "every repair has a room, and someone responsible" {
  expect not may_add("mia", Repair { work: work_for("pat", "moon"), cause: none })
  expect not may_add("mia", Repair { work: work_for("nobody"), cause: none })
  expect is_allowed("mia", db => db.rooms.remove("porch"))
  expect not is_allowed("mia", db => db.rooms.remove("hall"))
  expect not is_allowed("mia", db => db.profiles.remove("eli"))
}

test "every follow-up traces back to its original defect" {
  (repair, origin) = (each(0..5), each(0..5))
  is_saved = is_allowed("mia", db => {
    force(edit db, "mia", 2, Repair { work: work_for("pat"), cause: caused_by(1, origin: 1) })

    force(edit db, "mia", 3, Repair { work: work_for("eli"), cause: caused_by(repair, origin) })
    force(edit db, "mia", 4, Repair { work: work_for("eli"), cause: none })
  })

  expect is_saved == (repair is 1 | 2 and origin == 1)
}

test "what caused a repair never changes" {
  expect not is_allowed("mia", db => {
    force(edit db, "mia", 2, Repair { work: work_for("pat"), cause: none })
    force(edit db, "mia", 1, Repair { ..first(db), cause: caused_by(2, origin: 2) })
  })
}

fn photo_by(by: Str) -> Photo {
  file = SavedFile { file: attachments.fake_file(), name: "wall.png", media_type: "image/png" }
  Photo { repair: 1, file, by, at: Moment.epoch() }
}

test "a contractor adds and removes only their own photos" {
  expect is_allowed("eli", db => db.photos.put("after", photo_by("eli")))
  expect not is_allowed("eli", db => db.photos.put("after", photo_by("mia")))
  expect not is_allowed("pat", db => db.photos.put("after", photo_by("pat")))
  expect is_allowed("mia", db => db.photos.remove("before"))
  expect not is_allowed("eli", db => db.photos.remove("before"))
  expect not is_allowed("eli", db => db.photos.put("before", photo_by("eli")))
}
