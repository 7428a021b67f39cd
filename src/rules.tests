// These tests break each rule on purpose. The mutations never do, so nothing else would notice if
// one were weakened.
import clock { FakeRandom }
import server/attachments
import server/backend_uploads { SavedFile }
import server/members { Members }
import server/private_rows { Private }
import ../share/status { Status }
import ./state { Cause, database, Event, Photo, Profile, Room, Work }

// Mia is the manager. Jo has no account, as after an invitation is withdrawn. The ids are the same
// each time.
fn accounts() -> Members {
  with Random = FakeRandom() {
    var tx = saved_state.fake_tx("", Moment.epoch())
    for name in ["mia", "eli", "pat"] {
      _ = members.add_account(edit tx, name, members.no_password(), database)
    }

    take tx.members
  }
}

fn id_of(name: Str) -> Text { accounts().by_name(name)?.id else Text(name) }

// Repair 1 is in the hall, and has the given status and contractor.
fn site(status: Status, whose: Str) -> State {
  var db = State {}
  for name in ["mia", "eli", "pat", "jo"] {
    db.profiles.put(id_of(name), Profile { name, trade: "" })
  }

  for id in ["hall", "porch"] { db.rooms.put(id, Room { name: id, floor: "" }) }
  force(edit db, "mia", 1, Repair { work: work_for(whose), cause: none, status })
  db.photos.put("before", photo_by("mia"))
  db
}

fn work_for(name: Str, room_id: Str = "hall") -> Work {
  Work { title: "Dead socket", description: "", room_id, contractor_id: id_of(name), due: none }
}

fn caused_by(repair: Int, origin: Int) -> Cause {
  Cause { repair, contractor_id: id_of("eli"), origin }
}

// Saves a repair with an event and a note, and without any of the mutations' checks.
fn force(edit db: State, by: Str, number: Int, repair: Repair) {
  revision = repair.revision + 1
  db.repairs.put(number, Repair { ..repair, revision })
  db.history.put((number, revision), Event { at: Moment.epoch(), by: id_of(by), deed: :edited })
  db.notes.put((number, revision), Private(repair.work.contractor_id, "Because."))
}

fn first(db: State) -> Repair { db.repairs.get(1) else panic("the site has it") }

fn is_allowed(
  who: Str,
  status: Status = :open,
  whose: Str = "eli",
  make_edit: fn(edit State),
) -> Bool {
  before = site(status, whose)
  role = if who == "mia" { Role.manager } else { Role.contractor }
  var after = copy before, tx = saved_state.fake_tx(id_of(who), Moment.epoch(), role.rank())
  tx.members = accounts()
  make_edit(edit after)
  saved_state.run_rules(before, after, edit tx)
  tx.broken_rule is none
}

fn may_add(who: Str, repair: Repair) -> Bool {
  is_allowed(who, db => force(edit db, who, 2, repair))
}

fn may_move(who: Str, from: Status, to: Status, whose: Str = "eli") -> Bool {
  is_allowed(who, from, whose, db => force(edit db, who, 1, Repair { ..first(db), status: to }))
}

test "only a manager changes who is on the site" {
  pat = Profile { name: "Pat", trade: "Plasterer" }
  expect is_allowed("mia", db => db.profiles.put(id_of("pat"), pat))
  expect not is_allowed(each("eli", "pat"), db => db.profiles.put(id_of("pat"), pat))
}

test "only a manager changes the rooms" {
  attic = Room { name: "Attic", floor: "" }
  expect is_allowed("mia", db => db.rooms.put("attic", attic))
  expect not is_allowed("eli", db => db.rooms.put("attic", attic))
}

test "a contractor adds only follow-ups to their own repairs" {
  defect = Repair { work: work_for("pat"), cause: none }
  follow_up = Repair { ..defect, cause: caused_by(1, origin: 1) }
  expect may_add("mia", defect) and not may_add("eli", defect)
  expect may_add("mia", follow_up) and may_add("eli", follow_up) and not may_add("pat", follow_up)
}

test "a repair starts out open" {
  expect not may_add("mia", Repair {
    work: work_for("pat"),
    cause: none,
    status: each(:done, :accepted, :withdrawn),
  })
}

test "only a manager changes the work, and only while it's open" {
  (who, status) = (each("mia", "eli", "pat"), each(Status.open, Status.done, Status.accepted))
  is_reassigned = is_allowed(who, status, db => force(edit db, who, 1, Repair {
    ..first(db),
    work: work_for("pat"),
  }))

  expect is_reassigned == (who == "mia" and status is :open)
}

test "work is only given to someone who has an account" {
  expect not may_add("mia", Repair { work: work_for("jo"), cause: none })
  expect not is_allowed("mia", db => force(edit db, "mia", 1, Repair {
    ..first(db),
    work: work_for("jo"),
  }))

  expect not may_move("mia", :withdrawn, :open, whose: "jo")

  // If an earlier release left one waiting on Jo, it can be put right.
  expect may_move("mia", :open, :withdrawn, whose: "jo")
  expect is_allowed("mia", :open, "jo", db => force(edit db, "mia", 1, Repair {
    ..first(db),
    work: work_for("pat"),
  }))
}

test "of every change of status by everyone, just these are allowed for Eli's repair" {
  var allowed = List<Text>()
  for who in ["mia", "eli", "pat", ""] {
    for from in Status.all {
      for to in Status.all {
        if from != to and may_move(who, from, to) {
          allowed.push("{who}: {from.name} to {to.name}")
        }
      }
    }
  }

  expect allowed == [
    "mia: open to withdrawn",
    "mia: done to open",
    "mia: done to accepted",
    "mia: done to withdrawn",
    "mia: accepted to open",
    "mia: accepted to withdrawn",
    "mia: withdrawn to open",
    "eli: open to done",
    "eli: done to open",
  ]
}

test "a manager can't accept a repair that's their own" {
  expect not may_move("mia", :done, :accepted, whose: "mia")
}

test "sending back, reopening or withdrawing takes a reason" {
  (from, to) = each(
    (Status.done, Status.open),
    (Status.accepted, Status.open),
    (Status.open, Status.withdrawn),
  )
  expect not is_allowed("mia", from, db => {
    force(edit db, "mia", 1, Repair { ..first(db), status: to })
    db.notes.remove((1, 2))
  })
}

test "a repair is never deleted, or changed off the record" {
  expect not is_allowed("mia", db => db.repairs.remove(1))
  expect not is_allowed("eli", db => db.repairs.put(1, Repair { ..first(db), status: :done }))
}

test "history is only added to, in one's own name" {
  expect not is_allowed("mia", db => force(edit db, "eli", 1, first(db)))
  expect not is_allowed("mia", db => db.history.remove((1, 1)))
  expect not is_allowed("mia", db => db.notes.put((1, 1), Private(id_of("eli"), "Something else.")))
}

test "every repair has a room, and someone responsible" {
  expect not may_add("mia", Repair { work: work_for("pat", "moon"), cause: none })
  expect not may_add("mia", Repair { work: work_for("nobody"), cause: none })
  expect is_allowed("mia", db => db.rooms.remove("porch"))
  expect not is_allowed("mia", db => db.rooms.remove("hall"))
  expect not is_allowed("mia", db => db.profiles.remove(id_of("eli")))
}

test "every follow-up traces back to its original defect" {
  (repair, origin) = (each(0..5), each(0..5))
  is_saved = is_allowed("mia", db => {
    force(edit db, "mia", 2, Repair { work: work_for("pat"), cause: caused_by(1, origin: 1) })

    force(edit db, "mia", 3, Repair { work: work_for("eli"), cause: caused_by(repair, origin) })
    force(edit db, "mia", 4, Repair { work: work_for("eli"), cause: none })
  })

  expect is_saved == (repair is 1 | 2 and origin == 1)
}

test "what caused a repair never changes" {
  expect not is_allowed("mia", db => {
    force(edit db, "mia", 2, Repair { work: work_for("pat"), cause: none })
    force(edit db, "mia", 1, Repair { ..first(db), cause: caused_by(2, origin: 2) })
  })
}

fn photo_by(by: Str) -> Photo {
  file = SavedFile { file: attachments.fake_file(), name: "wall.png", media_type: "image/png" }
  Photo { repair: 1, file, by: id_of(by), at: Moment.epoch() }
}

test "a contractor adds and removes only their own photos" {
  expect is_allowed("eli", db => db.photos.put("after", photo_by("eli")))
  expect not is_allowed("eli", db => db.photos.put("after", photo_by("mia")))
  expect not is_allowed("pat", db => db.photos.put("after", photo_by("pat")))
  expect is_allowed("mia", db => db.photos.remove("before"))
  expect not is_allowed("eli", db => db.photos.remove("before"))
  expect not is_allowed("eli", db => db.photos.put("before", photo_by("eli")))
}
