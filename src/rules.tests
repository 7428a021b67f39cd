// These tests break each rule on purpose. The mutations never do, so nothing else would notice if
// one were weakened. Each names the rule that it expects, so that another can't stand in for it.
import clock { FakeRandom }
import time
import server/attachments
import server/backend_uploads { SavedFile }
import server/members { Members }
import server/private_rows { Private }
import ../share/status { Status }
import ./saved_text { Note }
import ./state { Cause, database, Deed, Event, Photo, Profile, Room, Work }

// Mia is the manager. Jo has no account, as after an invitation is withdrawn, and "nameless" has
// no profile. The ids are the same each time.
fn accounts() -> Members {
  with Random = FakeRandom() {
    var tx = saved_state.fake_tx("", Moment.epoch())
    for name in ["mia", "eli", "pat", "nameless"] {
      _ = members.add_account(edit tx, name, members.no_password(), database)
    }

    take tx.members
  }
}

fn id_of(name: Str) -> Text { accounts().by_name(name)?.id else Text(name) }

// Repair 1 is in the hall, and has the given status and contractor.
fn site(status: Status, whose: Str) -> State {
  var db = State {}
  for name in ["mia", "eli", "pat", "jo"] {
    db.profiles.put(id_of(name), Profile { name, trade: "" })
  }

  for id in ["hall", "porch"] { db.rooms.put(id, Room { name: id, floor: "" }) }
  force(edit db, "mia", 1, Repair { work: work_for(whose), cause: none, status })
  db.notes.put((1, 1), Private(id_of(whose), "By the hob."))
  db.photos.put("before", photo_by("mia"))
  db
}

fn work_for(name: Str, room_id: Str = "hall") -> Work {
  Work { title: "Dead socket", description: "", room_id, contractor_id: id_of(name), due: none }
}

fn caused_by(repair: Int, origin: Int) -> Cause {
  Cause { repair, contractor_id: id_of("eli"), origin }
}

// Saves a repair with its event, any note and any evidence, and without the mutations' checks.
fn force(edit db: State, by: Str, number: Int, repair: Repair, called: Deed? = none) {
  revision = repair.revision + 1
  old_row = db.repairs.get(number)
  deed = called else fitting_deed(by, old_row, repair)
  db.repairs.put(number, Repair { ..repair, revision })
  db.history.put((number, revision), Event { at: Moment.epoch(), by: id_of(by), deed })
  if old_row is some(was) and (was.status != repair.status or was.work == repair.work) {
    db.notes.put((number, revision), Private(repair.work.contractor_id, "Because."))
  }

  if deed is :accepted | :sent_back | :handed_over(_, _) {
    _ = db.photos.update("before", photo => { photo.is_evidence = true })
  }
}

fn fitting_deed(by: Str, old_row: Repair?, now: Repair) -> Deed {
  was = old_row else return :listed
  (from, to) = (was.work.contractor_id, now.work.contractor_id)
  if to != from { return :handed_over(from, to) }
  if now.work != was.work { return :edited }
  if now.waits_for != was.waits_for {
    added = now.waits_for.filter(it => not was.waits_for.has(it))
    return :waits_changed(added, was.waits_for.filter(it => not now.waits_for.has(it)))
  }

  if now.status == was.status { return :noted }
  match (was.status, now.status) {
    (_, :done) => :marked_done
    (_, :accepted) => :accepted
    (_, :withdrawn) => :withdrawn
    (:done, :open) => if by == "mia" { :sent_back } else { :taken_back }
    (_, :open) => :reopened
  }
}

fn first(db: State) -> Repair { db.repairs.get(1) else panic("the site has it") }

// Returns the name of the first rule that the edit breaks.
fn broken_rule(
  who: Str,
  status: Status = :open,
  whose: Str = "eli",
  make_edit: fn(edit State),
) -> Text? {
  broken_rule_on(site(status, whose), who, make_edit)
}

fn broken_rule_on(before: State, who: Str, make_edit: fn(edit State)) -> Text? {
  role = if who == "mia" { Role.manager } else { Role.contractor }
  var after = copy before, tx = saved_state.fake_tx(id_of(who), Moment.epoch(), role.rank())
  tx.members = accounts()
  make_edit(edit after)
  saved_state.run_rules(before, after, edit tx)
  tx.broken_rule.map(rule => "{rule.text()}")
}

fn broken_by_adding(who: Str, repair: Repair) -> Text? {
  broken_rule(who, db => force(edit db, who, 2, repair))
}

fn broken_by_moving(who: Str, from: Status, to: Status, whose: Str = "eli") -> Text? {
  broken_rule(who, from, whose, db => force(edit db, who, 1, Repair { ..first(db), status: to }))
}

fn broken_by_giving(who: Str, to: Str, status: Status = :open, whose: Str = "eli") -> Text? {
  work = work_for(to)
  broken_rule(who, status, whose, db => force(edit db, who, 1, Repair { ..first(db), work }))
}

test "only a manager changes who is on the site" {
  pat = Profile { name: "Pat", trade: "Plasterer" }
  expect broken_rule("mia", db => db.profiles.put(id_of("pat"), pat)) is none
  expect broken_rule(each("eli", "pat"), db => db.profiles.put(id_of("pat"), pat))
    == "only a manager changes the rooms and the people"
}

test "only a manager changes the rooms" {
  attic = Room { name: "Attic", floor: "" }
  expect broken_rule("mia", db => db.rooms.put("attic", attic)) is none
  expect broken_rule("eli", db => db.rooms.put("attic", attic))
    == "only a manager changes the rooms and the people"
}

test "a new name or title has something to read" {
  (rule, name) = ("a new name or title has something to read", "\u{200b}")
  work = Work { ..work_for("pat"), title: name }
  expect broken_by_adding("mia", Repair { work, cause: none }) == rule
  expect broken_rule("mia", db => db.rooms.put("hall", Room { name, floor: "" })) == rule
  expect broken_rule("mia", db => db.profiles.put("jo", Profile { name, trade: "" })) == rule
}

test "a contractor adds only follow-ups to repairs that they've had" {
  rule = "a contractor adds only follow-ups to repairs that they've had"
  defect = Repair { work: work_for("pat"), cause: none }
  follow_up = Repair { ..defect, cause: caused_by(1, origin: 1) }
  expect broken_by_adding("mia", defect) is none and broken_by_adding("eli", defect) == rule
  expect broken_by_adding(each("mia", "eli"), follow_up) is none
  expect broken_by_adding("pat", follow_up) == rule
}

test "a contractor can't flood the list" {
  follow_up = Repair { work: work_for("pat"), cause: caused_by(1, origin: 1) }
  for (who, count, is_allowed) in [
    ("eli", 2_000, true), ("eli", 2_001, false), ("mia", 2_001, true),
  ] {
    broken = broken_rule(who, db => {
      for i in 0..count { force(edit db, who, 2 + i, follow_up) }
    })

    if is_allowed {
      expect broken is none
    } else {
      expect broken == "a contractor can't flood the list"
    }
  }
}

test "damage is counted against someone who has had its cause, which isn't withdrawn" {
  (who, blamed) = (each("mia", "eli"), each("mia", "eli", "pat"))
  cause = Cause { repair: 1, contractor_id: id_of(blamed), origin: 1 }
  follow_up = Repair { work: work_for("pat"), cause }
  for status in Status.all {
    broken = broken_rule(who, status, db => force(edit db, who, 2, follow_up))
    if blamed == "eli" and status is not :withdrawn {
      expect broken is none
    } else {
      expect broken
        == "damage is counted against someone who has had its cause, which isn't withdrawn"
    }
  }
}

test "of all the ways to blame damage from a repair that went from Eli to Pat, just these are allowed" {
  var before = site(:open, "eli"), allowed = List<Text>()
  force(edit before, "mia", 1, Repair { ..first(before), work: work_for("pat") })
  everyone: List<Text> = ["mia", "eli", "pat", "jo"]
  for who in everyone {
    for blamed in everyone {
      cause = Cause { repair: 1, contractor_id: id_of(blamed), origin: 1 }
      follow_up = Repair { work: work_for("pat"), cause }
      if broken_rule_on(before, who, db => force(edit db, who, 2, follow_up)) is none {
        allowed.push("{who} blames {blamed}")
      }
    }
  }

  expect allowed == ["mia blames eli", "mia blames pat", "eli blames eli", "pat blames pat"]
}

test "whom damage is counted against never changes" {
  var before = site(:open, "eli")
  force(edit before, "mia", 2, Repair { work: work_for("pat"), cause: caused_by(1, origin: 1) })
  force(edit before, "mia", 1, Repair { ..first(before), work: work_for("pat") })
  cause = Cause { repair: 1, contractor_id: id_of("pat"), origin: 1 }
  shifted = Repair { work: work_for("pat"), cause, revision: 1 }
  expect broken_rule_on(before, "mia", db => force(edit db, "mia", 2, shifted)) == tracing_rule
}

test "a repair starts out open" {
  defect = Repair { work: work_for("pat"), cause: none, status: each(:done, :accepted, :withdrawn) }
  expect broken_by_adding("mia", defect) == "a repair starts out open"
}

test "only a manager changes the work, and only while it's open" {
  (who, status) = (each("mia", "eli", "pat"), each(Status.open, Status.done, Status.accepted))
  broken = broken_by_giving(who, "pat", status)
  if who == "mia" and status is :open {
    expect broken is none
  } else {
    expect broken == "only a manager changes the work, and only while it's open"
  }
}

test "work is only given to someone who has an account" {
  rule = "work is only given to someone who has an account"
  expect broken_by_adding("mia", Repair { work: work_for(each("jo", "nobody")), cause: none })
    == rule
  expect broken_by_giving("mia", "jo") == rule
  expect broken_by_moving("mia", :withdrawn, :open, whose: "jo") == rule

  // If an earlier release left one waiting on Jo, it can be put right.
  expect broken_by_moving("mia", :open, :withdrawn, whose: "jo") is none
  expect broken_by_giving("mia", "pat", whose: "jo") is none
}

// Eli's repairs 1 to `count`. The first has the given status, and the rest are open.
fn site_of(count: Int, status: Status = :open) -> State {
  var db = site(status, "eli")
  for number in 2..=count { force(edit db, "mia", number, waiting_for([])) }
  db
}

fn waiting_for(numbers: List<Int>) -> Repair {
  Repair { work: work_for("eli"), cause: none, waits_for: numbers }
}

test "a repair waits for up to 10 others, which are saved in rising order" {
  before = site_of(11)
  (ten, eleven) = (List.filled_by(10, i => i + 1), List.filled_by(11, i => i + 1))
  expect broken_rule_on(before, "mia", db => force(edit db, "mia", 12, waiting_for(ten))) is none
  wrong: List<List<Int>> = [eleven, [2, 1], [1, 1]]
  for numbers in wrong {
    expect broken_rule_on(before, "mia", db => force(edit db, "mia", 12, waiting_for(numbers)))
      == "a repair waits for up to 10 others, which are saved in rising order"
  }
}

test "a new wait names a repair that isn't withdrawn" {
  rule = "a new wait names a repair that isn't withdrawn"
  expect broken_by_adding("mia", waiting_for([1, 9])) == rule
  for status in Status.all {
    broken = broken_rule("mia", status, db => force(edit db, "mia", 2, waiting_for([1])))
    if status is :withdrawn { expect broken == rule } else { expect broken is none }
  }
}

fn force_waits(edit db: State, by: Str, number: Int, waits_for: List<Int>, called: Deed? = none) {
  repair = db.repairs.get(number) else panic("the site has it")
  force(edit db, by, number, Repair { ..repair, waits_for }, called)
}

const waits_rule =
  "only a manager or a follow-up changes a repair's waits, and only while it's open"

test "with no follow-up, only a manager changes what a repair waits for, and only while it's open" {
  (who, waits_for) = (each("mia", "eli", "pat"), each(List<Int>(), [2, 3]))
  for status in Status.all {
    var before = site_of(3, status)
    force_waits(edit before, "mia", 1, [2])
    broken = broken_rule_on(before, who, db => force_waits(edit db, who, 1, waits_for))
    if who == "mia" and status is :open {
      expect broken is none
    } else {
      expect broken == waits_rule
    }
  }
}

// Eli's #1 waits for #2, which waits for #3. Those three are in the hall, with #4, which #2 caused.
fn site_with_waiter(status: Status = :open) -> State {
  var db = site_of(3, status)
  force_waits(edit db, "mia", 1, [2])
  force_waits(edit db, "mia", 2, [3])
  force(edit db, "mia", 4, hole_left_by(2))
  db
}

fn hole_left_by(cause: Int, room_id: Str = "hall") -> Repair {
  Repair { work: work_for("pat", room_id), cause: caused_by(cause, origin: cause) }
}

fn broken_by_recording(
  before: State,
  who: Str,
  added: Repair,
  first_waits_for: List<Int>,
) -> Text? {
  broken_rule_on(before, who, db => {
    force(edit db, who, 5, added)
    force_waits(edit db, who, 1, first_waits_for)
  })
}

test "a follow-up can be added to the waits of an open repair, and of no other" {
  for status in Status.all {
    broken =
      broken_by_recording(site_with_waiter(status), each("mia", "eli"), hole_left_by(2), [2, 5])
    if status is :open { expect broken is none } else { expect broken == waits_rule }
  }
}

test "a follow-up adds only itself, to the waits of those in its room that wait for its cause" {
  rule = "a follow-up adds only itself, to the waits of those in its room that wait for its cause"
  (before, who) = (site_with_waiter(), each("mia", "eli"))
  wrong: List<(Repair, List<Int>)> = [
    (hole_left_by(2, "porch"), [2, 5]),
    (hole_left_by(3), [2, 5]),  // #1 waits for #3 only through #2.
    (hole_left_by(3), [2, 3, 5]),
    (hole_left_by(2), [2, 3, 5]),
    (hole_left_by(2), [2, 4, 5]),  // #4 was saved earlier.
    (hole_left_by(2), [5]),
    (hole_left_by(2), []),
  ]

  for (added, waits_for) in wrong {
    expect broken_by_recording(before, who, added, waits_for) == rule
  }

  expect broken_by_recording(before, "mia", waiting_for([]), [2, 5]) == rule
  expect broken_rule_on(before, "eli", db => force_waits(edit db, "eli", 1, [2, 4])) == waits_rule
}

test "a change of waits has an event of its own, which says just what was added and removed" {
  var before = site_of(4)
  force_waits(edit before, "mia", 1, [2, 3])
  truth = Deed.waits_changed([4], [2])
  for called in [
    truth,
    :waits_changed([2], [4]),
    :waits_changed([3, 4], [2]),
    :waits_changed([4], []),
    :edited,
  ] {
    broken = broken_rule_on(before, "mia", db => force_waits(edit db, "mia", 1, [3, 4], called))
    if called == truth { expect broken is none } else { expect broken == events_rule }
  }

  changed = Repair { ..first(before), waits_for: [3, 4] }
  for (repair, deed) in [
    (Repair { ..changed, status: :withdrawn }, Deed.withdrawn),
    (Repair { ..changed, work: work_for("eli", "porch") }, Deed.edited),
  ] {
    for called in [deed, truth] {
      expect broken_rule_on(before, "mia", db => force(edit db, "mia", 1, repair, called))
        == events_rule
    }
  }
}

test "no repair waits for itself" {
  var before = site_of(4)
  force_waits(edit before, "mia", 3, [1])
  force(edit before, "mia", 2, Repair {
    ..waiting_for([3]),
    status: each(:open, :done, :accepted),
    revision: 1,
  })

  for other in 1..=4 {
    broken = broken_rule_on(before, "mia", db => force_waits(edit db, "mia", 1, [other]))
    if other == 4 { expect broken is none } else { expect broken == "no repair waits for itself" }
  }
}

test "of every change of status by everyone, just these are allowed for Eli's repair" {
  var allowed = List<Text>()
  for who in ["mia", "eli", "pat", ""] {
    for from in Status.all {
      for to in Status.all {
        if from != to and broken_by_moving(who, from, to) is none {
          allowed.push("{who}: {from.name} to {to.name}")
        }
      }
    }
  }

  expect allowed == [
    "mia: open to withdrawn",
    "mia: done to open",
    "mia: done to accepted",
    "mia: accepted to open",
    "mia: withdrawn to open",
    "eli: open to done",
    "eli: done to open",
  ]
}

test "nobody marks a repair done for its contractor" {
  expect broken_by_moving(each("mia", "pat"), :open, :done)
    == "only its own contractor marks a repair done"
}

test "no held repair is marked done" {
  done = Repair { ..waiting_for([1]), status: :done, revision: 1 }
  for status in Status.all {
    var before = site(status, "pat")
    force(edit before, "mia", 2, waiting_for([1]))
    broken = broken_rule_on(before, "eli", db => force(edit db, "eli", 2, done))
    if status is :open {
      expect broken == "no held repair is marked done"
    } else {
      expect broken is none
    }
  }
}

test "a manager can't accept a repair that's their own" {
  expect broken_by_moving("mia", :done, :accepted, whose: "mia")
    == "only a manager accepts, and only what someone else has done"
}

const overrulings: List<(Status, Status)> = [
  (:done, :open), (:accepted, :open), (:withdrawn, :open), (:open, :withdrawn),
]

test "only a manager sends back, reopens or withdraws" {
  for (from, to) in overrulings {
    expect broken_by_moving("pat", from, to) == "only a manager sends back, reopens or withdraws"
  }
}

test "sending back, reopening or withdrawing takes a reason" {
  for (from, to) in overrulings {
    broken = broken_rule("mia", from, db => {
      force(edit db, "mia", 1, Repair { ..first(db), status: to })
      db.notes.remove((1, 2))
    })

    expect broken == "sending back, reopening or withdrawing takes a reason"
  }
}

test "a repair is never deleted, or changed off the record" {
  rule = "a repair is never deleted, or changed off the record"
  expect broken_rule("mia", db => db.repairs.remove(1)) == rule
  expect broken_rule("eli", db => db.repairs.put(1, Repair { ..first(db), status: :done })) == rule
}

test "history is only added to, in one's own name" {
  rule = "history is only added to, in one's own name"
  rewritten = Private<Note>(id_of("eli"), "Something else.")
  expect broken_rule("mia", db => force(edit db, "eli", 1, first(db))) == rule
  expect broken_rule("mia", db => db.history.remove((1, 1))) == rule
  expect broken_rule("mia", db => db.notes.put((1, 1), rewritten)) == rule
  expect broken_rule("mia", db => db.notes.remove((1, 1))) == rule
}

const events_rule = "an event says what really happened to its repair"

test "of all that an event could call a change, only the truth is allowed" {
  (same, moved, given) = (work_for("eli"), work_for("eli", "porch"), work_for("pat"))
  changes: List<(Text, Status, Status, Work, Deed)> = [
    ("mia", :open, :open, moved, :edited),
    ("mia", :open, :open, given, :handed_over(id_of("eli"), id_of("pat"))),
    ("eli", :open, :open, same, :noted),
    ("eli", :open, :done, same, :marked_done),
    ("eli", :done, :open, same, :taken_back),
    ("mia", :done, :accepted, same, :accepted),
    ("mia", :done, :open, same, :sent_back),
    ("mia", :open, :withdrawn, same, :withdrawn),
    ("mia", :accepted, :open, same, :reopened),
    ("mia", :withdrawn, :open, same, :reopened),
  ]

  deeds = changes.map(it => it.4) + [
    Deed.listed,
    Deed.handed_over(id_of("eli"), id_of("eli")),
    Deed.handed_over(id_of("jo"), id_of("pat")),
    Deed.reassigned(id_of("pat")),
    Deed.waits_changed([], []),
  ]

  for (who, from, status, work, truth) in changes {
    for called in deeds {
      broken = broken_rule(who, from, db => {
        force(edit db, who, 1, Repair { ..first(db), status, work }, called)
      })

      if called == truth { expect broken is none } else { expect broken == events_rule }
    }
  }
}

test "an event says that there was also an edit just if a handover came with one" {
  changes: List<(Work, Bool)> = [
    (work_for("pat", "porch"), true),
    (Work { ..work_for("pat"), title: "Loose socket" }, true),
    (Work { ..work_for("pat"), description: "By the hob." }, true),
    (Work { ..work_for("pat"), due: time.Date.of(2027, 3, 9) }, true),
    (work_for("pat"), false),
    (work_for("eli", "porch"), false),
    (work_for("eli"), false),
  ]

  for (work, truth) in changes {
    for said in [true, false] {
      broken = broken_rule("mia", db => {
        force(edit db, "mia", 1, Repair { ..first(db), work })
        _ = db.history.update((1, 2), event => { event.is_also_edited = said })
      })

      if said == truth { expect broken is none } else { expect broken == events_rule }
    }
  }
}

test "an event needs a change behind it" {
  event = Event { at: Moment.epoch(), by: id_of("mia"), deed: each(:listed, :noted, :accepted) }
  key = each((1, 0), (1, 2), (2, 1))
  expect broken_rule("mia", :done, db => db.history.put(key, event)) == events_rule
}

test "an event can't be misdated, skip a place, hide a second change or lack its note" {
  slip = each(0..6)
  broken = broken_rule("mia", db => {
    defect = Repair { work: work_for("pat"), cause: none }
    match slip {
      0 => force(edit db, "mia", 2, defect, called: :edited)
      1 => force(edit db, "mia", 2, Repair { ..defect, revision: 1 })
      2 => force(edit db, "mia", 1, Repair { ..first(db), revision: 2 })
      3 => force(edit db, "mia", 1, Repair { ..first(db), work: defect.work, status: :withdrawn })
      4 => {
        force(edit db, "mia", 1, first(db))
        db.notes.remove((1, 2))
      }
      else => {
        force(edit db, "mia", 1, first(db))
        _ = db.history.update((1, 2), event => { event.at = event.at + 1h })
      }
    }
  })

  expect broken == events_rule
}

const notes_rule = "a note is between the managers and its repair's contractor"

test "only a manager or its contractor adds a note to a repair, and it's saved for that contractor" {
  (who, owner) = (each("mia", "eli", "pat", ""), each("mia", "eli", "pat"))
  broken = broken_rule(who, db => {
    force(edit db, who, 1, first(db))
    db.notes.put((1, 2), Private(id_of(owner), "Which wall?"))
  })

  if who is "mia" | "eli" and owner == "eli" {
    expect broken is none
  } else {
    expect broken == notes_rule
  }
}

test "a note isn't saved without its event, or as a repair changes hands" {
  note = Private<Note>(id_of(each("eli", "pat")), "Sloppy.")
  expect broken_rule("mia", db => db.notes.put((1, 2), note)) == notes_rule
  while_giving = broken_rule("mia", db => {
    force(edit db, "mia", 1, Repair { ..first(db), work: work_for("pat") })
    db.notes.put((1, 2), note)
  })

  expect while_giving == notes_rule
}

// Has `who` make `count` events on repair 1, which is Eli's.
fn site_with_events(who: Str, count: Int, status: Status) -> State {
  var db = site(status, "eli")
  event = Event { at: Moment.epoch(), by: id_of(who), deed: :noted }
  for revision in 2..=count + 1 { db.history.put((1, revision), event) }
  db.repairs.put(1, Repair { ..first(db), revision: count + 1 })
  db
}

test "a contractor who has made 500 of a repair's events can only mark it done, with no note" {
  (author, count) = (each("mia", "eli", "pat"), each(499, 500))
  changes: List<(Text, Status, Status, Bool, Bool)> = [
    // Who, from, to, with a note, and whether it's limited
    ("eli", :open, :open, true, true),
    ("eli", :open, :done, true, true),
    ("eli", :done, :open, false, true),
    ("eli", :open, :done, false, false),
    ("mia", :open, :open, true, false),
    ("mia", :done, :open, true, false),
  ]

  for (who, from, status, has_note, is_limited) in changes {
    broken = broken_rule_on(site_with_events(author, count, from), who, db => {
      force(edit db, who, 1, Repair { ..first(db), status })
      if not has_note { db.notes.remove((1, count + 2)) }
    })

    if is_limited and author == "eli" and count == 500 {
      expect broken == "a contractor can't flood a repair's history"
    } else {
      expect broken is none
    }
  }
}

test "every repair has a room" {
  rule = "every repair has a room"
  expect broken_by_adding("mia", Repair { work: work_for("pat", "moon"), cause: none }) == rule
  expect broken_rule("mia", db => db.rooms.remove("porch")) is none
  expect broken_rule("mia", db => db.rooms.remove("hall")) == rule
}

test "every repair has someone responsible" {
  rule = "every repair has someone responsible"
  expect broken_by_adding("mia", Repair { work: work_for("nameless"), cause: none }) == rule
  expect broken_rule("mia", db => db.profiles.remove(id_of("eli"))) == rule
}

const tracing_rule = "every follow-up traces back to its original defect"

test "every follow-up traces back to its original defect" {
  (repair, origin) = (each(0..5), each(0..5))
  broken = broken_rule("mia", db => {
    force(edit db, "mia", 2, Repair { work: work_for("eli"), cause: caused_by(1, origin: 1) })
    force(edit db, "mia", 3, Repair { work: work_for("eli"), cause: caused_by(repair, origin) })
    force(edit db, "mia", 4, Repair { work: work_for("eli"), cause: none })
  })

  if repair is 1 | 2 and origin == 1 {
    expect broken is none
  } else {
    expect broken == tracing_rule
  }
}

test "what caused a repair never changes" {
  broken = broken_rule("mia", db => {
    force(edit db, "mia", 2, Repair { work: work_for("pat"), cause: none })
    force(edit db, "mia", 1, Repair { ..first(db), cause: caused_by(2, origin: 2) })
  })

  expect broken == tracing_rule
}

fn photo_by(by: Str) -> Photo {
  file = SavedFile { file: attachments.fake_file(), name: "wall.png", media_type: "image/png" }
  Photo { repair: 1, file, by: id_of(by), at: Moment.epoch() }
}

test "a contractor adds and removes only their own photos" {
  rule = "a contractor adds and removes only their own photos"
  expect broken_rule("eli", db => db.photos.put("after", photo_by("eli"))) is none
  expect broken_rule("eli", db => db.photos.put("after", photo_by("mia"))) == rule
  expect broken_rule("pat", db => db.photos.put("after", photo_by("pat"))) == rule
  expect broken_rule("mia", db => db.photos.remove("before")) is none
  expect broken_rule("eli", db => db.photos.remove("before")) == rule
  expect broken_rule("eli", db => db.photos.put("before", photo_by("eli"))) == rule
}

test "accepting, sending back or reassigning a repair makes its photos evidence" {
  changes: List<(Status, Status, Text)> = [
    (:done, :accepted, "eli"), (:done, :open, "eli"), (:open, :open, "pat"),
  ]
  for (from, status, whose) in changes {
    broken = broken_rule("mia", from, db => {
      force(edit db, "mia", 1, Repair { ..first(db), status, work: work_for(whose) })
      db.photos.put("before", photo_by("mia"))
    })

    expect broken == "accepting, sending back or reassigning a repair makes its photos evidence"
  }
}

test "only a manager removes evidence, and nobody unmarks it" {
  var before = site(:open, "eli")
  before.photos.put("judged", Photo { ..photo_by("eli"), is_evidence: true })
  before.photos.put("since", Photo { ..photo_by("eli"), is_evidence: false })
  expect broken_rule_on(before, "eli", db => db.photos.remove("since")) is none
  expect broken_rule_on(before, "mia", db => db.photos.remove("judged")) is none
  expect broken_rule_on(before, "eli", db => db.photos.remove("judged"))
    == "only a manager removes evidence"
  expect broken_rule_on(before, each("mia", "eli"), db => db.photos.put("judged", photo_by("eli")))
    == "a contractor adds and removes only their own photos"
}
