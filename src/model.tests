// Takes generated steps on the server and on a plain model, which is written from NOTES.md. After
// each, it compares the totals and the lists that no claim covers.
import time
import server/scenarios { TestClient }
import ../share/status { Status }
import ./chains
import ./crew { Crew, change_by }
import ./damage { Damage }
import ./follow_ups
import ./history
import ./listing { WorkOrder }
import ./main { play }
import ./people
import ./readiness { Tally }
import ./register
import ./sign_off { Report }
import ./workload

table Person | called: Str {
  mia        | "Site manager"
  eli        | "Eli"
  pat        | "Pat"
}

type Contractor = Person where it is not :mia

table Place | called: Str {
  kitchen   | "Kitchen"
  hall      | "Hall"
}

type Deed =
  | finish
  | finish_with(Form)
  | take_back
  | accept
  | send_back
  | withdraw
  | reopen
  | add_note
  | give(Contractor, Place)
  | follow_up(Contractor, Place, named: Contractor?)
  | toggle_wait(for_pick: u8)  // adds the wait, or removes it if it's there
  | set_due(day_of_march: Day)

// A follow-up on a "done" form. Its picks count round the repairs and the rows above it.
data Row { place: Place, waits_for: Picks }
type Picks = List<u8> where it.size <= 2
type Form = List<Row> where it.size <= 3

type Day = Int where 2 <= it <= 9

// `pick` counts round the repairs that there are. Everyone tries the deed, in turn.
data Step { pick: u8, deed: Deed }
type Steps = List<Step> where it.size <= 24

data Item {
  number: Int,
  whose: Person,
  place: Place,
  status: Status = :open,
  blamed: Person? = none,
  earlier: List<Person> = [],
  notes_for: List<Person> = [],
  reasons_for: List<Person> = [],
  waits_for: List<Int> = [],
  due: Day? = none,
  edits: Int = 0,
}

// ## The model

fn holds_up(holder: Item, item: Item) -> Bool {
  holder.status is :open and item.status is :open and item.waits_for.has(holder.number)
}

fn is_held(model: [Item], item: Item) -> Bool { model.any(other => holds_up(other, item)) }

fn is_to_do(model: [Item], item: Item) -> Bool { item.status is :open and not is_held(model, item) }

fn leads_to(model: [Item], from: Item, goal: Int) -> Bool {
  from.number == goal or from.waits_for.any(next => leads_to(model, model[next - 1], goal))
}

const no_day = 99

fn counts_as_due(model: [Item], item: Item) -> Int {
  passed_up = model.filter(it => holds_up(item, it)).map(it => counts_as_due(model, it))
  min(passed_up.min() else no_day, if item.due is some(day) { Int(day) } else { no_day })
}

fn picked(model: [Item], pick: u8) -> Item { model[Int(pick) % model.size] }

fn chosen_for(row: Row, repairs_before: Int) -> List<Int> {
  Set.of(row.waits_for.map(pick => Int(pick) % repairs_before + 1)).keys()
}

fn is_wrong_wait(model: [Item], deed: Deed, item: Item) -> Bool {
  if deed is :finish_with(form) {
    return any i in 0..form.size {
      chosen_for(form[i], model.size + i).any(number => model.get(number - 1)?.status == :withdrawn)
    }
  }

  :toggle_wait(pick) = deed else return false
  other = picked(model, pick)
  not item.waits_for.has(other.number)
    and (item.waits_for.size == 10
      or other.status is :withdrawn
      or leads_to(model, other, item.number))
}

fn toggled(numbers: [Int], number: Int) -> List<Int> {
  if numbers.has(number) { numbers.filter(it => it != number) } else { numbers + [number] }
}

fn may(model: [Item], who: Person, deed: Deed, item: Item) -> Bool {
  (is_manager, is_own) = (who is :mia, who == item.whose)
  match deed {
    :finish | :finish_with(_) => is_own and is_to_do(model, item)
    :take_back => is_own and item.status is :done
    :accept | :send_back => is_manager and item.status is :done
    :withdraw | :give(_, _) | :toggle_wait(_) | :set_due(_) => is_manager and item.status is :open
    :reopen => is_manager and item.status is :accepted | :withdrawn
    :add_note => is_manager or is_own
    :follow_up(_, _, named) => item.status is not :withdrawn
      and (is_manager or (has_had(who, item) and (named else who) == who))
  }
}

fn has_had(who: Person, item: Item) -> Bool { who == item.whose or item.earlier.has(who) }

fn lacks_culprit(who: Person, deed: Deed, item: Item) -> Bool {
  (:mia, :follow_up(_, _, named)) = (who, deed) else return false
  if named is some(person) { not has_had(person, item) } else { not item.earlier.is_empty() }
}

// The first `listed` repairs were there before this follow-up's form was sent.
fn record(edit model: List<Item>, follow_up: Item, cause: Int, listed: Int) {
  model.push(follow_up)
  for i in 0..listed {
    item = model[i]
    if item.status is :open
        and item.place == follow_up.place
        and item.waits_for.has(cause)
        and item.waits_for.size < 10
        and not leads_to(model, follow_up, item.number) {
      model[i].waits_for.push(follow_up.number)
    }
  }
}

fn apply(edit model: List<Item>, at: Int, who: Person, deed: Deed) {
  (holder, listed) = (model[at].whose, model.size)
  if deed is :withdraw | :add_note { model[at].notes_for.push(holder) }
  if deed is :send_back | :reopen { model[at].reasons_for.push(holder) }
  match deed {
    :finish => model[at].status = :done
    :finish_with(form) => {
      model[at].status = :done
      for row in form {
        (number, waits_for) = (model.size + 1, chosen_for(row, model.size))
        hole = Item { number, whose: :pat, place: row.place, blamed: who, waits_for }
        record(edit model, hole, cause: at + 1, listed)
      }
    }
    :accept => model[at].status = :accepted
    :withdraw => model[at].status = :withdrawn
    :take_back | :send_back | :reopen => model[at].status = :open
    :add_note => {}
    :toggle_wait(pick) =>
      model[at].waits_for = toggled(model[at].waits_for, picked(model, pick).number)
    :set_due(day) => {
      if model[at].due != day { model[at].edits += 1 }
      model[at].due = day
    }
    :give(whose, place) => {
      if whose != holder { model[at].earlier.push(holder) }
      if place != model[at].place { model[at].edits += 1 }
      model[at] = Item { ..model[at], whose, place }
    }
    :follow_up(whose, place, named) => {
      blamed: Person = if who is not :mia {
        who
      } else if named is some(person) {
        person
      } else {
        holder
      }

      record(edit model, Item { number: listed + 1, whose, place, blamed }, cause: at + 1, listed)
    }
  }
}

// ## The server

fn client(crew: Crew, who: Person) -> TestClient { [crew.mia, crew.eli, crew.pat][Int(who)] }

fn account_id(crew: Crew, who: Person) -> Text {
  if who is :eli { crew.eli_id } else { crew.pat_id }
}

fn room_id(crew: Crew, place: Place) -> Text {
  if place is :hall { crew.hall } else { crew.kitchen }
}

// Each row's id is the number that it's to get.
fn report_of(crew: Crew, form: [Row], listed: Int) -> Report {
  follow_ups = List.filled_by(form.size, i => {
    chosen = chosen_for(form[i], listed + i)
    Damage {
      id: listed + i + 1,
      order: WorkOrder {
        title: "Hole",
        room_id: room_id(crew, form[i].place),
        contractor_id: crew.pat_id,
      },
      waits_for: chosen.filter(number => number <= listed),
      waits_for_rows: chosen.filter(number => number > listed),
    }
  })

  Report { follow_ups }
}

fn attempt(crew: Crew, model: [Item], who: Person, deed: Deed, number: Int) {
  (person, seen) = (client(crew, who), crew.seen(number))
  match deed {
    :finish => crew.finish(person, number)
    :finish_with(form) =>
      person.send(Server.sign_off.mark_done(seen, report_of(crew, form, model.size)))
    :take_back => person.send(Server.sign_off.take_back(seen))
    :accept => person.send(Server.sign_off.accept(seen))
    :send_back => person.send(Server.sign_off.send_back(seen, "Loose."))
    :withdraw => person.send(Server.sign_off.withdraw(seen, "Listed twice."))
    :reopen => person.send(Server.sign_off.reopen(seen, "It's back."))
    :add_note => person.send(Server.history.add_note(seen, "Which wall?"))
    :toggle_wait(pick) => {
      crew.set_waits_as(person, number, toggled(crew.waits_of(number), picked(model, pick).number))
    }
    :set_due(day) => change_by(person, number, order => { order.due = time.Date.of(2027, 3, day) })
    :give(whose, place) => change_by(person, number, order => {
      (order.contractor_id, order.room_id) = (account_id(crew, whose), room_id(crew, place))
    })
    :follow_up(whose, place, named) => {
      order = WorkOrder {
        title: "Hole",
        room_id: room_id(crew, place),
        contractor_id: account_id(crew, whose),
      }

      _ = person.send(
        Server.follow_ups.record(number, order, named.map(it => account_id(crew, it)))
      )
    }
  }
}

// ## Comparing them

fn check_rooms(crew: Crew, model: [Item]) {
  rooms = crew.pat.send(Server.readiness.all_rooms())
  for place in Place.all {
    (room, here) = (rooms[Int(place)], model.filter(it => it.place == place))
    open = here.filter(it => it.status is :open)
    done = here.count(it => it.status is :done)
    expect room.tally
      == Tally { open: open.size, done, accepted: here.count(it => it.status is :accepted) }
    expect room.to_check.size == done
    expect room.open_follow_ups == open.count(it => it.blamed is not none)
    expect room.held == open.count(it => is_held(model, it))
    waited_on = Person.all.filter(who => open.any(it => it.whose == who and is_to_do(model, it)))
    expect room.waiting_on.sorted() == waited_on.map(who => Text(who.called))
  }
}

fn check_table(crew: Crew, model: [Item]) {
  lines = crew.pat.send(Server.register.lines())
  expect lines.map(it => "{it.room} {it.contractor} {it.status.name}")
    == model.map(it => "{it.place.called} {it.whose.called} {it.status.name}")
  expect lines.map(it => it.waits_for) == model.map(it => it.waits_for.sorted())
}

fn rooms_to_visit(model: [Item], who: Person) -> List<Place> {
  to_do = model.filter(it => it.whose == who and is_to_do(model, it))
  Place.all
    .filter(place => to_do.any(it => it.place == place))
    .sorted_by(
      place => (
        to_do.filter(it => it.place == place).map(it => counts_as_due(model, it)).min() else no_day,
        model.any(it => it.place == place and it.status is :open and it.whose != who),
      )
    )
}

fn check_contractor(crew: Crew, model: [Item], who: Person) {
  own = model.filter(it => it.whose == who)
  open = own.filter(it => it.status is :open).map(it => it.number)
  work = client(crew, who).send(Server.workload.mine())
  expect work.visits.flat_map(visit => visit.repairs.map(it => it.number)).sorted()
    == own.filter(it => is_to_do(model, it)).map(it => it.number)
  expect work.held.map(it => it.number) == own.filter(it => is_held(model, it)).map(it => it.number)
  expect work.visits.map(it => it.room) == rooms_to_visit(model, who).map(it => Text(it.called))
  for shown in work.visits.flat_map(it => it.repairs) + work.held + work.awaiting {
    item = model[shown.number - 1]
    open_waits = model.filter(it => it.status is :open and item.waits_for.has(it.number))
    expect shown.open_waits.map(it => it.number) == open_waits.map(it => it.number)
    expect shown.holding_up.map(it => it.number)
      == model.filter(it => holds_up(item, it)).map(it => it.number)
    expect shown.allowed.has(:mark_done) == is_to_do(model, item)
  }

  expect work.awaiting.map(it => it.number)
    == own.filter(it => it.status is :done).map(it => it.number)
  expect work.accepted == own.count(it => it.status is :accepted)
  for visit in work.visits {
    open_here = model.filter(it => it.place.called == visit.room and it.status is :open)
    expect visit.is_last_trade == open_here.all(it => it.whose == who)
  }

  expect crew.mia.send(Server.people.list())[Int(who)].open_repairs == open.size
}

fn check_knock_ons(crew: Crew, model: [Item]) {
  var expected = List<Text>()
  for from in Person.all {
    for to in Person.all {
      left =
        model.filter(it => it.blamed == from and it.whose == to and it.status is not :withdrawn)
      open = left.count(it => it.status is :open)
      if not left.is_empty() {
        expected.push("{from.called} {to.called} {left.size} {open}")
      }
    }
  }

  sent = crew.pat.send(Server.chains.knock_ons())
  expect sent.map(it => "{it.caused_by} {it.left_for} {it.total} {it.open}").sorted() == expected
}

fn check_history(crew: Crew, item: Item) {
  for who in Person.all {
    entries = client(crew, who).send(Server.history.of_repair(item.number))
    expect entries.count(it => it.what.contains("edited it")) == item.edits
    expect entries.count(it => it.what.contains("gave it to")) == item.earlier.size
    expect entries.count(it => it.note is not none)
      == item.notes_for.count(owner => who is :mia or owner == who)
        + item.reasons_for.count(owner => who is :mia or owner == who or item.whose == who)
  }
}

fn compare_after_each(steps: [Step]) {
  play(() => {
    crew = Crew()
    _ = crew.list_socket()
    crew.finish(crew.pat, crew.list("Crack", crew.kitchen, crew.pat_id))
    var model: List<Item> = [
      Item { number: 1, whose: :eli, place: :kitchen },
      Item { number: 2, whose: :pat, place: :kitchen, status: :done },
    ]

    for step in steps {
      at = Int(step.pick) % model.size
      for who in Person.all.reversed() {
        if not may(model, who, step.deed, model[at]) {
          expect attempt(crew, model, who, step.deed, at + 1) fails e and e.kind is :forbidden
        } else if lacks_culprit(who, step.deed, model[at])
            or is_wrong_wait(model, step.deed, model[at]) {
          expect attempt(crew, model, who, step.deed, at + 1) fails e and e.kind is :invalid
        } else {
          attempt(crew, model, who, step.deed, at + 1)
          apply(edit model, at, who, step.deed)
        }
      }

      check_rooms(crew, model)
      check_table(crew, model)
      for who in [Person.eli, :pat] { check_contractor(crew, model, who) }
      check_knock_ons(crew, model)
      check_history(crew, model[at])
    }
  })
}

test "the server agrees with a plain list of repairs" (steps: Steps) with scenarios {
  set_time_limit(5m)
  compare_after_each(steps)
}

// Generated steps seldom take one repair this far.
test "it also agrees when a repair changes hands and comes back, whatever came before"
    with scenarios {
  set_time_limit(5m)
  stories: List<List<Deed>> = [
    [:add_note],
    [:finish, :take_back],
    [:finish, :send_back],
    [:finish, :accept, :reopen],
    [:withdraw, :reopen],
    [
      :follow_up(:pat, :hall, none), :follow_up(:pat, :hall, some(:eli)),
      :follow_up(:pat, :hall, some(:pat)),
    ],
    [:withdraw, :follow_up(:pat, :hall, some(:eli)), :reopen],
  ]

  story = stories[each(0..7)]
  deeds = [Person.pat, :eli].flat_map(next => story + [Deed.give(next, :kitchen)])
  compare_after_each(deeds.map(deed => Step { pick: 0, deed }))
}

// Generated steps seldom tie many repairs together either, so this begins with a web of them.
data Link { waiter: u8, waits_for: u8, due: Day? }
type Web = List<Link> where it.size <= 12

test "it also agrees when many repairs wait for one another" (web: Web, steps: Steps)
    with scenarios {
  set_time_limit(5m)
  var deeds = List<Step>()
  for whose in [Person.eli, :pat] {
    for place in Place.all {
      deeds.push(Step { pick: 0, deed: :follow_up(whose, place, none) })
    }
  }

  for link in web {
    deeds.push(Step { pick: link.waiter, deed: :toggle_wait(link.waits_for) })
    if link.due is some(day) { deeds.push(Step { pick: link.waiter, deed: :set_due(day) }) }
  }

  compare_after_each(deeds + steps)
}

// Nor do they often leave a follow-up where others are waiting for its cause. Here #3 to #6 wait
// for
// #1, and some for each other, while it's marked done again and again.
type Forms = List<Form> where it.size <= 6

test "it also agrees when follow-ups are left in the way of others" (web: Web, forms: Forms)
    with scenarios {
  set_time_limit(5m)
  var steps = List<Step>()
  for place in [Place.kitchen, :kitchen, :kitchen, :hall] {
    steps.push(Step { pick: 1, deed: :take_back })
    steps.push(Step { pick: 1, deed: :finish_with([Row { place, waits_for: [0] }]) })
  }

  for link in web {
    steps.push(Step { pick: link.waiter, deed: :toggle_wait(link.waits_for) })
  }

  for form in forms {
    steps.extend([Step { pick: 0, deed: :finish_with(form) }, Step { pick: 0, deed: :take_back }])
  }

  compare_after_each(steps)
}
