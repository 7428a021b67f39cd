import server/scenarios
import ./crew { Crew, ThreeTrades }
import ./follow_ups
import ./history
import ./listing { WorkOrder }
import ./main { play }
import ./register
import ./sign_off { Damage, Report }

with scenarios

fn repair_count(crew: Crew) -> Int { crew.mia.send(Server.register.lines()).size }

fn history_of(crew: Crew, number: Int) -> List<Text> {
  crew.pat.send(Server.history.of_repair(number)).map(it => it.what)
}

fn damage(
  crew: Crew,
  id: Int,
  title: Str,
  waits_for: List<Int> = [],
  rows: List<Int> = [],
) -> Damage {
  order = WorkOrder { title, room_id: crew.hall, contractor_id: crew.pat_id }
  Damage { id, order, waits_for, waits_for_rows: rows }
}

// ## As a repair is listed

test "a defect or a follow-up can wait for any repairs that aren't withdrawn, and has one event" {
  play(() => {
    ThreeTrades { crew, dee, dee_id, .. } = ThreeTrades()
    crew.finish(crew.eli, 1)
    crew.finish(crew.pat, 2)
    crew.accept(2)
    defect = crew.list("Scuff", crew.hall, dee_id, waits_for: [3, 1, 2, 3])
    order = WorkOrder { title: "Drip", room_id: crew.hall, contractor_id: crew.pat_id }
    follow_up = dee.send(Server.follow_ups.record(3, order, none, [defect, 3]))
    expect crew.waits_of(defect) == [1, 2, 3] and crew.waits_of(follow_up) == [3, 4]
    expect history_of(crew, each(defect, follow_up)) == ["listed it"]
    expect crew.eli.send(Server.waits.of_repair(3)).waited_for_by.map(it => it.number) == [4, 5]
  })
}

test "a wait for an unknown or withdrawn repair is refused by name, and nothing is listed" {
  play(() => {
    ThreeTrades { crew, .. } = ThreeTrades()
    crew.withdraw(2)
    order = WorkOrder { title: "Hole", room_id: crew.hall, contractor_id: crew.pat_id }
    for (wrong, message) in [
      (2, "#2 Crack has been withdrawn, so it can't be waited for."),
      (4, "There's no repair #4 to wait for."),  // That would be its own number.
      (0, "There's no repair #0 to wait for."),
    ] {
      report = Report { follow_ups: [damage(crew, 1, "Hole", [3, wrong])] }
      expect crew.list("Hole", crew.hall, crew.pat_id, [3, wrong]) fails e and e.message == message
      expect crew.eli.send(Server.follow_ups.record(1, order, none, [3, wrong])) fails e
        and e.message == message
      expect crew.eli.send(Server.sign_off.mark_done(crew.seen(1), report)) fails e
        and e.message == message
    }

    expect repair_count(crew) == 3 and crew.summary(1).status is :open
  })
}

test "a follow-up that's sent with done can wait for listed repairs, and for earlier rows" {
  play(() => {
    ThreeTrades { crew, .. } = ThreeTrades()
    follow_ups = [
      damage(crew, 70, "Plaster", [1]),
      damage(crew, 2, "Sand"),
      damage(crew, 1, "Paint", [3], rows: [2, 70]),
    ]

    crew.eli.send(Server.sign_off.mark_done(crew.seen(1), Report { follow_ups }))
    expect crew.waits_of(4) == [1] and crew.waits_of(5) == [] and crew.waits_of(6) == [3, 4, 5]
  })
}

test "it can't wait for itself, a later row or one that isn't there" {
  play(() => {
    ThreeTrades { crew, .. } = ThreeTrades()
    for row in [2, 3, 9] {
      follow_ups = [
        damage(crew, 1, "Plaster"),
        damage(crew, 2, "Sand", rows: [1, row]),
        damage(crew, 3, "Paint"),
      ]
      expect crew.eli.send(Server.sign_off.mark_done(crew.seen(1), Report { follow_ups })) fails e
        and e.message == "“Sand” can only wait for follow-ups that are above it."
    }

    expect repair_count(crew) == 3 and crew.summary(1).status is :open
  })
}

test "earlier rows count toward a follow-up's ten waits" {
  play(() => {
    ThreeTrades { crew, .. } = ThreeTrades()
    rows = List.filled_by(8, id => id)
    holes = rows.map(id => damage(crew, id, "Hole"))
    too_many = Report { follow_ups: holes + [damage(crew, 8, "Paint", [1, 2, 3], rows)] }
    expect crew.eli.send(Server.sign_off.mark_done(crew.seen(1), too_many)) fails e
      and e.message == "A repair can wait for up to 10 others, and that's 11."
    ten = Report { follow_ups: holes + [damage(crew, 8, "Paint", [2, 3, 3], rows)] }
    crew.eli.send(Server.sign_off.mark_done(crew.seen(1), ten))
    expect crew.waits_of(12) == [2, 3, 4, 5, 6, 7, 8, 9, 10, 11]
  })
}
