// In these scenes, a row's id is the number that its follow-up is to get.
import calls { Edit }
import tasks
import test_tabs { css }
import server/scenarios { TestClient, becomes_true, kill, start, wait }
import ./crew { Crew, SocketAndWall, change_by, history_read_by, listed }
import ./damage { Damage }
import ./follow_ups
import ./listing { WorkOrder }
import ./main { play }
import ./readiness
import ./register
import ./sign_off { Report }
import ./repairs

with scenarios

fn all_waits(crew: Crew) -> List<List<Int>> {
  crew.mia.send(Server.register.lines()).map(it => it.waits_for)
}

fn is_to_do(person: TestClient, number: Int) -> Bool {
  person.send(Server.repairs.summary(number)).allowed.has(:mark_done)
}

test "the painter waits until the hole is plastered" {
  play(() => {
    SocketAndWall { crew, dee, .. } = SocketAndWall.in_order()
    crew.finish(crew.eli, 1, [crew.hole(crew.kitchen, 3, title: "Plaster the hole")])
    expect crew.holders(2) == [3]
    expect crew.finish(dee, 2) fails e
      and e.message
        == "#2 can't be marked done yet. It's held up by #3 Plaster the hole (Kitchen, Pat)."
    kitchen = crew.mia.send(Server.readiness.one_room(crew.kitchen))
    expect kitchen.waiting_on == ["Pat"] and kitchen.held == 1
    expect history_read_by(crew.mia, 2) == [listed, "Eli made it wait for #3"]

    kill()
    start([])
    expect dee.get("/punch-list.csv").body.lines()[2].ends_with(",1 3")
    crew.finish(crew.pat, 3)
    expect is_to_do(dee, 2)
  })
}

test "one form's follow-ups in the room make one event, and get just the waits that were chosen" {
  play(() => {
    SocketAndWall { crew, .. } = SocketAndWall.in_order()
    crew.finish(crew.eli, 1, [
      crew.hole(crew.kitchen, 3, [1]),
      crew.hole(crew.hall, 4),
      crew.hole(crew.kitchen, 5),
    ])
    expect all_waits(crew) == [[], [1, 3, 5], [1], [], []]
    expect history_read_by(crew.mia, 2) == [listed, "Eli made it wait for #3, #5"]
    expect history_read_by(crew.mia, each(3, 4, 5)) == ["Eli listed it"]
  })
}

test "a repair gains nothing if it's in another room, or doesn't directly wait for the cause" {
  play(() => {
    SocketAndWall { crew, dee, dee_id } = SocketAndWall.in_order()
    _ = crew.list("Scuff", crew.hall, dee_id, [1])
    _ = crew.list("Drip", crew.kitchen, dee_id)
    _ = crew.list("Second coat", crew.kitchen, dee_id, [2])
    crew.finish(crew.eli, 1, [crew.hole(crew.kitchen, 6)])
    expect all_waits(crew) == [[], [1, 6], [1], [], [2], []]
    for number in 3..=5 { expect history_read_by(crew.mia, number) == [listed] }
    expect is_to_do(dee, 3) and is_to_do(dee, 4) and crew.holders(5) == [2]
  })
}

test "a later follow-up is waited for too, as is its own, and only a manager removes such a wait" {
  play(() => {
    SocketAndWall { crew, dee, .. } = SocketAndWall.in_order()
    crew.finish(crew.eli, 1)
    crew.accept(1)
    expect is_to_do(dee, 2)
    _ = crew.follow_up(crew.mia, 1, "Plaster the hole", crew.kitchen, crew.pat_id)
    expect crew.summary(2).is_held

    order = WorkOrder { title: "Nicked cable", room_id: crew.kitchen, contractor_id: crew.eli_id }
    crew.finish(crew.pat, 3, [Damage { id: 4, order }])
    expect crew.waits_of(2) == [1, 3, 4]
    expect history_read_by(crew.mia, 2)
      == [listed, "Site manager made it wait for #3", "Pat made it wait for #4"]
    for person in [crew.eli, crew.pat, dee] {
      expect crew.set_waits_as(person, 2, [1, 3]) fails e and e.kind is :forbidden
    }

    crew.set_waits(2, [1, 3])
    expect is_to_do(dee, 2)
  })
}

test "a repair that's done gains no wait, even once it's sent back" {
  play(() => {
    SocketAndWall { crew, dee, .. } = SocketAndWall.in_order()
    crew.finish(crew.eli, 1)
    crew.finish(dee, 2)
    _ = crew.follow_up(crew.eli, 1, "Plaster the hole", crew.kitchen, crew.pat_id)
    expect crew.summary(2).status is :done and crew.waits_of(2) == [1]
    expect history_read_by(crew.mia, 2) == [listed, "Dee marked it done"]
    crew.mia.send(Server.sign_off.send_back(crew.seen(2), "Patchy."))
    expect is_to_do(dee, 2) and crew.waits_of(2) == [1]
  })
}

test "a follow-up that's already saved adds no wait as it's moved, or as others are listed" {
  play(() => {
    SocketAndWall { crew, dee, dee_id } = SocketAndWall.in_order()
    crew.finish(crew.eli, 1, [crew.hole(crew.hall, 3)])
    expect is_to_do(dee, 2)
    change_by(crew.mia, 3, order => { order.room_id = crew.kitchen })
    _ = crew.list("Second coat", crew.kitchen, dee_id, [1])
    expect all_waits(crew) == [[], [1], [], [1]] and is_to_do(dee, 2) and is_to_do(dee, 4)

    _ = crew.follow_up(crew.eli, 1, "Another hole", crew.kitchen, crew.pat_id)
    expect all_waits(crew) == [[], [1, 5], [], [1, 5], []]
  })
}

test "follow-ups are added in the form's order until there are ten, and the rest are still recorded" {
  play(() => {
    SocketAndWall { crew, .. } = SocketAndWall.in_order()
    in_hall = List.filled_by(8, _ => crew.list("Crack", crew.hall, crew.pat_id))
    crew.set_waits(2, [1] + in_hall)
    crew.finish(crew.eli, 1, [crew.hole(crew.kitchen, 11), crew.hole(crew.kitchen, 12)])
    expect crew.follow_up(crew.eli, 1, "Another hole", crew.kitchen, crew.pat_id) == 13
    expect crew.waits_of(2) == [1, 3, 4, 5, 6, 7, 8, 9, 10, 11]
    expect history_read_by(crew.mia, 2)[2..] == ["Eli made it wait for #11"]
  })
}

test "a form that's refused adds no wait" {
  play(() => {
    SocketAndWall { crew, .. } = SocketAndWall.in_order()
    expect crew.finish(crew.eli, 1, [
      crew.hole(crew.kitchen, 3),
      crew.hole(crew.kitchen, 4, [99]),
    ]) fails e and e.message == "There's no repair #99 to wait for."
    expect crew.summary(1).status is :open and all_waits(crew) == [[], [1]]
    expect history_read_by(crew.mia, 2) == [listed]
  })
}

// ## Circles

test "a follow-up that waits for the painter is recorded, and the painter doesn't wait for it" {
  play(() => {
    SocketAndWall { crew, dee, dee_id } = SocketAndWall.in_order()
    _ = crew.list("Second coat", crew.kitchen, dee_id, [1])
    order = WorkOrder {
      title: "Refit the plate",
      room_id: crew.kitchen,
      contractor_id: crew.eli_id,
    }

    _ = each(crew.eli, crew.mia).send(Server.follow_ups.record(1, order, none, [2]))
    crew.finish(crew.eli, 1)
    expect all_waits(crew) == [[], [1], [1, 4], [2]]
    expect is_to_do(dee, 2) and history_read_by(crew.mia, 2) == [listed]
  })
}

test "nor for one that waits for him through a withdrawn repair or an earlier row" {
  play(() => {
    SocketAndWall { crew, dee_id, .. } = SocketAndWall.in_order()
    _ = crew.list("Scuff", crew.hall, dee_id, [2])
    _ = crew.list("Drip", crew.hall, dee_id, [3])
    crew.withdraw(3)
    crew.finish(crew.eli, 1, [
      crew.hole(crew.kitchen, 5, [4]),
      crew.hole(crew.kitchen, 6, rows: [5]),
      crew.hole(crew.kitchen, 7),
    ])

    expect all_waits(crew) == [[], [1, 7], [2], [3], [4], [5], []]
  })
}

test "if two new waits would close a circle together, the one for the earlier follow-up is added" {
  play(() => {
    SocketAndWall { crew, dee_id, .. } = SocketAndWall.in_order()
    _ = crew.list("Second coat", crew.kitchen, dee_id, [1])
    crew.finish(crew.eli, 1, [crew.hole(crew.kitchen, 4, [2]), crew.hole(crew.kitchen, 5, [3])])
    expect all_waits(crew) == [[], [1], [1, 4], [2], [3]]
  })
}

test "a follow-up that's passed over takes none of the ten" {
  play(() => {
    SocketAndWall { crew, .. } = SocketAndWall.in_order()
    holes = List.filled_by(10, i => crew.hole(crew.kitchen, 4 + i))
    crew.finish(crew.eli, 1, [crew.hole(crew.kitchen, 3, [2])] + holes)
    expect crew.waits_of(2) == [1, 4, 5, 6, 7, 8, 9, 10, 11, 12]
  })
}

// ## All at once

test "the painter isn't free even for a moment between a repair and its follow-up" {
  play(() => {
    SocketAndWall { crew, dee, .. } = SocketAndWall.in_order()
    report = Report { follow_ups: [crew.hole(crew.kitchen, 3)] }
    finishing = Server.sign_off.mark_done(crew.seen(1), report)
    painting = Server.sign_off.mark_done(crew.seen(2), Report {})
    simulate(only: [], () => {
      _ = tasks.map_index(4, i => {
        if i == 0 { crew.eli.send(finishing) }
        expect dee.post_call(painting).status() == 403 and crew.summary(2).is_held
      })
    })
  })
}

test "a follow-up and a manager's change at the same moment neither lose a wait nor close a circle" {
  play(() => {
    SocketAndWall { crew, .. } = SocketAndWall.in_order()
    _ = crew.list("Crack", crew.hall, crew.pat_id)
    order = crew.hole(crew.kitchen).order
    recording = Server.follow_ups.record(1, order, none, [3])
    changing = Server.waits.change(3, Edit.of([], [2]))
    simulate(only: [], () => {
      statuses = tasks.map_index(2, i => {
        if i == 0 {
          crew.eli.post_call(recording).status()
        } else {
          crew.mia.post_call(changing).status()
        }
      })

      expect (statuses, crew.waits_of(2), crew.waits_of(3)) is ([200, 200], [1], [2])
        | ([200, 400], [1, 4], [])
    })
  })
}

test "done, its follow-up and the wait are saved together, even if the server or its disk fails" {
  set_time_limit(5m)
  play(() => {
    SocketAndWall { crew, .. } = SocketAndWall.in_order()
    report = Report { follow_ups: [crew.hole(crew.kitchen, 3)] }
    finishing = Server.sign_off.mark_done(crew.seen(1), report)
    same_call = crew.eli.with_header("idempotency-key", "socket")
    _ = simulate(() => same_call.post_call(finishing))
    expect (crew.summary(1).status, all_waits(crew)) is (:open, [[], [1]])
      | (:done, [[], [1, 3], []])
    same_call.send(finishing)
    expect crew.holders(2) == [3]
      and history_read_by(crew.mia, 2) == [listed, "Eli made it wait for #3"]
  })
}

// ## Through the page

test "the painter's screen follows, and says who made him wait" with test_tabs {
  play(() => {
    SocketAndWall { crew, dee, .. } = SocketAndWall.in_order()
    (painter, electrician) = (dee.open_tab("/"), crew.eli.open_tab("/"))
    electrician.click("Mark done #1")
    electrician.click("Add a follow-up")
    electrician.type("What needs fixing now?", "Plaster the hole")
    electrician.type("Contractor", crew.pat_id)
    electrician.click("It's done")
    held = "Held up by #3 Plaster the hole (Kitchen, Pat)"
    expect becomes_true(15s, () => painter.texts(css(".open-wait")) == [held])
    expect not painter.is_visible("Mark done #2")
    painter.visit("/repairs/2")
    expect painter.texts(css(".timeline p")) == [listed, "Eli made it wait for #3"]
  })
}

test "a done form that's open as its repair gains a wait is refused, and keeps what's in it"
    with test_tabs {
  play(() => {
    SocketAndWall { crew, dee, .. } = SocketAndWall.in_order()
    crew.finish(crew.eli, 1)
    (address, delay) = (each("/", "/rooms/{crew.kitchen}", "/repairs/2"), each(0s, 20s))
    tab = dee.open_tab(address)
    tab.click("Mark done #2")
    tab.click("Add a follow-up")
    tab.type("What needs fixing now?", "Splashes")
    tab.type("Contractor", crew.pat_id)
    _ = crew.follow_up(crew.eli, 1, "Hole", crew.kitchen, crew.pat_id)
    wait(delay)
    tab.click("It's done")

    // A new wait is a change, so a screen that has drawn it stops the first press by itself.
    if address != "/" and delay > 0s {
      expect tab.has_text(css("dialog"), "this has changed since you opened it")
      tab.click("It's done")
    }

    expect tab.is_visible("#2 can't be marked done yet. It's held up by #3 Hole (Kitchen, Pat).")
    expect tab.value("What needs fixing now?") == "Splashes" and all_waits(crew).size == 3
  })
}
