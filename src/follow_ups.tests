import tasks
import test_tabs { css }
import server/scenarios { wait }
import ./crew { Crew }
import ./form_steps { add_row }
import ./main { play }
import ./readiness
import ./repairs
import ./sign_off { Report }

with scenarios

fn ready_rooms(crew: Crew) -> List<Text> {
  rooms = crew.mia.send(Server.readiness.all_rooms())
  rooms.filter(it => it.standing is :ready).map(it => Text(it.details.name))
}

fn report_of_holes(crew: Crew, room_ids: [Text]) -> Report {
  Report { follow_ups: List.filled_by(room_ids.size, id => crew.hole(room_ids[id], id)) }
}

test "a contractor records the damage as they finish, once, whatever the network does"
    with test_tabs {
  play(() => {
    crew = Crew()
    _ = crew.list_socket()
    tab = crew.eli.open_tab("/rooms/{crew.kitchen}")
    tab.click("Mark done #1")
    for title in ["Oops", "Hole by the socket"] { add_row(tab, title, crew.pat_id) }
    tab.click("Remove follow-up 1")
    tab.set_network(each(:ok, :lost_request(1), :lost_reply(1), :repeat(5s)))
    tab.click("It's done")
    wait(45s)
    expect tab.texts(css("section h2, .repair h3"))
      == ["Awaiting acceptance 1", "#1 Dead socket", "Open 1", "#2 Hole by the socket"]
    expect tab.texts(css(".lineage"))
      == ["Caused #2 Hole by the socket Open", "Follow-up to #1 Dead socket"]
    expect tab.texts(css(".verdict p")) == ["Not ready", "Waiting on Pat, with 1 follow-up open"]
  })
}

test "a follow-up holds up the room that it's in, until it's done too" {
  play(() => {
    crew = Crew()
    socket = crew.list_socket()
    crew.finish(crew.eli, socket)
    crew.finish(crew.pat, crew.list("Dent", crew.hall, crew.pat_id))
    expect ready_rooms(crew) == ["Kitchen", "Hall"]
    hole = crew.follow_up(crew.eli, socket, "Hole", crew.hall, crew.pat_id)
    expect ready_rooms(crew) == ["Kitchen"]
    crew.accept(socket)
    expect ready_rooms(crew).is_empty()
    crew.finish(crew.pat, hole)
    expect ready_rooms(crew) == ["Hall"]
  })
}

test "a room isn't ready even for a moment between a repair and its follow-up" {
  play(() => {
    crew = Crew()
    finishing = Server.sign_off.mark_done(
      crew.seen(crew.list_socket()),
      report_of_holes(crew, [crew.kitchen]),
    )
    simulate(only: [], () => {
      _ = tasks.map_index(4, i => {
        if i == 0 { crew.eli.send(finishing) }
        expect ready_rooms(crew).is_empty()
      })
    })
  })
}

test "if one follow-up is refused, none is saved and the repair stays open" {
  play(() => {
    crew = Crew()
    report = report_of_holes(crew, [crew.kitchen, "moon"])
    expect crew.eli.send(Server.sign_off.mark_done(crew.seen(crew.list_socket()), report)) fails e
      and e.message.contains("That room isn't")
    expect crew.mia.send(Server.repairs.in_room(crew.kitchen)).map(it => it.status) == [:open]
  })
}

test "a repair and its follow-up are saved once, even if the server crashes or its disk fails" {
  set_time_limit(5m)
  play(() => {
    crew = Crew()
    finishing = Server.sign_off.mark_done(
      crew.seen(crew.list_socket()),
      report_of_holes(crew, [crew.kitchen]),
    )
    same_call = crew.eli.with_header("idempotency-key", "socket")
    _ = simulate(() => same_call.post_call(finishing))
    same_call.send(finishing)
    expect crew.mia.send(Server.repairs.in_room(crew.kitchen)).map(it => it.status)
      == [:done, :open]
  })
}

test "a follow-up of a follow-up names its cause and the original defect" with test_tabs {
  play(() => {
    crew = Crew()
    _ = crew.list("Dent", crew.kitchen, crew.pat_id)
    socket = crew.list_socket()
    hole = crew.follow_up(crew.eli, socket, "Hole", crew.kitchen, crew.pat_id)
    cable = crew.follow_up(crew.pat, hole, "Nicked cable", crew.kitchen, crew.eli_id)
    _ = crew.follow_up(crew.mia, cable, "Second hole", crew.hall, crew.pat_id)
    crew.withdraw(socket)
    expect crew.pat.open_tab("/rooms/{crew.hall}").texts(css(".lineage"))
      == ["Follow-up to #4 Nicked cable, which goes back to #2 Dead socket"]
  })
}

test "beside Accept, each follow-up has its status, and its room if that differs" with test_tabs {
  play(() => {
    crew = Crew()
    report = report_of_holes(crew, [crew.hall, crew.kitchen, crew.hall])
    crew.eli.send(Server.sign_off.mark_done(crew.seen(crew.list_socket()), report))
    for number in [3, 4] { crew.finish(crew.pat, number) }
    crew.accept(4)
    tab = crew.mia.open_tab("/rooms/{crew.kitchen}")
    expect tab.is_visible("Accept #1")
      and tab.texts(css(".repair:first-child .lineage")) == [
        "Caused #2 Hole Open in Hall",
        "Caused #3 Hole Awaiting acceptance",
        "Caused #4 Hole Accepted in Hall",
      ]
  })
}

test "a manager who finds damage at an inspection records it, and the room is no longer ready"
    with test_tabs {
  play(() => {
    crew = Crew()
    crew.finish(crew.eli, crew.list_socket())
    tab = crew.mia.open_tab("/repairs/1")
    tab.click("Record a follow-up")
    tab.type("What's wrong?", "Hole")
    tab.type("Contractor", crew.pat_id)
    tab.click("Add to the list")
    expect crew.summary(2).ancestry?.cause.number == 1 and ready_rooms(crew).is_empty()
  })
}

test "finishing a repair a second time doesn't record its follow-up again" with test_tabs {
  play(() => {
    crew = Crew()
    _ = crew.list_socket()
    tab = crew.eli.open_tab("/")
    tab.click("Mark done #1")
    tab.click("Add a follow-up")
    tab.type("What needs fixing now?", "Hole")
    tab.type("Contractor", crew.pat_id)
    tab.click("It's done")
    wait(2s)
    tab.click("Not done yet #1")
    tab.click("Mark done #1")
    tab.click("It's done")
    expect crew.mia.send(Server.repairs.in_room(crew.kitchen)).map(it => it.status)
      == [:done, :open]
  })
}
