import test_tabs { css }
import server/scenarios { becomes_true, wait }
import ./crew { Crew, SocketAndWall, ThreeTrades, change_by }
import ./main { play }
import ./sign_off

with scenarios, test_tabs

test "a room is ready from when its last open repair is done until the last is accepted" {
  play(() => {
    crew = Crew()
    (socket, crack) = (crew.list_socket(), crew.list("Crack", crew.kitchen, crew.pat_id))
    _ = crew.list("Dent", crew.hall, crew.pat_id)
    crew.finish(crew.eli, socket)
    tab = crew.mia.open_tab("/")
    expect tab.count(css(".ready-room")) == 0

    crew.finish(crew.pat, crack)
    expect becomes_true(15s, () => tab.texts(css(".ready-room h3")) == ["Kitchen"])
    expect tab.texts(css(".ready-room li")) == ["Dead socket", "Crack"]
    tab.click("Inspect Kitchen")
    expect tab.texts(css(".verdict p")) == ["Ready for inspection", "2 repairs to check"]
    tab.click("Accept #1")
    expect tab.texts(css(".verdict p")) == ["Ready for inspection", "1 repair to check"]
    wait(2s)
    tab.click("Accept #2")
    expect tab.texts(css(".verdict p")) == ["Signed off", "2 repairs accepted"]
  })
}

test "a withdrawn repair neither holds a room up nor makes it ready" {
  play(() => {
    crew = Crew()
    crew.finish(crew.eli, crew.list_socket())
    crew.withdraw(crew.list("Crack", crew.kitchen, crew.pat_id))
    crew.withdraw(crew.list("Dent", crew.hall, crew.pat_id))
    tab = crew.mia.open_tab("/")
    expect tab.texts(css(".room .badge")) == ["Ready for inspection", "No defects"]
    _ = crew.list_socket()
    tab.reload()
    expect tab.texts(css(".stats dd")) == ["1", "1", "0 of 2", "0 of 1"]
  })
}

test "the totals count repairs, and each room names whom it's waiting on, once" {
  play(() => {
    crew = Crew()
    for _ in 0..3 { _ = crew.list_socket() }
    _ = crew.list("Crack", crew.kitchen, crew.pat_id)
    for _ in 0..2 { crew.finish(crew.eli, crew.list_socket()) }
    dent = crew.list("Dent", crew.hall, crew.pat_id)
    crew.finish(crew.pat, dent)
    crew.accept(dent)
    crew.withdraw(crew.list_socket())

    tab = crew.mia.open_tab("/")
    expect tab.texts(css(".stats dt"))
      == ["Open", "Awaiting acceptance", "Accepted", "Rooms signed off"]
    expect tab.texts(css(".stats dd")) == ["4", "2", "1 of 7", "1 of 2"]
    expect tab.texts(css(".room p")) == ["Waiting on Eli and Pat", "1 repair accepted"]
    expect ["open", "done", "accepted"].map(it => tab.count(css(".pips .{it}"))) == [4, 2, 1]
  })
}

test "rooms are grouped by floor, however its name was typed" {
  play(() => {
    crew = Crew()
    unnamed = each("", "\u{200b}")
    for (name, floor) in [("Study", "Upstairs"), ("Porch", unnamed), ("Bedroom", "upstairs ")] {
      _ = crew.mia.send(Server.rooms.add(RoomDetails { name, floor }))
    }

    expect crew.mia.open_tab("/").texts(css(".floor h2, .floor h3"))
      == ["Other rooms", "Kitchen", "Hall", "Porch", "Upstairs", "Study", "Bedroom"]
  })
}

test "a manager who has inspected one room is shown the way to the next" {
  play(() => {
    crew = Crew()
    crew.finish(crew.eli, crew.list_socket())
    crew.finish(crew.pat, crew.list("Dent", crew.hall, crew.pat_id))
    tab = crew.mia.open_tab("/rooms/{crew.hall}")
    tab.click("Accept #2")
    tab.click("Next to inspect: Kitchen")
    expect tab.texts(css("h1")) == ["Kitchen"] and not tab.has_text(css("main"), "Next to inspect")
  })
}

test "a ready room's card names its first four repairs, and counts the rest" {
  play(() => {
    crew = Crew()
    for title in ["A", "B", "C", "D", "E", "F"] {
      crew.finish(crew.eli, crew.list(title, crew.hall, crew.eli_id))
    }

    expect crew.mia.open_tab("/").texts(css(".ready-room li, .ready-room a"))
      == ["A", "B", "C", "D", "and 2 more", "6 repairs to check"]
  })
}

test "a ready room is counted once, and its card has its floor and all of just four repairs" {
  play(() => {
    crew = Crew()
    study = crew.mia.send(Server.rooms.add(RoomDetails { name: "Study", floor: "Upstairs" }))
    for title in ["A", "B", "C", "D", "E"] {
      crew.finish(crew.eli, crew.list(title, study, crew.eli_id))
    }

    crew.accept(2)

    tab = crew.mia.open_tab("/")
    expect tab.texts(css("h2")).first() == "Ready for inspection 1"
    expect tab.texts(css(".ready-room hgroup > *, .ready-room li"))
      == ["Study", "Upstairs", "A", "C", "D", "E"]
    expect tab.attribute(css(".pips"), "aria-label") == "1 accepted, 4 awaiting acceptance, 0 open"
  })
}

test "the next room to inspect is further on, and never one that has open work" {
  play(() => {
    crew = Crew()
    porch = crew.mia.send(Server.rooms.add(RoomDetails { name: "Porch", floor: "" }))
    study = crew.mia.send(Server.rooms.add(RoomDetails { name: "Study", floor: "" }))
    for room in [crew.kitchen, porch, study] {
      crew.finish(crew.pat, crew.list("Dent", room, crew.pat_id))
    }

    _ = crew.list("Bell", porch, crew.eli_id)
    expect crew.mia.open_tab("/rooms/{crew.hall}").texts(css(".verdict a"))
      == ["Next to inspect: Study"]
  })
}

test "a room's screen has its repairs of every status, and counts only open follow-ups" {
  play(() => {
    crew = Crew()
    socket = crew.list_socket()
    for title in ["A", "B", "C", "D"] {
      _ = crew.follow_up(crew.eli, socket, title, crew.kitchen, crew.pat_id)
    }

    for number in [2, 3] { crew.finish(crew.pat, number) }
    crew.accept(3)
    crew.withdraw(4)

    tab = crew.mia.open_tab("/rooms/{crew.kitchen}")
    expect tab.texts(css(".verdict p"))
      == ["Not ready", "Waiting on Eli and Pat, with 1 follow-up open"]
    expect tab.texts(css("section h2, .repair h3")) == [
      "Awaiting acceptance 1",
      "#2 A",
      "Open 2",
      "#1 Dead socket",
      "#5 D",
      "Accepted 1",
      "#3 B",
      "Withdrawn 1",
      "#4 C",
    ]

    tab.click(css("h3 a", text: "#3 B"))
    expect tab.address() == "/repairs/3"
  })
}

test "a room waits only on those whose repairs aren't held, and counts the rest" {
  play(() => {
    ThreeTrades { crew, .. } = ThreeTrades.in_order()
    tab = crew.mia.open_tab("/rooms/{crew.kitchen}")
    expect tab.texts(css(".verdict p")) == ["Not ready", "Waiting on Eli, with 2 repairs held"]
    crew.finish(crew.eli, 1)
    _ = crew.follow_up(crew.eli, 1, "Hole", crew.kitchen, crew.pat_id)
    tab.visit("/")
    expect tab.texts(css(".room p")).first()
      == "Waiting on Pat, with 1 follow-up open and 2 repairs held"
    crew.set_waits(2, [1])  // It had gained a wait for the hole.
    tab.reload()
    expect tab.texts(css(".room p")).first()
      == "Waiting on Pat, with 1 follow-up open and 1 repair held"
    expect tab.texts(css(".stats dd")).first() == "3"
  })
}

test "a room whose open repairs are all held is waiting on work in another" {
  play(() => {
    ThreeTrades { crew, dee_id, .. } = ThreeTrades()
    scuff = crew.list("Scuff", crew.hall, dee_id, [2, 1])
    crew.finish(crew.eli, crew.list("Bell", crew.hall, crew.eli_id))
    tab = crew.mia.open_tab("/rooms/{crew.hall}")
    elsewhere: List<Text> = ["Not ready", "Waiting on work in another room, with 1 repair held"]
    expect tab.texts(css(".verdict p")) == elsewhere

    crew.give(scuff, crew.pat_id)
    crew.finish(crew.eli, 1)
    tab.reload()
    expect tab.texts(css(".verdict p")) == elsewhere
    expect tab.texts(css(".open-wait")) == ["Held up by #2 Crack (Kitchen, Pat)"]
    crew.finish(crew.pat, 2)
    expect becomes_true(15s, () => tab.texts(css(".verdict p")) == ["Not ready", "Waiting on Pat"])
  })
}

test "moving a repair out makes a room ready, and sending back what it waits for holds it there" {
  play(() => {
    crew = SocketAndWall.in_order().crew
    crew.finish(crew.eli, 1)
    tab = crew.mia.open_tab("/")
    expect tab.texts(css(".room .badge")) == ["Not ready", "No defects"]

    change_by(crew.mia, 2, order => { order.room_id = crew.hall })
    tab.reload()
    expect tab.texts(css(".room .badge")) == ["Ready for inspection", "Not ready"]
    expect tab.texts(css(".room p")) == ["1 repair to check", "Waiting on Dee"]

    crew.mia.send(Server.sign_off.send_back(crew.seen(1), "Loose."))
    tab.reload()
    expect tab.texts(css(".room p"))
      == ["Waiting on Eli", "Waiting on work in another room, with 1 repair held"]
  })
}
