import test_tabs { css }
import server/scenarios { wait }
import ./crew { Crew, change_by }
import ./main { play }
import ./repairs
import ./sign_off

with scenarios

test "a manager lists defects one after another, and each shows in its own room" with test_tabs {
  play(() => {
    crew = Crew()
    tab = crew.mia.open_tab("/rooms/{crew.kitchen}")
    tab.click("List defects")
    tab.type("What's wrong?", "Dead socket")
    tab.type("Contractor", crew.eli_id)
    tab.type("Due (optional)", "2027-03-05")
    tab.click("Add to the list")
    tab.type("What's wrong?", "Cracked ceiling")
    tab.type("Room", crew.hall)
    tab.type("Contractor", crew.pat_id)
    tab.click("Add to the list")
    expect tab.value("What's wrong?") == "" and tab.value("Room") == crew.hall
    tab.click("Close")

    expect tab.texts(css(".repair h3")) == ["#1 Dead socket"]
    expect tab.texts(css(".repair .facts > *")) == ["Eli, Electrician", "Due Mar 5"]
    tab.visit("/rooms/{crew.hall}")
    expect tab.texts(css(".repair h3")) == ["#2 Cracked ceiling"]
  })
}

test "a contractor can't list a defect, and isn't offered it" with test_tabs {
  play(() => {
    crew = Crew()
    expect not crew.eli.open_tab("/rooms/{crew.hall}").is_visible("List defects")
    order = WorkOrder { title: "Crack", room_id: crew.hall, contractor_id: crew.pat_id }
    expect crew.eli.send(Server.listing.add_defect(order)) fails e
      and e.message == "Only the site manager can list a defect."
  })
}

test "a defect needs a room, and a contractor who still works here" {
  play(() => {
    crew = Crew()
    crew.mia.send(Server.people.set_disabled(crew.pat_id, true))
    expect crew.list("Crack", "moon", crew.eli_id) fails e and e.message.contains("That room isn't")
    for id in [copy crew.pat_id, people.id_of(crew.mia, "mia"), "nobody"] {
      expect crew.list("Crack", crew.hall, id) fails e
        and e.message.contains("That contractor isn't")
    }

    expect crew.eli.send(Server.listing.choices()).contractors.map(it => it.id) == [crew.eli_id]
    expect crew.mia.send(Server.repairs.in_room(crew.hall)).is_empty()
  })
}

test "a due date is refused once it has passed in every time zone" {
  day = time.Date.of(2027, 3, 1)
  check_due(day, time.parse("2027-03-02T11:59:00Z") else never)
  expect check_due(day, time.parse("2027-03-02T12:00:00Z") else never) fails e
    and e.message == "That date has already passed."
}

test "a repair falls overdue the day after its date, and can still be corrected" with test_tabs {
  play(() => {
    crew = Crew()
    socket = crew.list_socket()
    change_by(crew.mia, socket, order => { order.due = time.Date.of(2027, 3, 1) })
    tab = crew.eli.open_tab("/rooms/{crew.kitchen}")
    expect tab.is_visible("Due Mar 1")
    tab.hide()
    wait(28h)
    tab.show()
    expect tab.is_visible("Overdue since Mar 1")
    change_by(crew.mia, socket, order => { order.title = "Loose socket" })
    expect change_by(crew.mia, socket, order => { order.due = time.Date.of(2027, 2, 28) }) fails e
      and e.message == "That date has already passed."
  })
}

test "a late repair is no longer called overdue once it's done" with test_tabs {
  play(() => {
    crew = Crew()
    socket = crew.list_socket()
    change_by(crew.mia, socket, order => { order.due = time.Date.of(2027, 2, 28) })
    tab = crew.eli.open_tab(each("/", "/repairs/1"))
    expect tab.texts(css(".overdue")) == ["Overdue since Feb 28"]
    tab.click("Mark done #1")
    tab.click("It's done")
    expect tab.is_visible("Not done yet #1") and tab.count(css(".overdue")) == 0
  })
}

test "a reassigned repair is the new contractor's to finish, but earlier notes aren't theirs"
    with test_tabs {
  play(() => {
    crew = Crew()
    socket = crew.list_socket()
    crew.finish(crew.eli, socket)
    crew.mia.send(Server.sign_off.send_back(crew.seen(socket), "Loose."))
    crew.mia.send(Server.history.add_note(crew.seen(socket), "Sloppy."))
    tab = crew.mia.open_tab("/repairs/1")
    tab.click("More")
    tab.click("Edit or reassign")
    tab.type("Contractor", crew.pat_id)
    tab.type("Room", crew.hall)
    tab.click("Save")
    expect tab.texts(css("hgroup .facts > *")) == ["Open", "Hall", "Pat, Plasterer"]
    expect tab.is_visible("Site manager edited it and gave it to Pat")

    pat = crew.pat.open_tab("/repairs/1")
    expect pat.is_visible("Sent back: Loose.") and not pat.has_text(css("body"), "Sloppy")
    expect crew.finish(crew.eli, socket) fails e
      and e.message == "Only its own contractor can say if a repair is done."
    crew.finish(crew.pat, socket)
  })
}

test "work that has grown since a contractor opened it isn't marked done unread" with test_tabs {
  play(() => {
    crew = Crew()
    socket = crew.list_socket()
    tab = crew.eli.open_tab("/repairs/1")
    tab.click("Mark done #1")
    change_by(crew.mia, socket, order => { order.title = "Rewire the kitchen" })
    wait(each(0s, 20s))
    tab.click("It's done")
    expect tab.has_text(css("body"), "changed since") and crew.summary(socket).status is :open
  })
}

test "the repair of a contractor who has left can still be edited, or given to another"
    with test_tabs {
  play(() => {
    crew = Crew()
    socket = crew.list_socket()
    crew.mia.send(Server.people.set_disabled(crew.eli_id, true))
    tab = crew.mia.open_tab("/repairs/1")
    tab.click("More")
    tab.click("Edit or reassign")
    tab.type("What's wrong?", "Loose socket")
    tab.click("Save")
    expect crew.summary(socket).title == "Loose socket"
    change_by(crew.mia, socket, order => { order.contractor_id = crew.pat_id })
  })
}

test "a title that the first release saved with nothing to read can be corrected" {
  work = Work {
    title: "\u{200b}",
    description: "",
    room_id: "hall",
    contractor_id: "jo",
    due: none,
  }

  expect WorkOrder(work).title == "(blank)"
}

test "a due date with a mistyped year doesn't pass for this year's" with test_tabs {
  play(() => {
    crew = Crew()
    change_by(crew.mia, crew.list_socket(), order => { order.due = time.Date.of(2072, 3, 5) })
    expect crew.eli.open_tab("/").is_visible("Due Mar 5, 2072")
  })
}

test "every screen gives a due date's year just when it isn't the reader's" with test_tabs {
  (year, expected) = each((2027, "Mar 5"), (2028, "Mar 5, 2028"), (9999, "Mar 5, 9999"))
  play(() => {
    crew = Crew()
    change_by(crew.mia, crew.list_socket(), order => { order.due = time.Date.of(year, 3, 5) })
    tab = crew.eli.open_tab("/repairs")
    expect tab.is_visible(expected)
    for address in ["/", "/rooms/{crew.kitchen}", "/repairs/1"] {
      tab.visit(address)
      expect tab.is_visible("Due {expected}")
    }
  })
}
