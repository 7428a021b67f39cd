import test_tabs { css }
import time
import server/scenarios { TestClient, kill, start }
import ./crew { Crew, SocketAndWall, change_by, history_read_by, listed }
import ./main { play }
import ./sign_off { Report }
import ./photos
import ./chains
import ./workload

with scenarios, test_tabs

test "the history says who did what, lasts through a restart, and hides its notes from other trades" {
  play(() => {
    crew = Crew()
    socket = crew.list_socket()
    _ = crew.list("Dent", crew.hall, crew.pat_id)
    eli = crew.eli.open_tab("/repairs/1")
    eli.type("Note", "Waiting for a part.")
    eli.click("Add note")
    crew.eli.send(Server.sign_off.mark_done(crew.seen(socket), Report { note: "Rewired." }))
    crew.accept(socket)
    kill()
    start([])

    expect crew.mia.open_tab("/repairs/1").texts(css(".timeline p")) == [
      "Site manager listed it",
      "Eli left a note",
      "Waiting for a part.",
      "Eli marked it done",
      "Rewired.",
      "Site manager accepted it",
    ]

    pat = crew.pat.open_tab("/repairs/1")
    expect pat.texts(css(".timeline p"))
      == ["Site manager listed it", "Eli marked it done", "Site manager accepted it"]
    expect pat.count(css("main button")) == 0
  })
}

test "a manager withdraws a repair and reopens it, each with a reason" {
  play(() => {
    crew = Crew()
    tab = crew.mia.open_tab("/repairs/{crew.list_socket()}")
    tab.click("More")
    tab.click("Withdraw")
    tab.type("Why is it no longer needed?", "It was the fuse.")
    tab.click("Withdraw it")
    expect tab.texts(css("hgroup .facts > *")) == ["Withdrawn", "Kitchen", "Eli, Electrician"]
    tab.click("More")
    tab.click("Reopen")
    tab.type("Why is it being reopened?", "It wasn't.")
    tab.click("Reopen it")
    expect tab.texts(css("hgroup .badge")) == ["Open"]
    expect tab.texts(css(".note")) == ["It was the fuse.", "It wasn't."]
  })
}

test "an address with no repair or room behind it says so" {
  play(() => {
    tab = Crew().eli.open_tab("/repairs/7")
    expect tab.is_visible("There's no repair with that number.")
    tab.visit("/rooms/moon")
    expect tab.is_visible("There's no such room. It may have been removed.")
  })
}

test "a room's list shows a repair's details, its photos and a note that's still unanswered" {
  play(() => {
    crew = Crew()
    socket = crew.list_socket()
    change_by(crew.mia, socket, order => { order.description = "By the hob." })
    crew.eli.send(Server.photos.add(socket, photos.picture()))
    crew.eli.send(Server.sign_off.mark_done(crew.seen(socket), Report { note: "Rewired." }))
    expect crew.pat.open_tab("/rooms/{crew.kitchen}").texts(css(".typed")) == ["By the hob."]

    tab = crew.mia.open_tab("/rooms/{crew.kitchen}")
    expect tab.texts(css(".typed")) == ["By the hob.", "Eli: Rewired."]
      and tab.is_visible("1 photo")
    tab.click("Accept #1")
    expect tab.count(css(".note")) == 0
  })
}

test "a repair's screen has its details, why it came back, and each kind of event in words" {
  play(() => {
    crew = Crew()
    socket = crew.list("Dead socket", crew.kitchen, crew.pat_id)
    change_by(crew.mia, socket, order => { order.contractor_id = crew.eli_id })
    change_by(crew.mia, socket, order => { order.description = "By the hob." })
    crew.withdraw(socket)
    crew.mia.send(Server.sign_off.reopen(crew.seen(socket), "It's needed."))
    crew.finish(crew.eli, socket)
    crew.eli.send(Server.sign_off.take_back(crew.seen(socket)))
    crew.finish(crew.eli, socket)
    crew.mia.send(Server.sign_off.send_back(crew.seen(socket), "Loose."))

    tab = crew.mia.open_tab("/repairs/1")
    expect tab.texts(css(".setback, main > .typed")) == ["Sent back: Loose.", "By the hob."]
    expect tab.is_visible("Only managers and Eli can read this.")
    expect tab.texts(css(".timeline p:not(.note)")) == [
      "Site manager listed it",
      "Site manager gave it to Eli",
      "Site manager edited it",
      "Site manager withdrew it",
      "Site manager reopened it",
      "Eli marked it done",
      "Eli said it isn't done yet",
      "Eli marked it done",
      "Site manager sent it back",
    ]
  })
}

// ## When a repair changes hands

fn notes_read_by(person: TestClient) -> List<Text> {
  tab = person.open_tab("/repairs/1")
  notes = tab.texts(css(".timeline .note"))
  tab.close()
  notes
}

// Looks in the replies themselves, since a page needn't draw all that it's sent.
fn is_sent(crew: Crew, person: TestClient, text: Str) -> Bool {
  replies = [
    person.post_call(Server.workload.mine()),
    person.post_call(Server.repairs.in_room(crew.kitchen)),
    person.post_call(Server.repairs.summary(1)),
    person.post_call(Server.chains.containing(1)),
    person.post_call(Server.history.of_repair(1)),
  ]

  replies.any(reply => reply.contains(text))
}

fn send_back_and_give(crew: Crew, contractor_id: Str) {
  socket = crew.list_socket()
  crew.eli.send(Server.sign_off.mark_done(crew.seen(socket), Report { note: "All tested" }))
  crew.mia.send(Server.sign_off.send_back(crew.seen(socket), "Live wire"))
  crew.mia.send(Server.history.add_note(crew.seen(socket), "We won't pay for this visit"))
  crew.give(socket, contractor_id)
}

test "a contractor who takes over a repair reads why it was sent back, and no other note" {
  play(() => {
    crew = Crew()
    (bo, bo_id) = people.invited("Bo")
    send_back_and_give(crew, bo_id)
    for address in ["/", "/rooms/{crew.kitchen}", "/repairs/1"] {
      expect bo.open_tab(address).texts(css(".setback")) == ["Sent back: Live wire"]
    }

    expect notes_read_by(bo) == ["Live wire"]
    expect notes_read_by(crew.eli) == ["All tested", "Live wire", "We won't pay for this visit"]
    for text in ["All tested", "Live wire", "pay for this visit"] {
      expect is_sent(crew, bo, text) == (text == "Live wire")
      expect is_sent(crew, crew.eli, text) and not is_sent(crew, crew.pat, text)
    }
  })
}

test "when a repair moves on again, each contractor keeps just the reasons from their own time" {
  play(() => {
    crew = Crew()
    ((bo, bo_id), (cy, cy_id)) = (people.invited("Bo"), people.invited("Cy"))
    send_back_and_give(crew, bo_id)
    crew.finish(bo, 1)
    crew.accept(1)
    crew.mia.send(Server.sign_off.reopen(crew.seen(1), "Cover is cracked"))
    crew.give(1, cy_id)
    if each(false, true) {
      kill()
      start([])
    }

    expect notes_read_by(cy) == ["Live wire", "Cover is cracked"]
    expect notes_read_by(bo) == ["Cover is cracked"]
    expect notes_read_by(crew.eli) == ["All tested", "Live wire", "We won't pay for this visit"]
    for person in [bo, crew.pat] { expect not is_sent(crew, person, "Live wire") }
    for person in [crew.eli, crew.pat] { expect not is_sent(crew, person, "Cover is cracked") }
  })
}

test "a contractor who takes over a repair reads why it was reopened, but not why it was withdrawn" {
  play(() => {
    crew = Crew()
    socket = crew.list_socket()
    crew.mia.send(Server.sign_off.withdraw(crew.seen(socket), "Disputed"))
    crew.mia.send(Server.sign_off.reopen(crew.seen(socket), "Client wants it"))
    crew.give(socket, crew.pat_id)
    expect notes_read_by(crew.pat) == ["Client wants it"]
    expect not is_sent(crew, crew.pat, "Disputed")
  })
}

test "the forms for sending back and reopening say who can read the reason" {
  play(() => {
    crew = Crew()
    for _ in 0..2 { crew.finish(crew.eli, crew.list_socket()) }
    crew.accept(2)
    readers = "Only managers, Eli and whoever takes this repair over can read this."
    sending_back = crew.mia.open_tab("/repairs/1")
    sending_back.click("Send back #1")
    expect sending_back.is_visible(readers)
    reopening = crew.mia.open_tab("/repairs/2")
    reopening.click("More")
    reopening.click("Reopen")
    expect reopening.is_visible(readers)
  })
}

// ## Edits

test "an edit that's saved with a reassignment is in the history, and it's still a reassignment" {
  play(() => {
    crew = SocketAndWall().crew
    crew.eli.send(Server.photos.add(1, photos.picture()))
    editing = crew.mia.open_tab("/repairs/1")
    editing.click("More")
    editing.click("Edit or reassign")
    editing.type("What's wrong?", "Rewire the hall")
    editing.type("Room", crew.hall)
    editing.type("Contractor", crew.pat_id)
    editing.click("Save")
    kill()
    start([])

    tab = crew.mia.open_tab("/repairs/1")
    expect tab.texts(css(".timeline p"))
      == ["Site manager listed it", "Site manager edited it and gave it to Pat"]
    photo = crew.eli.send(Server.photos.of_repair(1))[0]
    expect crew.eli.send(Server.photos.remove(photo.id)) fails e and e.kind is :forbidden
    expect crew.follow_up(crew.eli, 1, "Hole", crew.kitchen, crew.pat_id) == 3
    tab.click("Record a follow-up")
    expect tab.texts(css("[name=blamed_id] option"))[1..] == ["Eli, Electrician", "Pat, Plasterer"]
  })
}

test "a reassignment, an edit, and both at once each read as what they are" {
  play(() => {
    SocketAndWall { crew, dee_id, .. } = SocketAndWall()
    crew.give(2, crew.pat_id)
    change_by(crew.mia, 2, order => { order.due = time.Date.of(2027, 3, 9) })
    change_by(crew.mia, 2, order => { (order.due, order.contractor_id) = (none, dee_id) })
    expect history_read_by(crew.pat, 2) == [
      listed,
      "Site manager gave it to Pat",
      "Site manager edited it",
      "Site manager edited it and gave it to Dee",
    ]
  })
}

data Changes { title: Bool, details: Bool, room: Bool, due: Bool, contractor: Bool }

test "whatever one save changes, its one event says if it was edited and if it changed hands" (
  changes: Changes,
) {
  play(() => {
    crew = Crew()
    Changes { title, details, room, due, contractor } = changes
    change_by(crew.mia, crew.list_socket(), order => {
      if title { order.title = "Loose socket" }
      if details { order.description = "By the hob." }
      if room { order.room_id = crew.hall }
      if due { order.due = time.Date.of(2027, 3, 9) }
      if contractor { order.contractor_id = crew.pat_id }
    })

    expected: List<Text> = match (title or details or room or due, contractor) {
      (false, false) => []
      (true, false) => ["edited it"]
      (false, true) => ["gave it to Pat"]
      (true, true) => ["edited it and gave it to Pat"]
    }

    expect history_read_by(crew.pat, 1) == [listed] + expected.map(it => "Site manager {it}")
  })
}
