import test_tabs { css }
import server/scenarios { kill, start }
import ./crew { Crew, change_by }
import ./main { play }
import ./sign_off { Report }
import ./photos

with scenarios, test_tabs

test "the history says who did what, lasts through a restart, and hides its notes from other trades" {
  play(() => {
    crew = Crew()
    socket = crew.list_socket()
    _ = crew.list("Dent", crew.hall, crew.pat_id)
    eli = crew.eli.open_tab("/repairs/1")
    eli.type("Note", "Waiting for a part.")
    eli.click("Add note")
    crew.eli.send(Server.sign_off.mark_done(crew.seen(socket), Report { note: "Rewired." }))
    crew.accept(socket)
    kill()
    start([])

    expect crew.mia.open_tab("/repairs/1").texts(css(".timeline p")) == [
      "Site manager listed it",
      "Eli left a note",
      "Waiting for a part.",
      "Eli marked it done",
      "Rewired.",
      "Site manager accepted it",
    ]

    pat = crew.pat.open_tab("/repairs/1")
    expect pat.texts(css(".timeline p"))
      == ["Site manager listed it", "Eli marked it done", "Site manager accepted it"]
    expect pat.count(css("main button")) == 0
  })
}

test "a manager withdraws a repair and reopens it, each with a reason" {
  play(() => {
    crew = Crew()
    tab = crew.mia.open_tab("/repairs/{crew.list_socket()}")
    tab.click("More")
    tab.click("Withdraw")
    tab.type("Why is it no longer needed?", "It was the fuse.")
    tab.click("Withdraw it")
    expect tab.texts(css("hgroup .facts > *")) == ["Withdrawn", "Kitchen", "Eli, Electrician"]
    tab.click("More")
    tab.click("Reopen")
    tab.type("Why is it being reopened?", "It wasn't.")
    tab.click("Reopen it")
    expect tab.texts(css("hgroup .badge")) == ["Open"]
    expect tab.texts(css(".note")) == ["It was the fuse.", "It wasn't."]
  })
}

test "an address with no repair or room behind it says so" {
  play(() => {
    tab = Crew().eli.open_tab("/repairs/7")
    expect tab.is_visible("There's no repair with that number.")
    tab.visit("/rooms/moon")
    expect tab.is_visible("There's no such room. It may have been removed.")
  })
}

test "a room's list shows a repair's details, its photos and a note that's still unanswered" {
  play(() => {
    crew = Crew()
    socket = crew.list_socket()
    change_by(crew.mia, socket, order => { order.description = "By the hob." })
    crew.eli.send(Server.photos.add(socket, photos.picture()))
    crew.eli.send(Server.sign_off.mark_done(crew.seen(socket), Report { note: "Rewired." }))
    expect crew.pat.open_tab("/rooms/{crew.kitchen}").texts(css(".typed")) == ["By the hob."]

    tab = crew.mia.open_tab("/rooms/{crew.kitchen}")
    expect tab.texts(css(".typed")) == ["By the hob.", "Eli: Rewired."]
      and tab.is_visible("1 photo")
    tab.click("Accept #1")
    expect tab.count(css(".note")) == 0
  })
}

test "a repair's screen has its details, why it came back, and each kind of event in words" {
  play(() => {
    crew = Crew()
    socket = crew.list("Dead socket", crew.kitchen, crew.pat_id)
    change_by(crew.mia, socket, order => { order.contractor_id = crew.eli_id })
    change_by(crew.mia, socket, order => { order.description = "By the hob." })
    crew.withdraw(socket)
    crew.mia.send(Server.sign_off.reopen(crew.seen(socket), "It's needed."))
    crew.finish(crew.eli, socket)
    crew.eli.send(Server.sign_off.take_back(crew.seen(socket)))
    crew.finish(crew.eli, socket)
    crew.mia.send(Server.sign_off.send_back(crew.seen(socket), "Loose."))

    tab = crew.mia.open_tab("/repairs/1")
    expect tab.texts(css(".setback, main > .typed")) == ["Sent back: Loose.", "By the hob."]
    expect tab.is_visible("Only managers and Eli can read this.")
    expect tab.texts(css(".timeline p:not(.note)")) == [
      "Site manager listed it",
      "Site manager gave it to Eli",
      "Site manager edited it",
      "Site manager withdrew it",
      "Site manager reopened it",
      "Eli marked it done",
      "Eli said it isn't done yet",
      "Eli marked it done",
      "Site manager sent it back",
    ]
  })
}
