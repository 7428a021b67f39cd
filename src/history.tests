import test_tabs { css }
import server/scenarios { kill, start }
import ./crew { Crew }
import ./main { play }
import ./sign_off { Report }

with scenarios, test_tabs

test "the history says who did what, lasts through a restart, and hides its notes from other trades" {
  play(() => {
    crew = Crew()
    socket = crew.list_socket()
    _ = crew.list("Dent", crew.hall, crew.pat_id)
    eli = crew.eli.open_tab("/repairs/1")
    eli.type("Note", "Waiting for a part.")
    eli.click("Add note")
    crew.eli.send(Server.sign_off.mark_done(crew.seen(socket), Report { note: "Rewired." }))
    crew.accept(socket)
    kill()
    start([])

    expect crew.mia.open_tab("/repairs/1").texts(css(".timeline p")) == [
      "Site manager listed it",
      "Eli left a note",
      "Waiting for a part.",
      "Eli marked it done",
      "Rewired.",
      "Site manager accepted it",
    ]

    pat = crew.pat.open_tab("/repairs/1")
    expect pat.texts(css(".timeline p"))
      == ["Site manager listed it", "Eli marked it done", "Site manager accepted it"]
    expect pat.count(css("main button")) == 0
  })
}

test "a manager withdraws a repair and reopens it, each with a reason" {
  play(() => {
    crew = Crew()
    tab = crew.mia.open_tab("/repairs/{crew.list_socket()}")
    tab.click("More")
    tab.click("Withdraw")
    tab.type("Why is it no longer needed?", "It was the fuse.")
    tab.click("Withdraw it")
    expect tab.texts(css("hgroup .facts > *")) == ["Withdrawn", "Kitchen", "Eli, Electrician"]
    tab.click("More")
    tab.click("Reopen")
    tab.type("Why is it being reopened?", "It wasn't.")
    tab.click("Reopen it")
    expect tab.texts(css("hgroup .badge")) == ["Open"]
    expect tab.texts(css(".note")) == ["It was the fuse.", "It wasn't."]
  })
}

test "an address with no repair or room behind it says so" {
  play(() => {
    tab = Crew().eli.open_tab("/repairs/7")
    expect tab.is_visible("There's no repair with that number.")
    tab.visit("/rooms/moon")
    expect tab.is_visible("There's no such room. It may have been removed.")
  })
}
