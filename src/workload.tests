import test_tabs { css }
import server/scenarios
import ./crew { Crew, change_by }
import ./main { play }

with scenarios, test_tabs

test "a contractor sees only their own work, beginning with a room that waits only on them" {
  play(() => {
    crew = Crew()
    (_, _) = (crew.list_socket(), crew.list("Crack", crew.kitchen, crew.pat_id))
    for title in ["Bell", "Alarm"] { _ = crew.list(title, crew.hall, crew.eli_id) }
    crew.finish(crew.pat, crew.list("Dent", crew.hall, crew.pat_id))
    for title in ["Fan", "Lamp", "Switch"] {
      crew.finish(crew.eli, crew.list(title, crew.hall, crew.eli_id))
    }

    crew.accept(6)
    crew.withdraw(crew.list_socket())

    tab = crew.eli.open_tab("/")
    expect tab.texts(css("hgroup .keyed")) == ["3 to do", "2 awaiting acceptance", "1 accepted"]
    expect tab.texts(css("section h2, section .badge, section h3")) == [
      "Hall",
      "Waiting only on you",
      "#3 Bell",
      "#4 Alarm",
      "Kitchen",
      "#1 Dead socket",
      "Awaiting acceptance",
      "#7 Lamp",
      "#8 Switch",
    ]

    expect tab.texts(css(".repair.done .facts")) == ["Hall", "Hall"]
  })
}

test "the room with the earliest deadline comes first" {
  play(() => {
    crew = Crew()
    (socket, bell) = (crew.list_socket(), crew.list("Bell", crew.hall, crew.eli_id))
    _ = crew.list("Dent", crew.hall, crew.pat_id)
    later = each(none, time.Date.of(2027, 3, 10))
    change_by(crew.mia, socket, order => { order.due = later })
    change_by(crew.mia, bell, order => { order.due = time.Date.of(2027, 3, 9) })
    expect crew.eli.open_tab("/").texts(css(".visit h2")) == ["Hall", "Kitchen"]
  })
}

test "a contractor with no work is told so" {
  play(() => {
    expect Crew().pat.open_tab("/").is_visible("You have nothing to repair")
  })
}
