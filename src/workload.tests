import test_tabs { css }
import server/scenarios { becomes_true, wait }
import ./crew { Crew, ThreeTrades, change_by }
import ./main { play }
import ./sign_off

with scenarios, test_tabs

test "a contractor sees only their own work, beginning with a room that waits only on them" {
  play(() => {
    crew = Crew()
    (_, _) = (crew.list_socket(), crew.list("Crack", crew.kitchen, crew.pat_id))
    for title in ["Bell", "Alarm"] { _ = crew.list(title, crew.hall, crew.eli_id) }
    crew.finish(crew.pat, crew.list("Dent", crew.hall, crew.pat_id))
    for title in ["Fan", "Lamp", "Switch"] {
      crew.finish(crew.eli, crew.list(title, crew.hall, crew.eli_id))
    }

    crew.accept(6)
    crew.withdraw(crew.list_socket())

    tab = crew.eli.open_tab("/")
    expect tab.texts(css("hgroup .keyed")) == ["3 to do", "2 awaiting acceptance", "1 accepted"]
    expect tab.texts(css("section h2, section .badge, section h3")) == [
      "Hall",
      "Waiting only on you",
      "#3 Bell",
      "#4 Alarm",
      "Kitchen",
      "#1 Dead socket",
      "Awaiting acceptance",
      "#7 Lamp",
      "#8 Switch",
    ]

    expect tab.texts(css(".repair.done .facts")) == ["Hall", "Hall"]
  })
}

test "the room with the earliest deadline comes first" {
  play(() => {
    crew = Crew()
    (socket, bell) = (crew.list_socket(), crew.list("Bell", crew.hall, crew.eli_id))
    _ = crew.list("Dent", crew.hall, crew.pat_id)
    later = each(none, time.Date.of(2027, 3, 10))
    change_by(crew.mia, socket, order => { order.due = later })
    change_by(crew.mia, bell, order => { order.due = time.Date.of(2027, 3, 9) })
    expect crew.eli.open_tab("/").texts(css(".visit h2")) == ["Hall", "Kitchen"]
  })
}

test "a contractor with no work is told so" {
  play(() => {
    expect Crew().pat.open_tab("/").is_visible("You have nothing to repair")
  })
}

// ## Held repairs

test "of three trades in order, the first has one to do, and the others are told whom they wait for" {
  play(() => {
    ThreeTrades { crew, dee, .. } = ThreeTrades.in_order()
    (eli, pat, tab) = (crew.eli.open_tab("/"), crew.pat.open_tab("/"), dee.open_tab("/"))
    expect eli.texts(css("hgroup .keyed")) == ["1 to do", "0 awaiting acceptance", "0 accepted"]
    expect eli.texts(css(".holding-up")) == ["Holding up #2 Crack"]
    for later in [pat, tab] {
      expect later.texts(css("hgroup .keyed"))
        == ["0 to do", "1 held", "0 awaiting acceptance", "0 accepted"]
      expect later.count(css(".repair button")) == 0
    }

    expect tab.texts(css("h2, h3, .open-wait"))
      == ["Held", "#3 Stain", "Held up by #2 Crack (Kitchen, Pat)"]
    crew.finish(crew.eli, 1)
    expect becomes_true(15s, () => pat.is_visible("Mark done #2"))
    expect pat.texts(css("h2")) == ["Kitchen"] and tab.texts(css("h2")) == ["Held"]
  })
}

test "held repairs are by number, and only other trades' keep a room from waiting only on you" {
  play(() => {
    crew = Crew()
    crack = crew.list("Crack", crew.kitchen, crew.pat_id)
    _ = crew.list("Bell", crew.hall, crew.eli_id, [crack])
    _ = crew.list("Fan", crew.kitchen, crew.eli_id, [crack])
    _ = crew.list("Lamp", crew.hall, crew.eli_id)
    tab = crew.eli.open_tab("/")
    expect tab.texts(css("section h2, section .badge, section h3"))
      == ["Hall", "Waiting only on you", "#4 Lamp", "Held", "#2 Bell", "#3 Fan"]
    expect tab.texts(css(".repair.held .facts")) == ["Hall", "Kitchen"]
    expect crew.pat.open_tab("/").texts(css("section h2, section .badge")) == ["Kitchen"]
  })
}

test "a repair that became held under its done form moves once that's closed" {
  play(() => {
    ThreeTrades { crew, .. } = ThreeTrades.in_order()
    crew.finish(crew.eli, 1)
    tab = crew.pat.open_tab("/")
    tab.click("Mark done #2")
    crew.mia.send(Server.sign_off.send_back(crew.seen(1), "Loose."))
    wait(20s)
    if each(true, false) {
      tab.click("Cancel")
    } else {
      // Someone else's change closes it, and the repair then comes back.
      crew.give(2, crew.eli_id)
      wait(20s)
      crew.give(2, crew.pat_id)
    }

    expect becomes_true(15s, () => tab.texts(css("h2, h3")) == ["Held", "#2 Crack"])
  })
}

// ## Deadlines

fn rooms_of_eli(crew: Crew) -> List<Text> { crew.eli.open_tab("/").texts(css(".visit h2")) }

test "a deadline passes up the line, as far as a repair that isn't open, and isn't shown there" {
  play(() => {
    ThreeTrades { crew, bathroom, .. } = ThreeTrades()
    crew.set_due(3, 3)
    crew.set_due(crew.list("Bell", crew.hall, crew.eli_id), 6)
    _ = crew.list("Fan", bathroom, crew.eli_id)
    expect rooms_of_eli(crew) == ["Hall", "Bathroom", "Kitchen"]
    crew.set_waits(2, [1])
    crew.set_waits(3, [2])
    expect rooms_of_eli(crew) == ["Kitchen", "Hall", "Bathroom"]
    expect crew.eli.open_tab("/").texts(css(".repair .facts > *")) == ["Due Mar 6"]
    crew.withdraw(2)
    expect rooms_of_eli(crew) == ["Hall", "Bathroom", "Kitchen"]
  })
}

test "the earliest date counts, wherever it is in the line" {
  (first, second, third) = each((3, 9, 9), (9, 3, 9), (9, 9, 3))
  play(() => {
    ThreeTrades { crew, .. } = ThreeTrades.in_order()
    bell = crew.list("Bell", crew.hall, crew.eli_id)
    for (number, day) in [(1, first), (2, second), (3, third), (bell, 6)] {
      crew.set_due(number, day)
    }

    expect rooms_of_eli(crew) == ["Kitchen", "Hall"]
  })
}

test "a held repair's date hurries the room that's holding it up, and not its own" {
  play(() => {
    ThreeTrades { crew, bathroom, .. } = ThreeTrades()
    crew.set_due(crew.list("Bell", crew.hall, crew.eli_id), 6)
    fan = crew.list("Fan", bathroom, crew.eli_id)
    crew.set_due(crew.list("Lamp", crew.kitchen, crew.eli_id, [fan]), 3)
    expect rooms_of_eli(crew) == ["Bathroom", "Hall", "Kitchen"]
  })
}
