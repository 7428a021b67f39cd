import tasks
import test_tabs { BrowserTab, css }
import server/scenarios { kill, start, wait }
import ./crew { Crew, ThreeTrades, change_by, history_read_by, listed }
import ./chains
import ./follow_ups
import ./form_steps { add_row, choose, first_field, row }
import ./listing { WorkOrder }
import ./main { play }
import ./people { invited }
import ./sign_off

with scenarios

// ## As a repair is listed

test "a defect or a follow-up can wait for any repairs that aren't withdrawn, and has one event" {
  play(() => {
    ThreeTrades { crew, dee, dee_id, .. } = ThreeTrades()
    crew.finish(crew.eli, 1)
    crew.finish(crew.pat, 2)
    crew.accept(2)
    defect = crew.list("Scuff", crew.hall, dee_id, waits_for: [3, 1, 2, 3])
    order = WorkOrder { title: "Drip", room_id: crew.hall, contractor_id: crew.pat_id }
    follow_up = dee.send(Server.follow_ups.record(3, order, none, [defect, 3]))
    expect crew.waits_of(defect) == [1, 2, 3] and crew.waits_of(follow_up) == [3, 4]
    expect history_read_by(crew.pat, defect) == [listed]
    expect history_read_by(crew.pat, follow_up) == ["Dee listed it"]
    expect crew.eli.send(Server.waits.of_repair(3)).waited_for_by.map(it => it.number) == [4, 5]
  })
}

test "a wait for an unknown or withdrawn repair is refused by name, and nothing is listed" {
  play(() => {
    ThreeTrades { crew, .. } = ThreeTrades()
    crew.withdraw(2)
    order = crew.hole(crew.hall).order
    for (wrong, message) in [
      (2, "#2 Crack has been withdrawn, so it can't be waited for."),
      (4, "There's no repair #4 to wait for."),  // That would be its own number.
      (0, "There's no repair #0 to wait for."),
    ] {
      hole = crew.hole(crew.hall, waits_for: [3, wrong])
      expect crew.list("Hole", crew.hall, crew.pat_id, [3, wrong]) fails e and e.message == message
      expect crew.eli.send(Server.follow_ups.record(1, order, none, [3, wrong])) fails e
        and e.message == message
      expect crew.finish(crew.eli, 1, [hole]) fails e and e.message == message
    }

    expect crew.repair_count() == 3 and crew.summary(1).status is :open
  })
}

test "a follow-up that's sent with done can wait for listed repairs, and for earlier rows" {
  play(() => {
    ThreeTrades { crew, .. } = ThreeTrades()
    follow_ups = [
      crew.hole(crew.hall, 70, [1], title: "Plaster"),
      crew.hole(crew.hall, 2, title: "Sand"),
      crew.hole(crew.hall, 1, [3], rows: [2, 70], title: "Paint"),
    ]

    crew.finish(crew.eli, 1, follow_ups)
    expect crew.waits_of(4) == [1] and crew.waits_of(5) == [] and crew.waits_of(6) == [3, 4, 5]
  })
}

test "it can't wait for itself, a later row or one that isn't there" {
  play(() => {
    ThreeTrades { crew, .. } = ThreeTrades()
    for row in [2, 3, 9] {
      follow_ups = [
        crew.hole(crew.hall, 1, title: "Plaster"),
        crew.hole(crew.hall, 2, rows: [1, row], title: "Sand"),
        crew.hole(crew.hall, 3, title: "Paint"),
      ]
      expect crew.finish(crew.eli, 1, follow_ups) fails e
        and e.message == "“Sand” can only wait for follow-ups that are above it."
    }

    expect crew.repair_count() == 3 and crew.summary(1).status is :open
  })
}

test "earlier rows count toward a follow-up's ten waits" {
  play(() => {
    ThreeTrades { crew, .. } = ThreeTrades()
    rows = List.filled_by(8, id => id)
    holes = rows.map(id => crew.hole(crew.hall, id))
    too_many = holes + [crew.hole(crew.hall, 8, [1, 2, 3], rows, title: "Paint")]
    expect crew.finish(crew.eli, 1, too_many) fails e
      and e.message == "A repair can wait for up to 10 others, and that's 11."
    ten = holes + [crew.hole(crew.hall, 8, [2, 3, 3], rows, title: "Paint")]
    crew.finish(crew.eli, 1, ten)
    expect crew.waits_of(12) == [2, 3, 4, 5, 6, 7, 8, 9, 10, 11]
  })
}

// ## Changing them

test "each change to a repair's waits is one event, which says what was added or removed" {
  play(() => {
    ThreeTrades { crew, .. } = ThreeTrades()
    socket = crew.list_socket()
    changes: List<List<Int>> = [[2, 1], [1, 2, 1], [2, 3], []]
    for waits_for in changes { crew.set_waits(socket, waits_for) }
    expect history_read_by(crew.pat, socket) == [
      listed,
      "Site manager made it wait for #1, #2",
      "Site manager made it wait for #3, and stopped it waiting for #1",
      "Site manager stopped it waiting for #2, #3",
    ]

    expect history_read_by(crew.pat, 2) == [listed]
  })
}

test "only a manager changes them, and only while the repair is open" {
  play(() => {
    ThreeTrades { crew, dee, .. } = ThreeTrades.in_order()
    for person in [crew.eli, crew.pat, dee] {
      expect crew.set_waits_as(person, 2, []) fails e and e.kind is :forbidden
    }

    crew.finish(crew.eli, 1)
    crew.finish(crew.pat, 2)
    expect crew.set_waits(2, []) fails e and e.message == "That repair is already marked done."
    crew.accept(2)
    expect crew.set_waits(2, []) fails e and e.message == "That repair has been accepted."
    crew.withdraw(3)
    expect crew.set_waits(3, []) fails e and e.message == "That repair has been withdrawn."
    expect crew.waits_of(2) == [1] and crew.waits_of(3) == [2]
  })
}

const no_circle = "#1 can't wait for #3, which already waits for it, directly or through others."

test "a circle is refused, even through a withdrawn repair, and the refusal names the wrong choice" {
  play(() => {
    ThreeTrades { crew, .. } = ThreeTrades.in_order()
    harmless = crew.list_socket()
    expect crew.set_waits(1, [harmless, 1]) fails e and e.message == "#1 can't wait for itself."
    expect crew.set_waits(1, [harmless, 3]) fails e and e.message == no_circle
    expect crew.set_waits(1, [harmless, 99]) fails e
      and e.message == "There's no repair #99 to wait for."
    crew.withdraw(2)
    expect crew.set_waits(1, [3]) fails e and e.message == no_circle
    expect crew.set_waits(1, [2]) fails e and e.message.starts_with("#2 Crack has been withdrawn")
    expect crew.waits_of(1) == [] and history_read_by(crew.pat, 1) == [listed]
  })
}

test "waits last through every change of status, room and contractor, and through a restart" {
  play(() => {
    ThreeTrades { crew, .. } = ThreeTrades.in_order()
    crew.withdraw(2)
    crew.set_waits(3, [1, 2])  // The wait for #2 isn't new, so it can stay.
    change_by(crew.mia, 3, order => {
      (order.room_id, order.contractor_id) = (crew.hall, crew.eli_id)
    })

    crew.finish(crew.eli, 1)
    crew.finish(crew.eli, 3)
    crew.accept(3)
    for number in [2, 3] {
      crew.mia.send(Server.sign_off.reopen(crew.seen(number), "It's back."))
    }

    kill()
    start([])
    expect crew.waits_of(2) == [1] and crew.waits_of(3) == [1, 2]
  })
}

test "a form that's out of date doesn't undo another manager's change" {
  play(() => {
    ThreeTrades { crew, .. } = ThreeTrades()
    crew.set_waits(3, [1])
    expect crew.mia.send(Server.waits.change(3, Edit.of([], [2]))) fails e
      and e.code == "changed_elsewhere"
    expect crew.waits_of(3) == [1]
  })
}

test "of two managers who close a circle at the same moment, exactly one is taken" {
  play(() => {
    ThreeTrades { crew, .. } = ThreeTrades()
    rivals = [
      (crew.mia, Server.waits.change(1, Edit.of([], [2]))),
      (invited("Ann", role: :manager).0, Server.waits.change(2, Edit.of([], [1]))),
    ]

    simulate(only: [], () => {
      statuses = tasks.map_index(rivals.size, i => rivals[i].0.post_call(rivals[i].1).status())
      expect statuses.sorted() == [200, 400]
      expect [1, 2].map(it => crew.waits_of(it).size)
        == statuses.map(it => if it == 200 { 1 } else { 0 })
    })
  })
}

test "a repair can wait for ten others, and not for eleven" {
  play(() => {
    ThreeTrades { crew, .. } = ThreeTrades()
    for _ in 4..=12 { _ = crew.list_socket() }
    ten: List<Int> = [1, 2, 4, 5, 6, 7, 8, 9, 10, 11]
    crew.set_waits(3, ten)
    expect crew.set_waits(3, ten + [12]) fails e
      and e.message == "A repair can wait for up to 10 others, and that's 11."
    expect crew.waits_of(3) == ten
  })
}

// ## Through the page

fn listed_under(tab: BrowserTab, heading: Str) -> List<Text> {
  tab.texts(css("[aria-label='{heading}'] li :is(a, small, .badge)"))
}

test "a repair's page lists what it waits for and what waits for it, for everyone" with test_tabs {
  play(() => {
    ThreeTrades { crew, dee_id, .. } = ThreeTrades.in_order()
    crew.set_waits(2, [1, crew.list("Bell", crew.hall, crew.eli_id)])
    crew.withdraw(crew.list("Scuff", crew.hall, dee_id, [2]))
    crew.finish(crew.eli, 1)
    tab = each(crew.eli, crew.pat).open_tab("/repairs/2")
    expect listed_under(tab, "Waits for")
      == ["#1 Dead socket", "Kitchen · Eli", "Awaiting acceptance", "#4 Bell", "Hall · Eli", "Open"]
    expect listed_under(tab, "Waited for by")
      == ["#3 Stain", "Kitchen · Dee", "Open", "#5 Scuff", "Hall · Dee", "Withdrawn"]
    expect not tab.is_visible("Change what it waits for")
  })
}

test "a manager changes a repair's waits, and is told of a wrong choice" with test_tabs {
  play(() => {
    ThreeTrades { crew, .. } = ThreeTrades.in_order()
    _ = crew.list("Bell", crew.hall, crew.eli_id)
    tab = crew.mia.open_tab("/repairs/2")
    tab.click("Change what it waits for")
    tab.click("Remove: #1 Dead socket")
    for repair in ["#4 Bell", "#3 Stain"] { choose(tab, first_field, repair) }
    tab.click("Save")
    expect tab.has_text(css("dialog"), "#2 can't wait for #3") and crew.waits_of(2) == [1]
    tab.click("Remove: #3 Stain")
    tab.click("Save")
    expect listed_under(tab, "Waits for") == ["#4 Bell", "Hall · Eli", "Open"]
    expect tab.texts(css(".timeline p")).last()
      == "Site manager made it wait for #4, and stopped it waiting for #1"
  })
}

test "a manager whose form has been open doesn't drop another's wait unasked" with test_tabs {
  play(() => {
    ThreeTrades { crew, .. } = ThreeTrades()
    tab = crew.mia.open_tab("/repairs/3")
    tab.click("Change what it waits for")
    choose(tab, first_field, "#1 Dead socket")
    crew.set_waits(3, [2])
    wait(each(0s, 20s))
    tab.click("Save")
    expect crew.waits_of(3) == [2] and tab.is_visible(first_field)
  })
}

test "a contractor puts three follow-ups in order as they finish, and only a manager undoes that"
    with test_tabs {
  play(() => {
    ThreeTrades { crew, dee, dee_id, .. } = ThreeTrades()
    tab = crew.eli.open_tab("/")
    tab.click("Mark done #1")
    add_row(tab, "Plaster", crew.pat_id, crew.hall)
    add_row(tab, "Paint", dee_id, crew.hall, after: "Plaster")
    add_row(tab, "Refit the switch", crew.eli_id, crew.hall, after: "Paint")
    tab.click("It's done")

    added = crew.mia.send(Server.chains.containing(1)).follow_ups
    expect added.map(it => (it.number, it.is_held)) == [(4, false), (5, true), (6, true)]
    expect crew.waits_of(5) == [4] and crew.waits_of(6) == [5]
    for follow_up in added {
      expect follow_up.ancestry?.origin.number == 1
        and history_read_by(crew.pat, follow_up.number) == ["Eli listed it"]
      expect crew.mia.send(Server.follow_ups.counted_against(follow_up.number))?.name == "Eli"
    }

    expect crew.mia.open_tab("/rooms/{crew.kitchen}").texts(css(".repair.done .lineage")) == [
      "Caused #4 Plaster Open in Hall",
      "Caused #5 Paint Open in Hall",
      "Caused #6 Refit the switch Open in Hall",
    ]

    for person in [dee, crew.eli] {
      expect crew.set_waits_as(person, 5, []) fails e and e.kind is :forbidden
    }

    crew.set_waits(5, [])
    expect not crew.summary(5).is_held and crew.summary(6).is_held
  })
}

test "removing a row of the done form removes the waits for it, and no others" with test_tabs {
  play(() => {
    ThreeTrades { crew, dee_id, .. } = ThreeTrades()
    tab = crew.eli.open_tab("/")
    tab.click("Mark done #1")
    add_row(tab, "Oops", crew.pat_id, crew.hall)
    add_row(tab, "Plaster", crew.pat_id, crew.hall, after: "Oops")
    add_row(tab, "Paint", dee_id, crew.hall, after: "Plaster")
    choose(tab, css("{row(3)} [role=combobox]"), "#3 Stain")
    tab.click("Remove follow-up 1")
    tab.click("It's done")
    expect crew.waits_of(4) == [] and crew.waits_of(5) == [3, 4]
  })
}
