import tasks
import test_tabs { css }
import time
import server/scenarios { becomes_true, kill, start, wait }
import ./crew { Crew, ThreeTrades, change_by, history_read_by, listed }
import ./main { play }
import ./readiness
import ./register
import ./sign_off { Report }

with scenarios

fn held(crew: Crew) -> List<Int> {
  numbers = crew.mia.send(Server.register.lines()).map(it => it.number)
  numbers.filter(number => crew.summary(number).is_held)
}

const held_by_socket = "#2 can't be marked done yet. It's held up by #1 Dead socket (Kitchen, Eli)."

test "each trade is freed as the one before it finishes, which adds nothing to a history" {
  play(() => {
    ThreeTrades { crew, dee, .. } = ThreeTrades.in_order()
    expect held(crew) == [2, 3]
    expect crew.finish(dee, 3) fails e
      and e.message == "#3 can't be marked done yet. It's held up by #2 Crack (Kitchen, Pat)."
    crew.finish(crew.eli, 1)
    expect held(crew) == [3]
    crew.finish(crew.pat, 2)
    crew.finish(dee, 3)
    expect crew.mia.send(Server.readiness.one_room(crew.kitchen)).standing is :ready
    expect history_read_by(dee, 3)
      == [listed, "Site manager made it wait for #2", "Dee marked it done"]
  })
}

test "a withdrawn repair holds up nothing, until it's reopened" {
  play(() => {
    ThreeTrades { crew, .. } = ThreeTrades.in_order()
    crew.withdraw(2)
    expect held(crew) == [] and crew.summary(1).holding_up == []
    crew.mia.send(Server.sign_off.reopen(crew.seen(2), "It's back."))
    expect held(crew) == [2, 3]
    crew.set_waits(3, [1, 2])
    kill()
    start([])
    expect crew.holders(3) == [1, 2]
    expect crew.summary(1).holding_up.map(it => it.number) == [2, 3]
  })
}

test "a screen from before the wait was added is refused too, and is told all that's holding it up" {
  play(() => {
    ThreeTrades { crew, dee, .. } = ThreeTrades()
    older = crew.seen(3)
    crew.set_waits(3, [1, 2])
    expect dee.send(Server.sign_off.mark_done(older, Report {})) fails e
      and e.message.ends_with("by #1 Dead socket (Kitchen, Eli) and #2 Crack (Kitchen, Pat).")
  })
}

test "if a repair is sent back as the next is marked done, that's either taken or refused whole" {
  play(() => {
    ThreeTrades { crew, .. } = ThreeTrades.in_order()
    crew.finish(crew.eli, 1)
    rivals = [
      (crew.pat, Server.sign_off.mark_done(crew.seen(2), Report {})),
      (crew.mia, Server.sign_off.send_back(crew.seen(1), "Loose.")),
    ]

    simulate(only: [], () => {
      statuses = tasks.map_index(rivals.size, i => rivals[i].0.post_call(rivals[i].1).status())
      expect (statuses, held(crew), crew.summary(2).status) is ([200, 200], [], :done)
        | ([403, 200], [2, 3], :open)
    })
  })
}

// ## Through the page

test "a room's list says who is holding up whom, and doesn't offer done for a held repair"
    with test_tabs {
  play(() => {
    ThreeTrades { crew, .. } = ThreeTrades.in_order()
    change_by(crew.mia, 2, order => { order.due = time.Date.of(2027, 2, 28) })
    tab = crew.pat.open_tab("/rooms/{crew.kitchen}")
    expect tab.texts(css(".repair h3, .overdue, .holding-up, .open-wait")) == [
      "#1 Dead socket",
      "Holding up #2 Crack",
      "#2 Crack",
      "Overdue since Feb 28",
      "Holding up #3 Stain",
      "Held up by #1 Dead socket (Kitchen, Eli)",
      "#3 Stain",
      "Held up by #2 Crack (Kitchen, Pat)",
    ]

    expect tab.count(css(".repair button")) == 0
    crew.finish(crew.eli, 1)
    expect becomes_true(15s, () => tab.is_visible("Mark done #2"))
    expect tab.texts(css(".holding-up")) == ["Holding up #3 Stain"]
  })
}

test "a done form is refused if its repair is held again meanwhile, and keeps its follow-up"
    with test_tabs {
  play(() => {
    ThreeTrades { crew, dee_id, .. } = ThreeTrades.in_order()
    crew.finish(crew.eli, 1)
    tab = crew.pat.open_tab(each("/", "/rooms/{crew.kitchen}", "/repairs/2"))
    tab.click("Mark done #2")
    tab.click("Add a follow-up")
    tab.type("What needs fixing now?", "Splashes")
    tab.type("Contractor", dee_id)
    crew.mia.send(Server.sign_off.send_back(crew.seen(1), "Loose."))
    wait(each(0s, 20s))
    tab.click("It's done")
    expect tab.is_visible(held_by_socket) and crew.repair_count() == 3

    crew.finish(crew.eli, 1)
    wait(20s)
    tab.click("It's done")
    expect crew.summary(2).status is :done and crew.summary(4).title == "Splashes"
  })
}

test "a done repair warns that what it waited for is open, and can still be accepted"
    with test_tabs {
  play(() => {
    ThreeTrades { crew, .. } = ThreeTrades.in_order()
    crew.finish(crew.eli, 1)
    crew.finish(crew.pat, 2)
    tab = crew.mia.open_tab(each("/rooms/{crew.kitchen}", "/repairs/2"))
    expect tab.count(css(".open-wait")) == 0
    crew.eli.send(Server.sign_off.take_back(crew.seen(1)))
    warning = "It waited for #1 Dead socket (Kitchen, Eli), which is open"
    expect becomes_true(15s, () => tab.texts(css(".open-wait")) == [warning])
    expect crew.summary(2).status is :done and held(crew) == []
    wait(2s)
    tab.click("Accept #2")
    expect crew.summary(2).status is :accepted and tab.count(css(".open-wait")) == 0
  })
}
