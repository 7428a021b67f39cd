import test_tabs { BrowserTab, css }
import server/scenarios { wait }
import ./crew { Crew, change_by }
import ./main { play }

with scenarios, test_tabs

// Two chains grow side by side, so the order of the numbers isn't the order of either tree.
fn two_chains() -> Crew {
  crew = Crew()
  (socket, dent) = (crew.list_socket(), crew.list("Dent", crew.hall, crew.pat_id))
  hole = crew.follow_up(crew.eli, socket, "Hole", crew.kitchen, crew.pat_id)
  crew.withdraw(crew.follow_up(crew.pat, dent, "Splashed switch", crew.hall, crew.eli_id))
  _ = crew.follow_up(crew.eli, socket, "Exit hole", crew.hall, crew.pat_id)
  _ = crew.follow_up(crew.mia, hole, "Buried box", crew.kitchen, crew.eli_id)
  _ = crew.list("Harmless", crew.hall, crew.pat_id)
  crew.finish(crew.pat, hole)
  crew.withdraw(dent)
  crew
}

fn at_depth(tab: BrowserTab, level: Int) -> List<Text> {
  tab.texts(css("[aria-level='{level}'] strong"))
}

test "each follow-up is drawn under its cause, in its original defect's tree" {
  play(() => {
    tab = two_chains().mia.open_tab("/follow-ups")
    expect tab.texts(css("[aria-label='Still going'] strong"))
      == ["#1 Dead socket", "#3 Hole", "#6 Buried box", "#5 Exit hole"]
    expect tab.texts(css("[aria-label='Settled'] strong")) == ["#2 Dent", "#4 Splashed switch"]
    expect at_depth(tab, 2) == ["#3 Hole", "#5 Exit hole", "#4 Splashed switch"]

    tab.click(css("strong", text: "#6 Buried box"))
    expect tab.address() == "/repairs/6"
    expect at_depth(tab, 1) == ["#1 Dead socket"] and at_depth(tab, 3) == ["#6 Buried box"]
    expect tab.texts(css("[aria-level='3'] small")) == ["Kitchen · Eli, Electrician · caused by #3"]
    expect tab.texts(css(".chain [aria-current] strong")) == ["#6 Buried box"]
    expect tab.texts(css(".chain .badge")) == ["Open", "Awaiting acceptance", "Open", "Open"]
  })
}

test "damage is counted against whoever had the repair then, even if it's reassigned" {
  play(() => {
    crew = two_chains()
    change_by(crew.mia, 1, order => { order.contractor_id = crew.pat_id })
    tab = crew.mia.open_tab("/follow-ups")
    expect tab.texts(css("thead th")) == ["Caused by", "Left for", "Follow-ups", "Still open"]
    expect tab.texts(css("tbody td")) == ["Eli", "Pat", "2", "1", "Pat", "Eli", "1", "1"]
  })
}

test "with no follow-ups, the screen says so" {
  play(() => {
    crew = Crew()
    _ = crew.list_socket()
    expect crew.eli.open_tab("/follow-ups").is_visible("No repair has caused another yet")
  })
}

test "a chain is settled only once its last repair is accepted" {
  play(() => {
    crew = Crew()
    socket = crew.list_socket()
    hole = crew.follow_up(crew.eli, socket, "Hole", crew.kitchen, crew.pat_id)
    crew.finish(crew.eli, socket)
    crew.finish(crew.pat, hole)
    crew.accept(hole)
    expect crew.mia.open_tab("/follow-ups").texts(css("[aria-label] > h2")) == ["Still going 1"]
    crew.accept(socket)
    expect crew.mia.open_tab("/follow-ups").texts(css("[aria-label] > h2")) == ["Settled 1"]
  })
}

test "a chain is still going while its defect is accepted and a follow-up is open" {
  play(() => {
    crew = Crew()
    socket = crew.list_socket()
    _ = crew.follow_up(crew.eli, socket, "Hole", crew.kitchen, crew.pat_id)
    crew.finish(crew.eli, socket)
    crew.accept(socket)
    expect crew.mia.open_tab("/follow-ups").texts(css("[aria-label] > h2")) == ["Still going 1"]
  })
}

test "a repair's row names what it caused itself, apart from what was withdrawn" {
  play(() => {
    crew = two_chains()
    crew.accept(3)
    expect crew.summary(1).caused.map(it => it.number) == [3, 5]
    expect crew.summary(2).caused.is_empty()
  })
}

test "the Left key doesn't fold a tree's open follow-ups out of sight" {
  play(() => {
    tab = two_chains().mia.open_tab("/follow-ups")
    tab.press_in("Follow-ups from #1", "left")
    expect tab.count(css("[aria-label='Still going'] strong")) == 4
  })
}

test "on a phone, a follow-up's screen opens at its title, however far down its tree it is" {
  play(() => {
    crew = Crew()
    socket = crew.list_socket()
    for _ in 0..8 {
      _ = crew.follow_up(crew.eli, socket, "Hole", crew.kitchen, crew.pat_id)
    }

    tab = crew.pat.open_tab("/")
    tab.resize(390, 700)
    tab.click("#9 Hole")
    wait(1s)
    expect tab.bounding_box(css("h1")).y > 0.0
  })
}

test "on a phone, the end of a long chain has room to be read" {
  play(() => {
    crew = Crew()
    var last = crew.list_socket()
    for _ in 0..16 {
      last = crew.follow_up(crew.mia, last, "Hole", crew.kitchen, crew.pat_id)
    }

    tab = crew.mia.open_tab("/follow-ups")
    tab.resize(390, 4000)
    widths = tab.bounding_boxes(css(".chain-link")).map(it => it.width)
    expect widths.size == 17 and widths.all(width => width >= 180.0)
  })
}

test "each repair opens at its title, and no key or width hides any of its tree" {
  set_time_limit(120s)
  play(() => {
    crew = two_chains()
    tab = crew.mia.open_tab("/")
    for (width, height) in [(320, 500), (844, 390), (1280, 800)] {
      tab.resize(width, height)
      for number in [1, 3, 5, 6] {
        tab.visit("/repairs/{number}")
        wait(1s)
        expect tab.bounding_box(css("h1")).y > 0.0
      }

      for key in [
        "end", "up", "left", "left", "home", "left", "shift+left", "right", "down", "left",
      ] {
        tab.press_in("Follow-ups from #1", key)
        rows = tab.bounding_boxes(css(".chain-link"))
        expect rows.size == 4 and rows.all(row => row.width >= 180.0)
      }
    }
  })
}
