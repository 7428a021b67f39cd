// A punch list is often handed over on paper, where nobody can look at the controls.
import test_tabs { BrowserTab, css, role }
import server/scenarios { wait }
import ./crew { Crew, SocketAndWall }
import ./main { play }
import ./photos

with scenarios, test_tabs

// Eli has marked #1 done, and left Pat #3. Dee's #2 waits for both, and all are in the kitchen.
fn site_with_hole() -> Crew {
  crew = SocketAndWall().crew
  crew.set_waits(2, [1])
  crew.finish(crew.eli, 1, [crew.hole(crew.kitchen)])
  crew
}

fn printed(tab: BrowserTab, selector: Str) -> List<Text> {
  tab.set_printing(true)
  texts = tab.texts(css(selector))
  tab.set_printing(false)
  texts
}

test "a printed table has its headings" {
  play(() => {
    tab = site_with_hole().mia.open_tab("/repairs")
    expect printed(tab, "thead th")
      == ["Repair", "Room", "Contractor", "Status", "Due", "Goes back to", "Waits for"]
    tab.click("Follow-ups")
    expect printed(tab, "thead th") == ["Caused by", "Left for", "Follow-ups", "Still open"]
  })
}

fn filter_by(tab: BrowserTab, column: Str, choice: Str) {
  tab.click("Filter by {column}")
  tab.click(choice)
  tab.press("escape")
}

test "a printed table names its filters and its search, and a whole one names none" {
  play(() => {
    tab = site_with_hole().mia.open_tab("/repairs")
    expect printed(tab, ".narrowed") == []
    filter_by(tab, "Contractor", "Eli")
    filter_by(tab, "Room", "Kitchen")
    expect printed(tab, ".narrowed li") == ["Room: Kitchen", "Contractor: Eli"]
    expect printed(tab, ".row-link") == ["#1 Move the socket"] and tab.texts(css(".narrowed")) == []

    tab.visit("/repairs")
    tab.type(css("input[type=search]"), "wall")
    wait(2s)
    expect printed(tab, ".narrowed li") == ["Search: “wall”"]
    expect printed(tab, ".row-link") == ["#2 Paint the wall"]
  })
}

// ## Every screen, and every way to narrow a table

const contents =
  "main :is(h1, h2, h3, th, td, dt, dd, .repair .about, .timeline p, .chain-link, .photos small)"

test "all that a screen says is on its sheet, and none of its commands" {
  set_time_limit(5m)
  play(() => {
    crew = site_with_hole()
    crew.eli.send(Server.photos.add(1, photos.picture()))
    tab = each(crew.mia, crew.eli).open_tab("/")
    for address in [
      "/",
      "/rooms",
      "/rooms/{crew.kitchen}",
      "/repairs",
      "/repairs/1",
      "/follow-ups",
    ] {
      tab.visit(address)
      shown = tab.texts(css(contents))
      expect not shown.is_empty() and printed(tab, contents) == shown
      expect printed(tab, "main :is(button, .button):not(th *, .photos *)") == []
    }
  })
}

// Each has a way to narrow the table, and what the sheet should then say.
const narrowings: List<(List<Text>, Text)> = [
  (["room:Kitchen"], "Room: Kitchen"),
  (["contractor:Eli", "contractor:Pat"], "Contractor: Eli or Pat"),
  (["status:done"], "Status: Awaiting acceptance"),
]

test "a sheet names just what narrows its table, even if that column is hidden or no row is left" {
  set_time_limit(5m)
  play(() => {
    tab = site_with_hole().mia.open_tab("/")
    search = each("", "+", "hole")
    for bits in 0..8 {
      chosen = [0, 1, 2].filter(i => (bits >> i) & 1 == 1).map(i => narrowings[i])
      tab.visit("/repairs?search={search}&filter={chosen.flat_map(it => it.0).join(",")}")
      var expected = chosen.map(it => it.1)
      if search == "hole" { expected.push("Search: “hole”") }
      expect printed(tab, ".narrowed li") == expected
    }

    tab.visit("/repairs?filter=room:Kitchen")
    tab.click("Columns")
    tab.click(role(:checkbox, "Room"))
    expect not printed(tab, "thead th").has("Room")
    expect printed(tab, ".narrowed li") == ["Room: Kitchen"]
  })
}
