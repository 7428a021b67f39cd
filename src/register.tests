import test_tabs { BrowserTab, css }
import server/scenarios { anonymous, becomes_true, wait }
import ./crew { Crew, SocketAndWall, ThreeTrades, change_by }
import ./main { play }

with scenarios

fn three_in_a_chain() -> Crew {
  crew = Crew()
  socket = crew.list_socket()
  hole = crew.follow_up(crew.eli, socket, "Hole, deep", crew.hall, crew.pat_id)
  _ = crew.follow_up(crew.pat, hole, "=1+1", crew.hall, crew.eli_id)
  for number in [socket, hole] {
    change_by(crew.mia, number, order => { order.due = time.Date.of(2027, 2, 28) })
  }

  crew.set_waits(3, [hole, socket])
  crew.finish(crew.eli, socket)
  crew
}

test "the table has every repair, and can be searched" with test_tabs {
  play(() => {
    tab = three_in_a_chain().pat.open_tab("/repairs")
    expect tab.texts(css("thead th"))
      == ["Repair", "Room", "Contractor", "Status", "Due", "Goes back to", "Waits for"]
    expect tab.texts(css("tbody td")).chunks(7).map(row => row.join("|")) == [
      "#1 Dead socket|Kitchen|Eli|Awaiting acceptance|Feb 28||",
      "#2 Hole, deep|Hall|Pat|Open|Feb 28, overdue|#1|",
      "#3 =1+1|Hall|Eli|Open||#1|1 2",
    ]

    tab.type(css("input[type=search]"), "deep")
    expect becomes_true(5s, () => tab.texts(css(".row-link")) == ["#2 Hole, deep"])
    expect tab.attribute(css(".row-link"), "href") == "/repairs/2"
  })
}

test "the spreadsheet has every repair, runs no formula, and isn't sent to a stranger" {
  play(() => {
    expect three_in_a_chain().eli.get("/punch-list.csv").body.lines() == [
      "No.,Repair,Room,Contractor,Status,Due,Caused by,Original defect,Waits for",
      "1,Dead socket,Kitchen,Eli,Awaiting acceptance,2027-02-28,,,",
      `2,"Hole, deep",Hall,Pat,Open,2027-02-28,1,1,`,
      `"3","'=1+1","Hall","Eli","Open","","2","1","1 2"`,
    ]

    expect anonymous().get("/punch-list.csv").status() == 401
  })
}

fn found_by(tab: BrowserTab, search: Str) -> List<Text> {
  tab.type(css("input[type=search]"), search)
  wait(2s)
  tab.texts(css(".row-link"))
}

test "a repair is found by its number, as every screen writes it" with test_tabs {
  play(() => {
    expect found_by(three_in_a_chain().pat.open_tab("/repairs"), "#2") == ["#2 Hole, deep"]
  })
}

test "each repair is found by whatever its row shows" with test_tabs {
  play(() => {
    tab = three_in_a_chain().pat.open_tab("/repairs")
    var missed = List<Text>()
    for row in tab.texts(css("tbody td")).chunks(7) {
      for cell in row {
        if not found_by(tab, cell).has(row[0]) { missed.push(cell) }
      }
    }

    expect missed == []
  })
}

test "the table keeps its order and its page through a reload" with test_tabs {
  play(() => {
    SocketAndWall { crew, dee, .. } = SocketAndWall.in_order()
    for _ in 3..=12 { _ = crew.list("Crack", crew.hall, crew.pat_id) }
    for number in 1..=12 { crew.set_due(number, day_of_march: 20 - number) }
    tab = dee.open_tab("/repairs")
    tab.click(css("th button", text: "Due"))
    tab.type("Rows per page", "10")
    reloads = each(false, true)
    if reloads { tab.reload() }
    expect tab.texts(css(".repair-number")) == List.filled_by(10, i => "#{12 - i}")

    tab.click("Next page")
    if reloads { tab.reload() }
    expect tab.texts(css(".repair-number")) == ["#2", "#1"] and tab.is_visible("11–12 of 12")
  })
}

test "the spreadsheet has a repair's waits in rising order, whether or not they're holding it up" {
  play(() => {
    ThreeTrades { crew, dee_id, .. } = ThreeTrades()
    _ = crew.list("Scuff", crew.hall, dee_id, [2, 1])
    expect crew.eli.get("/punch-list.csv").body.lines()[1..] == [
      "1,Dead socket,Kitchen,Eli,Open,,,,",
      "2,Crack,Kitchen,Pat,Open,,,,",
      "3,Stain,Kitchen,Dee,Open,,,,",
      "4,Scuff,Hall,Dee,Open,,,,1 2",
    ]

    crew.finish(crew.eli, 1)
    crew.finish(crew.pat, 2)
    for _ in 5..=10 { _ = crew.list_socket() }
    crew.set_waits(3, [10, 9])
    expect crew.eli.get("/punch-list.csv").body.lines()[3..5]
      == ["3,Stain,Kitchen,Dee,Open,,,,9 10", "4,Scuff,Hall,Dee,Open,,,,1 2"]
  })
}
