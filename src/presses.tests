// Accept and "Not done yet" ask nothing first, and a change to a list can put another repair's
// button where someone is about to press.
import test_tabs { BrowserTab, css }
import server/scenarios { becomes_true, wait }
import ../share/status { Status }
import ./crew { Crew, SocketAndWall }
import ./main { play }
import ./register

with scenarios, test_tabs

fn statuses(crew: Crew) -> List<Status> {
  crew.mia.send(Server.register.lines()).map(it => it.status)
}

fn says_nothing_was_done(tab: BrowserTab) -> Bool { tab.has_text(css("body"), "nothing was done") }

test "a second tap doesn't accept the repair that has just moved up" {
  play(() => {
    SocketAndWall { crew, dee, .. } = SocketAndWall()
    crew.finish(crew.eli, 1)
    crew.finish(dee, 2)
    tab = crew.mia.open_tab("/rooms/{crew.kitchen}")
    tab.resize(390, 800)
    spot = tab.bounding_box("Accept #1")
    tab.set_network(:late_reply(1s))
    tab.tap("Accept #1")
    expect becomes_true(5s, () => not tab.is_visible("Accept #1"))
    expect tab.bounding_box("Accept #2").overlaps(spot)
    wait(300ms)
    tab.tap("Accept #2")
    expect statuses(crew) == [:accepted, :done] and says_nothing_was_done(tab)
    expect tab.texts(css(".verdict p")).first() == "Ready for inspection"

    wait(2s)
    tab.tap("Accept #2")
    expect statuses(crew) == [:accepted, :accepted]
    expect tab.texts(css(".verdict p")).first() == "Signed off"
  })
}

test "a click doesn't accept the repair that someone's done has put in its way" {
  play(() => {
    SocketAndWall { crew, dee, .. } = SocketAndWall()
    crew.finish(dee, 2)
    tab = crew.mia.open_tab("/rooms/{crew.kitchen}")
    spot = tab.bounding_box("Accept #2")
    tab.hover(css("h1"))
    crew.finish(crew.eli, 1)
    expect becomes_true(5s, () => tab.is_visible("Accept #1"))
    expect tab.bounding_box("Accept #1").overlaps(spot)
    wait(300ms)
    tab.click("Accept #1")
    expect statuses(crew) == [:done, :done] and says_nothing_was_done(tab)
  })
}

test "a second press in My work doesn't take back another repair" {
  play(() => {
    SocketAndWall { crew, dee, .. } = SocketAndWall()
    crew.finish(dee, 2)
    crew.finish(crew.eli, 1)
    crew.finish(crew.eli, crew.list_socket())
    tab = crew.eli.open_tab("/")
    tab.click("Not done yet #1")
    expect tab.is_visible("Mark done #1")
    wait(300ms)
    tab.click("Not done yet #3")
    expect statuses(crew) == [:open, :done, :done] and says_nothing_was_done(tab)
  })
}
