// Text that's typed in a field for waits isn't a wait until a repair is picked for it.
import test_tabs { BrowserTab, css }
import server/scenarios { wait }
import ./crew { Crew, SocketAndWall }
import ./history
import ./main { play }
import ./register

with scenarios, test_tabs

const first_field = "What has to be done first?"
const waits_field = "Waits for (optional)"
const message = "Pick a repair from the list, or clear this text."

fn repair_count(crew: Crew) -> Int { crew.mia.send(Server.register.lines()).size }

fn messages(tab: BrowserTab, within: Str = "") -> List<Text> {
  tab.texts(css("{within} .wait-picker .field-error"))
}

test "a change of waits isn't saved while a repair is typed but not picked" {
  play(() => {
    crew = SocketAndWall().crew
    tab = crew.mia.open_tab("/repairs/2")
    tab.click("Change what it waits for")
    tab.type(first_field, "#1")
    tab.press("tab")
    tab.click("Save")
    expect tab.is_visible(first_field) and messages(tab) == [message]
    expect crew.waits_of(2) == [] and crew.mia.send(Server.history.of_repair(2)).size == 1

    tab.click(first_field)
    tab.click(css("[role=option] strong", text: "#1 Move the socket"))
    tab.click("Save")
    expect tab.texts(css(".open-wait")) == ["Held up by #1 Move the socket (Kitchen, Eli)"]
  })
}

test "a new defect isn't listed with unpicked text, but is with only a space" {
  play(() => {
    SocketAndWall { crew, dee_id, .. } = SocketAndWall()
    tab = crew.mia.open_tab("/rooms/{crew.kitchen}")
    tab.click("List defects")
    tab.type("What's wrong?", "Scuff")
    tab.type("Contractor", dee_id)
    tab.type(waits_field, "1 2")
    tab.press("enter")
    expect repair_count(crew) == 2 and messages(tab) == [message]
    expect ["What's wrong?", "Room", "Contractor", waits_field].map(it => tab.value(it))
      == ["Scuff", crew.kitchen, dee_id, "1 2"]

    tab.type(waits_field, " ")
    if each(true, false) { tab.press("enter") } else { tab.click("Add to the list") }
    expect crew.summary(3).title == "Scuff" and crew.waits_of(3) == []
  })
}

test "a follow-up isn't recorded with unpicked text" {
  play(() => {
    crew = SocketAndWall().crew
    tab = crew.eli.open_tab("/repairs/1")
    tab.click("Record a follow-up")
    tab.type("What's wrong?", "Hole")
    tab.type("Contractor", crew.pat_id)
    tab.type(waits_field, "#2, #4")
    tab.press("enter")
    expect repair_count(crew) == 2 and messages(tab) == [message]
    expect tab.value("What's wrong?") == "Hole" and tab.value(waits_field) == "#2, #4"
  })
}

fn row(position: Int) -> Text { "[aria-label='Follow-up {position}']" }

fn add_row(tab: BrowserTab, position: Int, contractor_id: Str) {
  tab.click("Add a follow-up")
  tab.type(css("{row(position)} input[required]"), "Hole")
  tab.type(css("{row(position)} .field-pair > :last-child select"), contractor_id)
}

test "a repair isn't marked done while one of its follow-ups has unpicked text" {
  play(() => {
    crew = SocketAndWall().crew
    _ = crew.list("Scuff", crew.hall, crew.pat_id)
    tab = crew.eli.open_tab("/")
    tab.click("Mark done #1")
    for position in 1..=2 { add_row(tab, position, crew.pat_id) }
    tab.type(css("{row(2)} [role=combobox]"), "#2")
    tab.click("It's done")
    expect crew.summary(1).status is :open and repair_count(crew) == 3
    expect messages(tab, row(1)) == [] and messages(tab, row(2)) == [message]
  })
}
