// Text that's typed in a field for waits isn't a wait until a repair is picked for it.
import test_tabs { BrowserTab, css }
import server/scenarios { wait }
import ./crew { Crew, SocketAndWall, history_read_by, listed }
import ./main { play }
import ./register

with scenarios, test_tabs

const first_field = "What has to be done first?"
const waits_field = "Waits for (optional)"
const message = "Pick a repair from the list, or clear this text."

fn messages(tab: BrowserTab, within: Str = "") -> List<Text> {
  tab.texts(css("{within} .wait-picker .field-error"))
}

test "a change of waits isn't saved while a repair is typed but not picked" {
  play(() => {
    crew = SocketAndWall().crew
    tab = crew.mia.open_tab("/repairs/2")
    tab.click("Change what it waits for")
    tab.type(first_field, "#1")
    tab.press("tab")
    tab.click("Save")
    expect tab.is_visible(first_field) and messages(tab) == [message]
    expect crew.waits_of(2) == [] and history_read_by(crew.mia, 2) == [listed]

    tab.click(first_field)
    tab.click(css("[role=option] strong", text: "#1 Move the socket"))
    tab.click("Save")
    expect tab.texts(css(".open-wait")) == ["Held up by #1 Move the socket (Kitchen, Eli)"]
  })
}

test "a new defect isn't listed with unpicked text, but is with only a space" {
  play(() => {
    SocketAndWall { crew, dee_id, .. } = SocketAndWall()
    tab = crew.mia.open_tab("/rooms/{crew.kitchen}")
    tab.click("List defects")
    tab.type("What's wrong?", "Scuff")
    tab.type("Contractor", dee_id)
    tab.type(waits_field, "1 2")
    tab.press("enter")
    expect crew.repair_count() == 2 and messages(tab) == [message]
    expect ["What's wrong?", "Room", "Contractor", waits_field].map(it => tab.value(it))
      == ["Scuff", crew.kitchen, dee_id, "1 2"]

    tab.type(waits_field, " ")
    if each(true, false) { tab.press("enter") } else { tab.click("Add to the list") }
    expect crew.summary(3).title == "Scuff" and crew.waits_of(3) == []
    expect tab.value(waits_field) == ""
  })
}

test "a follow-up isn't recorded with unpicked text" {
  play(() => {
    crew = SocketAndWall().crew
    tab = crew.eli.open_tab("/repairs/1")
    tab.click("Record a follow-up")
    tab.type("What's wrong?", "Hole")
    tab.type("Contractor", crew.pat_id)
    tab.type(waits_field, "#2, #4")
    tab.press("enter")
    expect crew.repair_count() == 2 and messages(tab) == [message]
    expect tab.value("What's wrong?") == "Hole" and tab.value(waits_field) == "#2, #4"
  })
}

fn row(position: Int) -> Text { "[aria-label='Follow-up {position}']" }

fn add_row(tab: BrowserTab, position: Int, contractor_id: Str) {
  tab.click("Add a follow-up")
  tab.type(css("{row(position)} input[required]"), "Hole")
  tab.type(css("{row(position)} .field-pair > :last-child select"), contractor_id)
}

test "a repair isn't marked done while one of its follow-ups has unpicked text" {
  play(() => {
    crew = SocketAndWall().crew
    _ = crew.list("Scuff", crew.hall, crew.pat_id)
    tab = crew.eli.open_tab("/")
    tab.click("Mark done #1")
    for position in 1..=2 { add_row(tab, position, crew.pat_id) }
    tab.type(css("{row(2)} [role=combobox]"), "#2")
    tab.click("It's done")
    expect crew.summary(1).status is :open and crew.repair_count() == 3
    expect messages(tab, row(1)) == [] and messages(tab, row(2)) == [message]
  })
}

test "unpicked text stays with its follow-up when another is removed, and goes with its own" {
  play(() => {
    crew = SocketAndWall().crew
    tab = crew.eli.open_tab("/")
    tab.click("Mark done #1")
    for position in 1..=3 { add_row(tab, position, crew.pat_id) }
    tab.type(css("{row(2)} [role=combobox]"), "#2")
    tab.click("Remove follow-up 1")
    tab.click("It's done")
    expect messages(tab, row(1)) == [message] and messages(tab, row(2)) == []
    tab.click("Remove follow-up 1")
    tab.click("It's done")
    expect crew.summary(1).status is :done and crew.repair_count() == 3
  })
}

// ## Every form, however its field was filled in

type Form = change | new_defect | follow_up | done

// Fills in all but the waits, which are for #3.
fn begin(crew: Crew, form: Form) -> BrowserTab {
  tab = match form {
    :change => crew.mia.open_tab("/repairs/{crew.list("Scuff", crew.hall, crew.pat_id)}")
    :new_defect => crew.mia.open_tab("/rooms/{crew.kitchen}")
    :follow_up | :done => crew.eli.open_tab("/repairs/1")
  }

  tab.click(opener(form))
  if form is :done { add_row(tab, 1, crew.pat_id) }
  if form is :new_defect | :follow_up {
    tab.type("What's wrong?", "Scuff")
    tab.type("Contractor", crew.pat_id)
  }

  tab
}

table opener(form: Form) -> Str {
  :change     => "Change what it waits for"
  :new_defect => "List defects"
  :follow_up  => "Record a follow-up"
  :done       => "Mark done #1"
}

type Entry = typed(Text) | picked(Text) | key(Text)

fn enter(tab: BrowserTab, entry: Entry) {
  field = css("[role=combobox]")
  match entry {
    :typed(text) => tab.type(field, text)
    :key(key) => tab.press_in(field, key)
    :picked(repair) => {
      tab.click(field)
      tab.click(css("[role=option] .repair-number", text: repair))
    }
  }
}

// Each has what's entered, and the waits that have to be saved, or none if nothing may be.
const stories: List<(List<Entry>, List<Int>?)> = [
  ([:typed("wall")], none),
  ([:typed("no such repair"), :key("tab")], none),
  ([:typed("#1"), :key("escape")], none),
  ([:picked("#2"), :typed(" 1 ")], none),
  ([:typed("wall"), :picked("#2")], some([2])),
  ([:typed("#1"), :key("enter"), :typed("#2"), :key("enter")], some([1, 2])),
  ([:picked("#1"), :typed("#2"), :typed("")], some([1])),
  ([:picked("#1"), :typed(" \u{a0}\u{3000}")], some([1])),
]

test "a form saves every wait that's entered in it, or else saves nothing and says why" {
  set_time_limit(10m)
  play(() => {
    crew = SocketAndWall().crew
    tab = begin(crew, each(Form.change, Form.new_defect, Form.follow_up, Form.done))
    (entries, waits) = stories[each(0..8)]
    for entry in entries { enter(tab, entry) }
    (before, text) = (crew.mia.send(Server.register.lines()), tab.value(css("[role=combobox]")))
    tab.press_in(css("dialog .primary"), "enter")
    if waits is some(numbers) {
      expect crew.waits_of(3) == numbers
    } else {
      expect crew.mia.send(Server.register.lines()) == before
      expect messages(tab) == [message] and tab.value(css("[role=combobox]")) == text
    }
  })
}
