// The field for choosing what a repair waits for, in each of the four forms that have it.
import test_tabs { BrowserTab, css }
import server/scenarios { TestClient, wait }
import ./crew { Crew, SocketAndWall, ThreeTrades, history_read_by, listed }
import ./form_steps { add_row, choose, first_field, row, waits_field }
import ./main { play }
import ./register
import ./waits

with scenarios, test_tabs

// ## What's offered

fn offered(
  crew: Crew,
  room_id: Str,
  search: Str = "",
  waiter: Int? = none,
  chosen: List<Int> = [],
) -> List<Int> {
  crew.pat.send(Server.waits.offer(waiter, room_id, chosen, search)).others.map(it => it.number)
}

test "the room's open repairs are offered first, and none that's withdrawn, chosen or the one itself" {
  play(() => {
    ThreeTrades { crew, dee_id, .. } = ThreeTrades()
    for title in ["Scuff", "Drip", "Smear"] { _ = crew.list(title, crew.hall, dee_id) }
    crew.finish(crew.eli, 1)
    crew.withdraw(5)
    expect offered(crew, crew.hall) == [4, 6, 2, 3, 1]
    expect offered(crew, crew.kitchen) == [2, 3, 4, 6, 1]
    expect offered(crew, crew.kitchen, waiter: 2, chosen: [4]) == [3, 6, 1]
    expect offered(crew, crew.kitchen, "dee s") == [3, 4, 6]
    expect offered(crew, crew.kitchen, " SMEAR hall") == [6]
  })
}

test "on a long list, a repair that isn't among the first 30 is found by its number" {
  play(() => {
    crew = Crew()
    crew.finish(crew.pat, crew.list("Crack", crew.hall, crew.pat_id))
    for _ in 0..35 { _ = crew.list("Socket #1", crew.kitchen, crew.eli_id) }
    expect offered(crew, crew.kitchen) == List.filled_by(30, i => i + 2)
    expect offered(crew, crew.kitchen, each("1", "#1")).first() == 1
  })
}

// ## Picking

test "a manager says what a new defect waits for, and the next one starts with none" {
  play(() => {
    ThreeTrades { crew, dee_id, .. } = ThreeTrades()
    tab = crew.mia.open_tab("/rooms/{crew.hall}")
    tab.click("List defects")
    tab.type("What's wrong?", "Scuff")
    tab.type("Contractor", dee_id)
    for repair in ["#2 Crack", "#1 Dead socket"] { choose(tab, waits_field, repair) }
    tab.click("Add to the list")
    tab.type("What's wrong?", "Drip")
    tab.type("Contractor", dee_id)
    tab.click("Add to the list")
    expect crew.waits_of(4) == [1, 2] and crew.waits_of(5) == []

    tab.click(waits_field)
    expect tab.texts(css("[role=option] .repair-number")) == ["#4", "#5", "#1", "#2", "#3"]
    tab.type("Room", crew.kitchen)
    tab.click(waits_field)
    expect tab.texts(css("[role=option] .repair-number")) == ["#1", "#2", "#3", "#4", "#5"]
  })
}

test "a contractor who records a follow-up finds what it waits for by typing" {
  play(() => {
    ThreeTrades { crew, dee_id, .. } = ThreeTrades()
    tab = crew.eli.open_tab("/repairs/1")
    tab.click("Record a follow-up")
    tab.type("What's wrong?", "Scuff")
    tab.type("Contractor", dee_id)
    tab.type(waits_field, "crack")
    tab.press("enter")
    tab.click("Add to the list")
    expect crew.waits_of(4) == [2]
  })
}

// ## Where the list is drawn

fn expect_list_inside_dialog(tab: BrowserTab) {
  wait(1s)
  (dialog, list) = (tab.bounding_box(css("dialog[open]")), tab.bounding_box(css("[role=listbox]")))
  expect dialog.x <= list.x and list.x + list.width <= dialog.x + dialog.width
  expect list.width >= 0.6 * dialog.width and not tab.overflows_horizontally(css("[role=listbox]"))
}

test "in each form, the list of repairs to wait for is between its dialog's edges" {
  set_time_limit(120s)
  play(() => {
    ThreeTrades { crew, .. } = ThreeTrades()
    _ = crew.list("Fill the long crack over the door, and sand it smooth", crew.hall, crew.pat_id)
    forms: List<(TestClient, Text, List<Text>, Text)> = [
      (crew.mia, "/repairs/1", ["Change what it waits for"], first_field),
      (crew.mia, "/rooms/{crew.hall}", ["List defects"], waits_field),
      (crew.eli, "/repairs/1", ["Record a follow-up"], waits_field),
      (crew.eli, "/", ["Mark done #1", "Add a follow-up"], waits_field),
    ]

    (person, address, buttons, field) = forms[each(0..4)]
    tab = person.open_tab(address)
    tab.resize(each(320, 390, 1280), 800)
    for button in buttons { tab.click(button) }
    for repair in ["#2 Crack", "#3 Stain"] {
      tab.click(field)
      expect_list_inside_dialog(tab)
      tab.click(css("[role=option] strong", text: repair))
    }
  })
}

test "on a phone, a manager adds eight waits from a list that stays inside its dialog" {
  set_time_limit(120s)
  play(() => {
    SocketAndWall { crew, .. } = SocketAndWall.in_order()
    in_hall = List.filled_by(8, _ => crew.list("Crack", crew.hall, crew.pat_id))
    tab = crew.mia.open_tab("/repairs/2")
    tab.resize(390, 800)
    tab.click("Change what it waits for")
    for number in in_hall {
      tab.click(first_field)
      expect_list_inside_dialog(tab)
      tab.click(css("[role=option] strong", text: "#{number} Crack"))
    }

    tab.click("Save")
    expect crew.waits_of(2) == [1] + in_hall
  })
}

// ## Text that's typed, which isn't a wait until a repair is picked for it

const message = "Pick a repair from the list, or clear this text."

fn messages(tab: BrowserTab, within: Str = "") -> List<Text> {
  tab.texts(css("{within} .wait-picker .field-error"))
}

test "a change of waits isn't saved while a repair is typed but not picked" {
  play(() => {
    crew = SocketAndWall().crew
    tab = crew.mia.open_tab("/repairs/2")
    tab.click("Change what it waits for")
    tab.type(first_field, "#1")
    tab.press("tab")
    tab.click("Save")
    expect tab.is_visible(first_field) and messages(tab) == [message]
    expect crew.waits_of(2) == [] and history_read_by(crew.mia, 2) == [listed]

    choose(tab, first_field, "#1 Move the socket")
    tab.click("Save")
    expect tab.texts(css(".open-wait")) == ["Held up by #1 Move the socket (Kitchen, Eli)"]
  })
}

test "a new defect isn't listed with unpicked text, but is with only a space" {
  play(() => {
    SocketAndWall { crew, dee_id, .. } = SocketAndWall()
    tab = crew.mia.open_tab("/rooms/{crew.kitchen}")
    tab.click("List defects")
    tab.type("What's wrong?", "Scuff")
    tab.type("Contractor", dee_id)
    tab.type(waits_field, "1 2")
    tab.press("enter")
    expect crew.repair_count() == 2 and messages(tab) == [message]
    expect ["What's wrong?", "Room", "Contractor", waits_field].map(it => tab.value(it))
      == ["Scuff", crew.kitchen, dee_id, "1 2"]

    tab.type(waits_field, " ")
    if each(true, false) { tab.press("enter") } else { tab.click("Add to the list") }
    expect crew.summary(3).title == "Scuff" and crew.waits_of(3) == []
    expect tab.value(waits_field) == ""
  })
}

test "a follow-up isn't recorded with unpicked text" {
  play(() => {
    crew = SocketAndWall().crew
    tab = crew.eli.open_tab("/repairs/1")
    tab.click("Record a follow-up")
    tab.type("What's wrong?", "Hole")
    tab.type("Contractor", crew.pat_id)
    tab.type(waits_field, "#2, #4")
    tab.press("enter")
    expect crew.repair_count() == 2 and messages(tab) == [message]
    expect tab.value("What's wrong?") == "Hole" and tab.value(waits_field) == "#2, #4"
  })
}

test "a repair isn't marked done while one of its follow-ups has unpicked text" {
  play(() => {
    crew = SocketAndWall().crew
    _ = crew.list("Scuff", crew.hall, crew.pat_id)
    tab = crew.eli.open_tab("/")
    tab.click("Mark done #1")
    for _ in 1..=2 { add_row(tab, "Hole", crew.pat_id) }
    tab.type(css("{row(2)} [role=combobox]"), "#2")
    tab.click("It's done")
    expect crew.summary(1).status is :open and crew.repair_count() == 3
    expect messages(tab, row(1)) == [] and messages(tab, row(2)) == [message]
  })
}

test "unpicked text stays with its follow-up when another is removed, and goes with its own" {
  play(() => {
    crew = SocketAndWall().crew
    tab = crew.eli.open_tab("/")
    tab.click("Mark done #1")
    for _ in 1..=3 { add_row(tab, "Hole", crew.pat_id) }
    tab.type(css("{row(2)} [role=combobox]"), "#2")
    tab.click("Remove follow-up 1")
    tab.click("It's done")
    expect messages(tab, row(1)) == [message] and messages(tab, row(2)) == []
    tab.click("Remove follow-up 1")
    tab.click("It's done")
    expect crew.summary(1).status is :done and crew.repair_count() == 3
  })
}

// ## Every form, however its field was filled in

type Form = change | new_defect | follow_up | done

// Fills in all but the waits, which are for #3.
fn begin(crew: Crew, form: Form) -> BrowserTab {
  tab = match form {
    :change => crew.mia.open_tab("/repairs/{crew.list("Scuff", crew.hall, crew.pat_id)}")
    :new_defect => crew.mia.open_tab("/rooms/{crew.kitchen}")
    :follow_up | :done => crew.eli.open_tab("/repairs/1")
  }

  tab.click(opener(form))
  if form is :done { add_row(tab, "Hole", crew.pat_id) }
  if form is :new_defect | :follow_up {
    tab.type("What's wrong?", "Scuff")
    tab.type("Contractor", crew.pat_id)
  }

  tab
}

table opener(form: Form) -> Str {
  :change     => "Change what it waits for"
  :new_defect => "List defects"
  :follow_up  => "Record a follow-up"
  :done       => "Mark done #1"
}

type Entry = typed(Text) | picked(Text) | key(Text)

fn enter(tab: BrowserTab, entry: Entry) {
  field = css("[role=combobox]")
  match entry {
    :typed(text) => tab.type(field, text)
    :key(key) => tab.press_in(field, key)
    :picked(repair) => {
      tab.click(field)
      tab.click(css("[role=option] .repair-number", text: repair))
    }
  }
}

// Each has what's entered, and the waits that have to be saved, or none if nothing may be.
const stories: List<(List<Entry>, List<Int>?)> = [
  ([:typed("wall")], none),
  ([:typed("no such repair"), :key("tab")], none),
  ([:typed("#1"), :key("escape")], none),
  ([:picked("#2"), :typed(" 1 ")], none),
  ([:typed("wall"), :picked("#2")], some([2])),
  ([:typed("#1"), :key("enter"), :typed("#2"), :key("enter")], some([1, 2])),
  ([:picked("#1"), :typed("#2"), :typed("")], some([1])),
  ([:picked("#1"), :typed(" \u{a0}\u{3000}")], some([1])),
]

test "a form saves every wait that's entered in it, or else saves nothing and says why" {
  set_time_limit(10m)
  play(() => {
    crew = SocketAndWall().crew
    tab = begin(crew, each(Form.change, Form.new_defect, Form.follow_up, Form.done))
    (entries, waits) = stories[each(0..8)]
    for entry in entries { enter(tab, entry) }
    (before, text) = (crew.mia.send(Server.register.lines()), tab.value(css("[role=combobox]")))
    tab.press_in(css("dialog .primary"), "enter")
    if waits is some(numbers) {
      expect crew.waits_of(3) == numbers
    } else {
      expect crew.mia.send(Server.register.lines()) == before
      expect messages(tab) == [message] and tab.value(css("[role=combobox]")) == text
    }
  })
}
