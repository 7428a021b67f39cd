// Accept and "Not done yet" ask nothing first, and a change to a list can put another repair's
// button where someone is about to press.
import test_tabs { BrowserTab, css }
import time
import server/scenarios { wait }
import ../share/status { Status }
import ./crew { Crew, SocketAndWall, change_by }
import ./main { play }
import ./register
import ./sign_off
import ./history
import ./photos

with scenarios, test_tabs

fn statuses(crew: Crew) -> List<Status> {
  crew.mia.send(Server.register.lines()).map(it => it.status)
}

fn says_nothing_was_done(tab: BrowserTab) -> Bool { tab.has_text(css("body"), "nothing was done") }

// `becomes_true` looks too seldom to time a press by.
fn wait_until(condition: fn() -> Bool) {
  deadline = Clock.now() + 5s
  while not condition() {
    expect Clock.now() < deadline
    wait(10ms)
  }
}

test "a second tap doesn't accept the repair that has just moved up" {
  play(() => {
    SocketAndWall { crew, dee, .. } = SocketAndWall()
    crew.finish(crew.eli, 1)
    crew.finish(dee, 2)
    tab = crew.mia.open_tab("/rooms/{crew.kitchen}")
    tab.resize(390, 800)
    spot = tab.bounding_box("Accept #1")
    tab.set_network(:late_reply(1s))
    tab.tap("Accept #1")
    wait_until(() => not tab.is_visible("Accept #1"))
    expect tab.bounding_box("Accept #2").overlaps(spot)
    wait(300ms)
    tab.tap("Accept #2")
    expect statuses(crew) == [:accepted, :done] and says_nothing_was_done(tab)
    expect tab.texts(css(".verdict p")).first() == "Ready for inspection"

    wait(2s)
    tab.tap("Accept #2")
    expect statuses(crew) == [:accepted, :accepted]
    expect tab.texts(css(".verdict p")).first() == "Signed off"
  })
}

test "a click doesn't accept the repair that someone's done has put in its way" {
  play(() => {
    SocketAndWall { crew, dee, .. } = SocketAndWall()
    crew.finish(dee, 2)
    tab = crew.mia.open_tab("/rooms/{crew.kitchen}")
    spot = tab.bounding_box("Accept #2")
    tab.hover(css("h1"))
    crew.finish(crew.eli, 1)
    wait_until(() => tab.is_visible("Accept #1"))
    expect tab.bounding_box("Accept #1").overlaps(spot)
    wait(300ms)
    tab.click("Accept #1")
    expect statuses(crew) == [:done, :done] and says_nothing_was_done(tab)
  })
}

test "a second press in My work doesn't take back another repair" {
  play(() => {
    SocketAndWall { crew, dee, .. } = SocketAndWall()
    crew.finish(dee, 2)
    crew.finish(crew.eli, 1)
    crew.finish(crew.eli, crew.list_socket())
    tab = crew.eli.open_tab("/")
    tab.click("Not done yet #1")
    expect tab.is_visible("Mark done #1")
    wait(300ms)
    tab.click("Not done yet #3")
    expect statuses(crew) == [:open, :done, :done] and says_nothing_was_done(tab)
  })
}

// ## Every list, change and way of pressing

type Screen = managers_room | contractors_room | my_work
type Hand = mouse | finger | key

// Each is to another repair than #3, which is the one that's pressed.
type Change =
  | done
  | taken_back
  | accepted
  | sent_back
  | listed
  | retitled
  | moved_away
  | noted
  | photographed
  | followed_up
  | own_press
  | own_double_click

// Eli's #1 is open, and his #2 and #3 are done.
fn kitchen_to_inspect() -> Crew {
  crew = Crew()
  _ = crew.list_socket()
  for _ in 2..=3 { crew.finish(crew.eli, crew.list_socket()) }
  crew
}

fn open(crew: Crew, screen: Screen) -> BrowserTab {
  person = if screen is :managers_room { crew.mia } else { crew.eli }
  person.open_tab(if screen is :my_work { "/" } else { "/rooms/{crew.kitchen}" })
}

fn button(screen: Screen, number: Int) -> Text {
  if screen is :managers_room { "Accept #{number}" } else { "Not done yet #{number}" }
}

fn press(tab: BrowserTab, hand: Hand, target: Str) {
  match hand {
    :mouse => tab.click(target)
    :finger => tab.tap(target)
    :key => tab.press_in(target, "enter")
  }
}

// Returns once the change is on the screen.
fn make(crew: Crew, tab: BrowserTab, screen: Screen, change: Change) {
  shown = tab.texts(css("main section"))
  match change {
    :done => crew.finish(crew.eli, 1)
    :taken_back => crew.eli.send(Server.sign_off.take_back(crew.seen(2)))
    :accepted => crew.accept(2)
    :sent_back => crew.mia.send(Server.sign_off.send_back(crew.seen(2), "Loose."))
    :listed => _ = crew.list_socket()
    :retitled => change_by(crew.mia, 1, order => { order.title = "Loose socket" })
    :moved_away => change_by(crew.mia, 1, order => { order.room_id = crew.hall })
    :noted => crew.eli.send(Server.history.add_note(crew.seen(2), "Mind the paint."))
    :photographed => crew.eli.send(Server.photos.add(2, photos.picture()))
    :followed_up => _ = crew.follow_up(crew.eli, 2, "Hole", crew.hall, crew.pat_id)
    :own_press => tab.click(button(screen, 2))
    :own_double_click => tab.double_click(button(screen, 2))
  }

  wait_until(() => tab.texts(css("main section")) != shown)
}

type Tenths = Int where 0 <= it < 15

fn check_press_after(screen: Screen, change: Change, hand: Hand, tenths: Tenths) {
  play(() => {
    crew = kitchen_to_inspect()
    tab = open(crew, screen)
    make(crew, tab, screen, change)
    wait(100ms * tenths + 40ms)  // `make` can take another 50 ms to return.
    press(tab, hand, button(screen, 3))
    if tenths < 10 {
      expect crew.summary(3).status is :done and says_nothing_was_done(tab)
    } else {
      expect crew.summary(3).status is not :done
    }
  })
}

test "a press is taken unless its list has changed in the last second, and otherwise the page says so" (
  screen: Screen,
  change: Change,
  is_by_key: Bool,
  tenths: Tenths,
) {
  set_time_limit(5m)
  check_press_after(screen, change, if is_by_key { :key } else { :mouse }, tenths)
}

// A finger needs Chromium, which is too slow to draw many cases in.
test "the same goes for a finger" {
  set_time_limit(5m)
  screen = each(Screen.managers_room, Screen.my_work)
  check_press_after(screen, each(Change.done, Change.own_press), :finger, each(9, 10))
}

test "even the quickest second press is told that nothing was done" {
  set_time_limit(120s)
  play(() => {
    (crew, screen) = (kitchen_to_inspect(), each(Screen.managers_room, Screen.my_work))
    (tab, hand) = (open(crew, screen), each(Hand.mouse, Hand.finger, Hand.key))
    for number in [2, 3] { press(tab, hand, button(screen, number)) }
    expect statuses(crew)[1] is not :done and statuses(crew)[2] is :done
    expect says_nothing_was_done(tab)
  })
}

test "each change starts the second again, and a press that's stopped doesn't" {
  play(() => {
    (crew, screen) = (kitchen_to_inspect(), each(Screen.managers_room, Screen.my_work))
    tab = open(crew, screen)
    for change in [Change.listed, :retitled, :noted] {
      make(crew, tab, screen, change)
      wait(800ms)
      tab.click(button(screen, 3))
      expect crew.summary(3).status is :done
    }

    wait(250ms)
    tab.click(button(screen, 3))
    expect crew.summary(3).status is not :done
  })
}

test "a list that Back has brought up changes like any other when it catches up" {
  play(() => {
    (crew, screen) = (kitchen_to_inspect(), each(Screen.managers_room, Screen.my_work))
    tab = open(crew, screen)
    tab.click("All repairs")
    crew.finish(crew.eli, 1)
    wait(2s)
    tab.set_network(:late_request(1s), only: if screen is :my_work { "/mine" } else { "/in_room" })
    tab.back()
    expect tab.is_visible(button(screen, 2)) and not tab.is_visible(button(screen, 1))
    wait_until(() => tab.is_visible(button(screen, 1)))
    wait(800ms)
    tab.click(button(screen, 1))
    expect crew.summary(1).status is :done and says_nothing_was_done(tab)
  })
}

test "a repair that becomes overdue on the screen is a change" {
  play(() => {
    crew = kitchen_to_inspect()
    change_by(crew.mia, 1, order => { order.due = time.Date.of(2027, 3, 1) })
    wait(15h - 30s)
    tab = open(crew, :my_work)
    expect tab.count(css(".overdue")) == 0
    for _ in 0..240 {
      if tab.count(css(".overdue")) == 0 { wait(500ms) }
    }

    tab.click("Not done yet #3")
    expect crew.summary(3).status is :done and says_nothing_was_done(tab)
  })
}

test "opening a screen isn't a change, even just after one" {
  set_time_limit(120s)
  play(() => {
    crew = kitchen_to_inspect()
    tab = open(crew, :my_work)
    make(crew, tab, :my_work, :listed)
    match each(0..5) {
      0 => tab.reload()
      1 => tab.click("Kitchen")
      2 => tab.click(css("h3 a", text: "#3 Dead socket"))
      3 => {
        tab.click("All repairs")
        crew.finish(crew.eli, 1)
        tab.click("My work")
      }
      else => {
        tab.click("Kitchen")
        tab.back()
      }
    }

    tab.click("Not done yet #3")
    expect crew.summary(3).status is :open and not says_nothing_was_done(tab)
  })
}

test "a change that isn't in the list stops no press" {
  play(() => {
    (crew, screen) = (kitchen_to_inspect(), each(Screen.managers_room, Screen.my_work))
    tab = open(crew, screen)
    _ = crew.list("Dent", crew.hall, crew.pat_id)
    wait(300ms)
    tab.click(button(screen, 3))
    expect crew.summary(3).status is not :done and not says_nothing_was_done(tab)
  })
}
