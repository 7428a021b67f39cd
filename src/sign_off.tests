import tasks
import test_tabs { css }
import server/scenarios { TestClient, anonymous, becomes_true, wait }
import ../share/status { Status }
import ./access { Action }
import ./crew { Crew, change_by }
import ./main { play }
import ./people

with scenarios

// Makes the call that's behind an action's button, whether or not the page would show that.
fn attempt(crew: Crew, person: TestClient, action: Action, number: Int) {
  seen = crew.seen(number)
  match action {
    :mark_done => person.send(Server.sign_off.mark_done(seen, Report {}))
    :take_back => person.send(Server.sign_off.take_back(seen))
    :accept => person.send(Server.sign_off.accept(seen))
    :send_back => person.send(Server.sign_off.send_back(seen, "Loose."))
    :withdraw => person.send(Server.sign_off.withdraw(seen, "Listed twice."))
    :reopen => person.send(Server.sign_off.reopen(seen, "It's back."))
    :change => change_by(person, number, order => { order.title = "Loose socket" })
    :add_to => person.send(Server.history.add_note(seen, "Which wall?"))
    :record_follow_up => _ = crew.follow_up(person, number, "Hole", crew.hall, crew.pat_id)
  }
}

fn socket_with_status(crew: Crew, status: Status) -> Int {
  number = crew.list_socket()
  if status is :done | :accepted { attempt(crew, crew.eli, :mark_done, number) }
  if status is :accepted { attempt(crew, crew.mia, :accept, number) }
  if status is :withdrawn { attempt(crew, crew.mia, :withdraw, number) }
  expect crew.summary(number).status == status
  number
}

// What each person should be able to do to a repair of Eli's.
fn expected_actions(name: Str, status: Status) -> List<Action> {
  match (name, status) {
    ("mia", :open) => [:withdraw, :record_follow_up, :add_to, :change]
    ("mia", :done) => [:accept, :send_back, :record_follow_up, :add_to]
    ("mia", :accepted) => [:reopen, :record_follow_up, :add_to]
    ("mia", :withdrawn) => [:reopen, :add_to]
    ("eli", :open) => [:mark_done, :record_follow_up, :add_to]
    ("eli", :done) => [:take_back, :record_follow_up, :add_to]
    ("eli", :accepted) => [:record_follow_up, :add_to]
    ("eli", :withdrawn) => [:add_to]
    else => []
  }
}

test "the server allows each person just what it offers them, and that's what the rules say" {
  set_time_limit(120s)
  play(() => {
    crew = Crew()
    for (name, person) in [("mia", crew.mia), ("eli", crew.eli), ("pat", crew.pat)] {
      for status in Status.all {
        for action in Action.all {
          (number, expected) = (socket_with_status(crew, status), expected_actions(name, status))
          expect person.send(Server.repairs.summary(number)).allowed == expected
          if expected.has(action) {
            attempt(crew, person, action, number)
          } else {
            expect attempt(crew, person, action, number) fails e and e.kind is :forbidden
          }
        }
      }
    }
  })
}

test "a stranger can't see or do anything" {
  play(() => {
    crew = Crew()
    socket = crew.list_socket()
    expect anonymous().send(Server.repairs.summary(socket)) fails e and e.kind is :signed_out
    for action in Action.all {
      expect attempt(crew, anonymous(), action, socket) fails e and e.kind is :signed_out
    }
  })
}

test "a late Accept doesn't count for work that was sent back and done again meanwhile" {
  play(() => {
    crew = Crew()
    socket = socket_with_status(crew, :done)
    first_try = crew.seen(socket)
    attempt(crew, crew.mia, :send_back, socket)
    attempt(crew, crew.eli, :mark_done, socket)
    expect crew.mia.send(Server.sign_off.accept(first_try)) fails e
      and e.code == "changed_elsewhere"
    expect crew.summary(socket).status is :done
  })
}

test "of an Accept, a Send back and a Take back at the same moment, exactly one counts" {
  play(() => {
    crew = Crew()
    socket = socket_with_status(crew, :done)
    seen = crew.seen(socket)
    rivals = [
      (crew.mia, Server.sign_off.accept(seen)),
      (crew.mia, Server.sign_off.send_back(seen, "Loose.")),
      (crew.eli, Server.sign_off.take_back(seen)),
    ]

    simulate(only: [], () => {
      statuses = tasks.map_index(rivals.size, i => rivals[i].0.post_call(rivals[i].1).status())
      expect statuses.count(it => it == 200) == 1
      expect crew.summary(socket).status == (if statuses[0] == 200 { :accepted } else { :open })
    })
  })
}

test "a contractor who's made a manager can't accept their own repair" {
  play(() => {
    crew = Crew()
    socket = socket_with_status(crew, :done)
    crew.mia.send(Server.people.set_role(crew.eli_id, :manager))
    expect attempt(crew, crew.eli, :accept, socket) fails e
      and e.message == "You can't accept your own repair."
  })
}

test "a reason stays with a repair until it's accepted or withdrawn" {
  play(() => {
    crew = Crew()
    socket = socket_with_status(crew, :accepted)
    attempt(crew, crew.mia, :reopen, socket)
    attempt(crew, crew.eli, :mark_done, socket)
    expect crew.summary(socket).setback is none
    attempt(crew, crew.eli, :take_back, socket)
    expect crew.summary(socket).setback?.reason == "It's back."
    attempt(crew, crew.mia, :withdraw, socket)
    attempt(crew, crew.mia, :reopen, socket)
    expect crew.summary(socket).setback is none
  })
}

// ## Through the page

test "a repair is done, sent back with a reason, done again and accepted" with test_tabs {
  play(() => {
    crew = Crew()
    _ = crew.list_socket()
    kitchen = "/rooms/{crew.kitchen}"
    (mia, eli, pat) =
      (crew.mia.open_tab(kitchen), crew.eli.open_tab(kitchen), crew.pat.open_tab(kitchen))
    expect mia.count(css(".repair button")) == 0 and pat.count(css(".repair button")) == 0
    eli.click("Mark done #1")
    eli.click("It's done")
    expect eli.texts(css(".repair button")) == ["Not done yet"]

    expect becomes_true(15s, () => mia.is_visible("Send back #1"))
    mia.click("Send back #1")
    mia.type("What does Eli still have to do?", each(" ", "\u{200b}"))
    mia.click("Send it back")
    expect mia.is_visible("Write a few words, up to 2,000 characters.")
    mia.type("What does Eli still have to do?", "The cover is loose.")
    mia.click("Send it back")
    expect becomes_true(15s, () => eli.texts(css(".setback")) == ["Sent back: The cover is loose."])
    expect becomes_true(15s, () => pat.texts(css(".setback")) == ["Sent back"])

    eli.click("Mark done #1")
    eli.click("It's done")
    expect becomes_true(15s, () => mia.is_visible("Accept #1"))
    wait(2s)
    mia.click("Accept #1")
    expect mia.texts(css("section h2")) == ["Accepted 1"]
  })
}

test "a manager whose Accept is overtaken is told what happened" with test_tabs {
  play(() => {
    crew = Crew()
    socket = socket_with_status(crew, :done)
    tab = crew.mia.open_tab("/rooms/{crew.kitchen}")
    tab.set_network(:late_request(2s))
    tab.click("Accept #1")
    attempt(crew, crew.eli, :take_back, socket)
    expect becomes_true(15s, () => tab.has_text(css("body"), "That repair is open at the moment."))
    expect crew.summary(socket).status is :open
  })
}

test "a reason that's begun for one repair doesn't turn up in another's form" with test_tabs {
  play(() => {
    crew = Crew()
    for _ in 0..2 { _ = socket_with_status(crew, :done) }
    tab = crew.mia.open_tab("/rooms/{crew.kitchen}")
    tab.click("Send back #1")
    tab.type("What does Eli still have to do?", "The cover is loose.")
    if each(true, false) { tab.click("Cancel") } else { tab.reload() }
    tab.click("Send back #2")
    expect tab.value("What does Eli still have to do?") == ""
  })
}
