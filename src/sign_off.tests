import tasks
import server/scenarios { TestClient, anonymous }
import ../share/status { Status }
import ./access { Action }
import ./crew { Crew }
import ./main { play }
import ./people

with scenarios

// Makes the call that's behind an action's button, whether or not the page would show that.
fn attempt(crew: Crew, person: TestClient, action: Action, number: Int) {
  seen = crew.seen(number)
  match action {
    :mark_done => person.send(Server.sign_off.mark_done(seen, Report {}))
    :take_back => person.send(Server.sign_off.take_back(seen))
    :accept => person.send(Server.sign_off.accept(seen))
    :send_back => person.send(Server.sign_off.send_back(seen, "Loose."))
    :withdraw => person.send(Server.sign_off.withdraw(seen, "Listed twice."))
    :reopen => person.send(Server.sign_off.reopen(seen, "It's back."))
  }
}

fn socket_with_status(crew: Crew, status: Status) -> Int {
  number = crew.list_socket()
  if status is :done | :accepted { attempt(crew, crew.eli, :mark_done, number) }
  if status is :accepted { attempt(crew, crew.mia, :accept, number) }
  if status is :withdrawn { attempt(crew, crew.mia, :withdraw, number) }
  expect crew.summary(number).status == status
  number
}

// What each person should be able to do to a repair of Eli's.
fn expected_actions(name: Str, status: Status) -> List<Action> {
  match (name, status) {
    ("mia", :open) => [:withdraw]
    ("mia", :done) => [:accept, :send_back]
    ("mia", :accepted) => [:reopen]
    ("mia", :withdrawn) => [:reopen]
    ("eli", :open) => [:mark_done]
    ("eli", :done) => [:take_back]
    else => []
  }
}

test "the server allows each person just what it offers them, and that's what the rules say" {
  set_time_limit(120s)
  play(() => {
    crew = Crew()
    for (name, person) in [("mia", crew.mia), ("eli", crew.eli), ("pat", crew.pat)] {
      for status in Status.all {
        for action in Action.all {
          (number, expected) = (socket_with_status(crew, status), expected_actions(name, status))
          expect person.send(Server.repairs.summary(number)).allowed == expected
          if expected.has(action) {
            attempt(crew, person, action, number)
          } else {
            expect attempt(crew, person, action, number) fails e and e.kind is :forbidden
          }
        }
      }
    }
  })
}

test "a stranger can't see or do anything" {
  play(() => {
    crew = Crew()
    socket = crew.list_socket()
    expect anonymous().send(Server.repairs.summary(socket)) fails e and e.kind is :signed_out
    for action in Action.all {
      expect attempt(crew, anonymous(), action, socket) fails e and e.kind is :signed_out
    }
  })
}

test "a late Accept doesn't count for work that was sent back and done again meanwhile" {
  play(() => {
    crew = Crew()
    socket = socket_with_status(crew, :done)
    first_try = crew.seen(socket)
    attempt(crew, crew.mia, :send_back, socket)
    attempt(crew, crew.eli, :mark_done, socket)
    expect crew.mia.send(Server.sign_off.accept(first_try)) fails e
      and e.code == "changed_elsewhere"
    expect crew.summary(socket).status is :done
  })
}

test "of an Accept, a Send back and a Take back at the same moment, exactly one counts" {
  play(() => {
    crew = Crew()
    socket = socket_with_status(crew, :done)
    seen = crew.seen(socket)
    rivals = [
      (crew.mia, Server.sign_off.accept(seen)),
      (crew.mia, Server.sign_off.send_back(seen, "Loose.")),
      (crew.eli, Server.sign_off.take_back(seen)),
    ]

    simulate(only: [], () => {
      statuses = tasks.map_index(rivals.size, i => rivals[i].0.post_call(rivals[i].1).status())
      expect statuses.count(it => it == 200) == 1
      expect crew.summary(socket).status == (if statuses[0] == 200 { :accepted } else { :open })
    })
  })
}

test "a contractor who's made a manager can't accept their own repair" {
  play(() => {
    crew = Crew()
    socket = socket_with_status(crew, :done)
    crew.mia.send(Server.people.set_role(crew.eli_id, :manager))
    expect attempt(crew, crew.eli, :accept, socket) fails e
      and e.message == "You can't accept your own repair."
  })
}
