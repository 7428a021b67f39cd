import calls { CallError, Seen }
import tasks
import test_tabs { css }
import server/scenarios { TestClient, kill, start, wait }
import ./crew { Crew, SocketAndWall, history_read_by }
import ./history
import ./main { play }
import ./repairs { Version }
import ./sign_off { Report }
import ./photos
import ./people

with scenarios

fn refusal(number: Int = 1) -> Text {
  "You've made 500 entries in #{number}'s history, so you can't add a note or take back “done”. You can still mark it done without a note."
}

fn is_at_limit(error: CallError, number: Int = 1) -> Bool {
  error.kind is :invalid and error.message == refusal(number)
}

fn add_notes(crew: Crew, person: TestClient, count: Int, number: Int = 1) {
  first = crew.summary(number).version.revision
  for revision in first..first + count {
    person.send(Server.history.add_note(Seen.of(Version { number, revision }), "Which wall?"))
  }
}

// A scene's measure of CPU time is too strict for a page of the longest notes, so
// test/large_site.py sends those.
test "a contractor can't fill a repair's page with notes, and can still finish it" with test_tabs {
  set_time_limit(5m)
  play(() => {
    crew = SocketAndWall().crew
    add_notes(crew, crew.eli, 499)
    crew.eli.send(Server.sign_off.mark_done(crew.seen(1), Report { note: "Rewired." }))
    expect add_notes(crew, crew.eli, 1) fails e and is_at_limit(e)
    expect crew.eli.send(Server.sign_off.take_back(crew.seen(1))) fails e and is_at_limit(e)

    tab = crew.mia.open_tab("/repairs/1")
    tab.type("Note", "That's enough.")
    tab.click("Add note")
    tab.click("Send back #1")
    tab.type("What does Eli still have to do?", "Loose.")
    tab.click("Send it back")
    expect tab.count(css(".timeline li")) == 503
    tab.close()

    with_note = Report { note: "Tightened.", follow_ups: [crew.hole(crew.hall)] }
    expect crew.eli.send(Server.sign_off.mark_done(crew.seen(1), with_note)) fails e
      and is_at_limit(e)
    expect crew.summary(1).status is :open and crew.repair_count() == 2
    crew.eli.send(Server.sign_off.mark_done(crew.seen(1), Report { ..with_note, note: "" }))
    expect crew.summary(1).status is :done and crew.summary(3).title == "Hole"

    crew.mia.send(Server.sign_off.send_back(crew.seen(1), "Still loose."))
    crew.give(1, crew.pat_id)
    add_notes(crew, crew.pat, 1)
    expect crew.summary(1).last_word == "Pat: Which wall?"
  })
}

test "each form says why it's refused, and keeps what was entered" with test_tabs {
  set_time_limit(5m)
  play(() => {
    crew = SocketAndWall().crew
    add_notes(crew, crew.eli, 500)
    tab = crew.eli.open_tab("/repairs/1")
    tab.type("Note", "One more.")
    tab.click("Add note")
    expect tab.texts(css(".form-error")) == [refusal()] and tab.value("Note") == "One more."

    tab.visit("/")
    tab.click("Mark done #1")
    tab.type("Note for the manager (optional)", "Rewired.")
    tab.click("It's done")
    expect tab.texts(css("dialog .form-error")) == [refusal()]
    tab.type("Note for the manager (optional)", " ")
    tab.click("It's done")

    wait(2s)
    tab.click("Not done yet #1")
    expect tab.has_text(css("#notices"), refusal())
    expect crew.summary(1).status is :done and crew.summary(1).version.revision == 502
  })
}

test "each contractor has 500 events of any kind on each repair, and a manager has no limit" {
  set_time_limit(5m)
  play(() => {
    crew = SocketAndWall().crew
    add_notes(crew, crew.mia, 501)
    add_notes(crew, crew.eli, 495)
    for _ in 0..2 {
      crew.finish(crew.eli, 1)
      crew.eli.send(Server.sign_off.take_back(crew.seen(1)))
    }

    add_notes(crew, crew.eli, 1)
    crew.give(1, crew.pat_id)
    add_notes(crew, crew.pat, 1)
    crew.give(1, crew.eli_id)
    kill()
    start([])
    expect add_notes(crew, crew.eli, 1) fails e and is_at_limit(e)

    crew.eli.send(Server.history.add_note(crew.seen(crew.list_socket()), "Which wall?"))
    crew.eli.send(Server.photos.add(1, photos.picture()))
    expect crew.follow_up(crew.eli, 1, "Hole", crew.hall, crew.pat_id) == 4
    crew.mia.send(Server.people.set_role(crew.eli_id, :manager))
    add_notes(crew, crew.eli, 1)
  })
}

test "listing a follow-up is one of a contractor's events on it, and not on its cause" {
  set_time_limit(5m)
  play(() => {
    crew = SocketAndWall.in_order().crew
    expect crew.follow_up(crew.eli, 1, "Loose box", crew.hall, crew.eli_id) == 3
    add_notes(crew, crew.eli, 499, number: 3)
    expect add_notes(crew, crew.eli, 1, number: 3) fails e and is_at_limit(e, number: 3)
    add_notes(crew, crew.eli, 1)
    crew.finish(crew.eli, 3)
    expect crew.summary(3).status is :done
  })
}

test "a follow-up still adds its wait to a repair on which its contractor has reached the limit" {
  set_time_limit(5m)
  play(() => {
    crew = SocketAndWall.in_order().crew
    crew.give(2, crew.eli_id)
    add_notes(crew, crew.eli, 500, number: 2)
    expect add_notes(crew, crew.eli, 1, number: 2) fails e and is_at_limit(e, number: 2)
    crew.finish(crew.eli, 1, [crew.hole(crew.kitchen)])
    expect crew.waits_of(2) == [1, 3]
    expect history_read_by(crew.mia, 2).last() == "Eli made it wait for #3"
  })
}

test "the limit is the last reason given, after the person, the status, being held and a stale screen" {
  set_time_limit(5m)
  play(() => {
    crew = SocketAndWall().crew
    older = crew.seen(1)
    add_notes(crew, crew.eli, 500)
    with_note = Report { note: "Rewired." }
    expect crew.eli.send(Server.sign_off.mark_done(older, with_note)) fails e
      and e.code == "changed_elsewhere"
    expect crew.eli.send(Server.history.add_note(older, "Which wall?")) fails e
      and e.code == "changed_elsewhere"

    crew.set_waits(1, [2])
    expect crew.eli.send(Server.sign_off.mark_done(older, with_note)) fails e
      and e.message.starts_with("#1 can't be marked done yet.")
    expect crew.pat.send(Server.sign_off.mark_done(older, with_note)) fails e
      and e.message == "Only its own contractor can say if a repair is done."
    expect crew.eli.send(Server.sign_off.take_back(older)) fails e
      and e.message == "That repair is open at the moment."
  })
}

test "notes that are sent at the same moment don't get past the limit" {
  set_time_limit(5m)
  play(() => {
    crew = SocketAndWall().crew
    add_notes(crew, crew.eli, 499)
    rivals = [500, 500, 501, 502].map(
      revision => Server.history.add_note(Seen.of(Version { number: 1, revision }), "Which wall?")
    )

    statuses = tasks.map_index(rivals.size, i => crew.eli.post_call(rivals[i]).status())
    expect statuses.count(it => it == 200) == 1 and crew.summary(1).version.revision == 501
  })
}
