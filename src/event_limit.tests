import calls { CallError, Seen }
import test_tabs { css }
import server/scenarios { TestClient }
import ./crew { Crew, SocketAndWall }
import ./history
import ./listing { WorkOrder }
import ./main { play }
import ./register
import ./repairs { Version }
import ./sign_off { Damage, Report }

with scenarios

const refusal = "You've made 500 entries in #1's history, so you can't add a note or take back “done”. You can still mark it done without a note."

fn is_at_limit(error: CallError) -> Bool { error.kind is :invalid and error.message == refusal }

fn add_notes(crew: Crew, person: TestClient, count: Int, note: Str = "Which wall?") {
  first = crew.summary(1).version.revision
  for revision in first..first + count {
    person.send(Server.history.add_note(Seen.of(Version { number: 1, revision }), note))
  }
}

fn repair_count(crew: Crew) -> Int { crew.mia.send(Server.register.lines()).size }

fn hole(crew: Crew) -> Damage {
  Damage {
    id: 0,
    order: WorkOrder { title: "Hole", room_id: crew.hall, contractor_id: crew.pat_id },
  }
}

test "a contractor can't fill a repair's page with notes, and can still finish it" with test_tabs {
  set_time_limit(5m)
  play(() => {
    (crew, longest) = (SocketAndWall().crew, "🧱".repeat(2_000))
    add_notes(crew, crew.eli, 499, longest)
    crew.eli.send(Server.sign_off.mark_done(crew.seen(1), Report { note: longest }))
    expect add_notes(crew, crew.eli, 1) fails e and is_at_limit(e)
    expect crew.eli.send(Server.sign_off.take_back(crew.seen(1))) fails e and is_at_limit(e)

    tab = crew.mia.open_tab("/repairs/1")
    tab.type("Note", "That's enough.")
    tab.click("Add note")
    tab.click("Send back #1")
    tab.type("What does Eli still have to do?", "Loose.")
    tab.click("Send it back")
    expect tab.count(css(".timeline li")) == 503
    tab.close()

    with_note = Report { note: "Tightened.", follow_ups: [hole(crew)] }
    expect crew.eli.send(Server.sign_off.mark_done(crew.seen(1), with_note)) fails e
      and is_at_limit(e)
    expect crew.summary(1).status is :open and repair_count(crew) == 2
    crew.eli.send(Server.sign_off.mark_done(crew.seen(1), Report { ..with_note, note: "" }))
    expect crew.summary(1).status is :done and crew.summary(3).title == "Hole"

    crew.mia.send(Server.sign_off.send_back(crew.seen(1), "Still loose."))
    crew.give(1, crew.pat_id)
    add_notes(crew, crew.pat, 1)
    expect crew.summary(1).last_word == "Pat: Which wall?"
  })
}
