import test_tabs { css }
import server/scenarios
import ./chains
import ./crew { Crew }
import ./history
import ./main { play }
import ./people { invited }
import ./photos

import server/private_rows { Private }
import ./state { Cause, Deed, Event, Repair, Work }

with scenarios

test "a repair that goes round names each of its contractors once" {
  var db = site_with([:listed, :edited])
  expect contractors(db, 1).size == 0 and has_had(db, 1, "bo") and not has_had(db, 1, "eli")
  db = site_with([
    :listed, :handed_over("eli", "cy"), :handed_over("cy", "eli"), :handed_over("eli", "bo"),
  ])
  expect contractors(db, 1) == Set.of<Text>(["eli", "cy", "bo"])
}

test "a first contractor whom an earlier release didn't save is known by any trace of theirs" {
  var db = site_with([:listed, :edited, :reassigned("bo")])
  expect contractors(db, 1) == Set.of<Text>(["bo"])

  // A trace on another repair shows nothing about this one.
  number = each(1, 2)
  cause = Cause { repair: number, contractor_id: "eli", origin: number }
  match each(0..3) {
    0 => db.history.put((number, 2), Event { at: Moment.epoch(), by: "eli", deed: :marked_done })
    1 => db.notes.put((number, 2), Private("eli", "Which wall?"))
    else => db.repairs.put(3, Repair { work: work_for("pat"), cause, status: :withdrawn })
  }

  expect has_had(db, 1, "eli") == (number == 1)
  expect not has_had(db, 1, "mia") and not has_had(db, 1, "pat")
}

// Repair 1 is now Bo's, and Mia did each of these to it.
fn site_with(deeds: [Deed]) -> State {
  var db = State {}
  db.repairs.put(1, Repair { work: work_for("bo"), cause: none, revision: deeds.size })
  for i, deed in deeds {
    db.history.put((1, i + 1), Event { at: Moment.epoch(), by: "mia", deed })
  }

  db
}

fn work_for(contractor_id: Str) -> Work {
  Work { title: "Dead socket", description: "", room_id: "hall", contractor_id, due: none }
}

// ## Who is blamed for damage

fn tallies(crew: Crew) -> List<Text> {
  crew.mia.send(Server.chains.knock_ons()).map(it => "{it.caused_by} to {it.left_for}: {it.total}")
}

test "a contractor records their own damage on a repair that they once had, and can do no more"
    with test_tabs {
  play(() => {
    crew = Crew()
    ((bo, bo_id), (cy, _)) = (invited("Bo"), invited("Cy"))
    crew.give(crew.list_socket(), bo_id)
    tab = crew.eli.open_tab("/repairs/1")
    expect tab.texts(css("main button")) == ["Record a follow-up"]
    tab.click("Record a follow-up")
    expect not tab.is_visible("Who caused it?")
    tab.type("What's wrong?", "Hole")
    tab.type("Contractor", crew.pat_id)
    tab.click("Add to the list")
    expect crew.summary(2).ancestry?.origin.number == 1 and tallies(crew) == ["Eli to Pat: 1"]

    expect crew.finish(crew.eli, 1) fails e and e.kind is :forbidden
    expect crew.eli.send(Server.history.add_note(crew.seen(1), "Not mine.")) fails e
      and e.kind is :forbidden
    expect crew.eli.send(Server.photos.add(1, photos.picture())) fails e and e.kind is :forbidden
    expect crew.follow_up(cy, 1, "Hole", crew.kitchen, crew.pat_id) fails e and e.kind is :forbidden

    finishing = bo.open_tab("/")
    finishing.click("Mark done #1")
    finishing.click("Add a follow-up")
    finishing.type("What needs fixing now?", "Scuff")
    finishing.type("Contractor", crew.pat_id)
    finishing.click("It's done")
    expect crew.summary(3).title == "Scuff"
    expect crew.mia.open_tab("/follow-ups").texts(css("tbody tr > *"))
      == ["Eli", "Pat", "1", "1", "Bo", "Pat", "1", "1"]
  })
}

test "a manager's follow-up isn't counted against a contractor who has only just been given the repair" {
  play(() => {
    crew = Crew()
    crew.give(crew.list_socket(), invited("Bo").1)
    expect crew.follow_up(crew.mia, 1, "Hole", crew.kitchen, crew.pat_id) fails e
      and e.kind is :invalid
    expect tallies(crew).is_empty()
  })
}
