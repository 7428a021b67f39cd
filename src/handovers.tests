import calls { Edit }
import tasks
import test_tabs { css }
import server/scenarios { becomes_true }
import ./chains
import ./follow_ups
import ./listing { WorkOrder }
import ./crew { Crew }
import ./history
import ./main { play }
import ./people { NameTag, invited }
import ./photos

import server/private_rows { Private }
import ./state { Cause, Deed, Event, Profile, Repair, Work }

with scenarios

test "a repair that goes round names each of its contractors once" {
  var db = site_with([:listed, :edited])
  expect contractors(db, 1) == ["bo"] and not has_changed_hands(db, 1)
  db = site_with([
    :listed, :handed_over("eli", "cy"), :handed_over("cy", "eli"), :handed_over("eli", "bo"),
  ])
  expect contractors(db, 1) == ["bo", "cy", "eli"]
    and has_changed_hands(db, 1)
    and not has_gap(db, 1)
}

test "a first contractor whom an earlier release didn't save is known by any trace of theirs" {
  var db = site_with([:listed, :edited, :reassigned("bo")])
  expect contractors(db, 1) == ["bo"] and has_changed_hands(db, 1) and has_gap(db, 1)

  // A trace on another repair shows nothing about this one.
  number = each(1, 2)
  cause = Cause { repair: number, contractor_id: "eli", origin: number }
  match each(0..3) {
    0 => db.history.put((number, 2), Event { at: Moment.epoch(), by: "eli", deed: :marked_done })
    1 => db.notes.put((number, 2), Private("eli", "Which wall?"))
    else => db.repairs.put(3, Repair { work: work_for("pat"), cause, status: :withdrawn })
  }

  expect has_had(db, 1, "eli") == (number == 1)
  expect not has_had(db, 1, "mia") and not has_had(db, 1, "pat")
}

// Repair 1 is now Bo's, and Mia did each of these to it.
fn site_with(deeds: [Deed]) -> State {
  var db = State {}
  for name in ["bo", "cy", "eli", "mia", "pat"] {
    db.profiles.put(name, Profile { name, trade: "" })
  }

  db.repairs.put(1, Repair { work: work_for("bo"), cause: none, revision: deeds.size })
  for i, deed in deeds {
    db.history.put((1, i + 1), Event { at: Moment.epoch(), by: "mia", deed })
  }

  db
}

fn work_for(contractor_id: Str) -> Work {
  Work { title: "Dead socket", description: "", room_id: "hall", contractor_id, due: none }
}

// ## Who is blamed for damage

fn tallies(crew: Crew) -> List<Text> {
  crew.mia.send(Server.chains.knock_ons()).map(it => "{it.caused_by} to {it.left_for}: {it.total}")
}

test "a contractor records their own damage on a repair that they once had, and can do no more"
    with test_tabs {
  play(() => {
    crew = Crew()
    ((bo, bo_id), (cy, _)) = (invited("Bo"), invited("Cy"))
    crew.give(crew.list_socket(), bo_id)
    tab = crew.eli.open_tab("/repairs/1")
    expect tab.texts(css("main button")) == ["Record a follow-up"]
    tab.click("Record a follow-up")
    expect not tab.is_visible("Who caused it?")
    tab.type("What's wrong?", "Hole")
    tab.type("Contractor", crew.pat_id)
    tab.click("Add to the list")
    expect crew.summary(2).ancestry?.origin.number == 1 and tallies(crew) == ["Eli to Pat: 1"]

    expect crew.finish(crew.eli, 1) fails e and e.kind is :forbidden
    expect crew.eli.send(Server.history.add_note(crew.seen(1), "Not mine.")) fails e
      and e.kind is :forbidden
    expect crew.eli.send(Server.photos.add(1, photos.picture())) fails e and e.kind is :forbidden
    expect crew.follow_up(cy, 1, "Hole", crew.kitchen, crew.pat_id) fails e and e.kind is :forbidden

    finishing = bo.open_tab("/")
    finishing.click("Mark done #1")
    finishing.click("Add a follow-up")
    finishing.type("What needs fixing now?", "Scuff")
    finishing.type("Contractor", crew.pat_id)
    finishing.click("It's done")
    expect crew.summary(3).title == "Scuff"
    expect crew.mia.open_tab("/follow-ups").texts(css("tbody tr > *"))
      == ["Eli", "Pat", "1", "1", "Bo", "Pat", "1", "1"]
  })
}

test "a manager's follow-up isn't counted against a contractor who has only just been given the repair" {
  play(() => {
    crew = Crew()
    crew.give(crew.list_socket(), invited("Bo").1)
    expect crew.follow_up(crew.mia, 1, "Hole", crew.kitchen, crew.pat_id) fails e
      and e.kind is :invalid
    expect tallies(crew).is_empty()
  })
}

test "a manager is asked who caused the damage only once the repair has changed hands"
    with test_tabs {
  play(() => {
    crew = Crew()
    ((_, bo_id), (_, cy_id)) = (invited("Bo"), invited("Cy"))
    tab = crew.mia.open_tab("/repairs/{crew.list_socket()}")
    tab.click("Record a follow-up")
    expect tab.count(css("[name=blamed_id]")) == 0
    tab.type("What's wrong?", "Hole")
    tab.type("Contractor", crew.pat_id)
    tab.click("Add to the list")
    expect tallies(crew) == ["Eli to Pat: 1"]

    crew.give(1, bo_id)
    crew.mia.send(Server.people.set_disabled(crew.eli_id, true))
    tab.click("Record a follow-up")
    expect tab.texts(css("[name=blamed_id] option"))
      == ["Choose whom it's counted against", "Eli, Electrician", "Bo"]
    expect tab.value("Who caused it?") == ""
    tab.type("What's wrong?", "Scuff")
    tab.type("Contractor", crew.pat_id)
    tab.click("Add to the list")
    expect tab.count(css(".field-error")) == 1
    refused: List<Text?> = [none, "", cy_id]
    for id in refused {
      expect crew.mia.send(Server.follow_ups.record(1, crew.hole(crew.kitchen).order, id)) fails e
        and e.kind is :invalid
    }

    tab.type("Who caused it?", crew.eli_id)
    tab.click("Add to the list")
    expect crew.summary(3).title == "Scuff" and tallies(crew) == ["Eli to Pat: 2"]
    tab.click("Record a follow-up")
    expect tab.value("Who caused it?") == ""
  })
}

test "if a repair changes hands while the form is open, the manager has to say who caused the damage"
    with test_tabs {
  play(() => {
    crew = Crew()
    (_, bo_id) = invited("Bo")
    tab = crew.mia.open_tab("/repairs/{crew.list_socket()}")
    tab.click("Record a follow-up")
    tab.type("What's wrong?", "Hole")
    tab.type("Contractor", crew.pat_id)
    tab.set_network(:late_request(2s))
    tab.click("Add to the list")
    crew.give(1, bo_id)
    expect becomes_true(15s, () => tab.has_text(css("body"), "Say who caused the damage."))
    expect tallies(crew).is_empty()

    tab.set_network(:ok)
    expect becomes_true(15s, () => tab.is_visible("Who caused it?"))
    tab.type("Who caused it?", bo_id)
    tab.click("Add to the list")
    expect crew.summary(2).title == "Hole" and tallies(crew) == ["Bo to Pat: 1"]
  })
}

test "someone who has since been promoted or withdrawn can still be named" {
  play(() => {
    crew = Crew()
    crew.mia.send(
      Server.people.invite(NameTag { name: "Jo", trade: "" }, "jo@example.com", :contractor)
    )
    jo_id = people.id_of(crew.mia, "jo")
    crew.give(crew.list("Dead socket", crew.kitchen, jo_id), crew.eli_id)
    crew.mia.send(Server.people.withdraw(jo_id))
    crew.mia.send(Server.people.set_role(crew.eli_id, :manager))
    offered = crew.mia.send(Server.follow_ups.suspects(1))?.choices else panic("Mia is asked")
    for choice in offered {
      _ = crew.mia.send(Server.follow_ups.record(1, crew.hole(crew.kitchen).order, choice.id))
    }

    expect tallies(crew) == ["Eli to Pat: 1", "Jo to Pat: 1"]

    // Eli is now asked as any manager is, but not about what's sent with his own "done".
    expect crew.eli.send(Server.follow_ups.record(1, crew.hole(crew.kitchen).order)) fails e
      and e.kind is :invalid
    crew.finish(crew.eli, 1, [crew.hole(crew.kitchen)])
    expect tallies(crew) == ["Eli to Pat: 2", "Jo to Pat: 1"]
  })
}

test "neither of a repair's contractors can put damage down to the other" {
  play(() => {
    crew = Crew()
    crew.give(crew.list_socket(), crew.pat_id)
    for (person, other_id) in [(crew.eli, crew.pat_id), (crew.pat, crew.eli_id)] {
      expect person.send(
        Server.follow_ups.record(1, crew.hole(crew.kitchen).order, other_id)
      ) fails e and e.kind is :forbidden
    }

    expect tallies(crew).is_empty()
  })
}

test "follow-ups that race with a reassignment are never counted against the new contractor" {
  play(() => {
    crew = Crew()
    order = crew.mia.send(Server.listing.order_of(crew.list_socket()))
    given = WorkOrder { ..order, contractor_id: crew.pat_id }
    rivals = [
      crew.mia.new_call(Server.follow_ups.record(1, crew.hole(crew.kitchen).order)),
      crew.mia.new_call(Server.listing.change(1, Edit.of(order, given))),
      crew.eli.new_call(Server.follow_ups.record(1, crew.hole(crew.kitchen).order)),
    ]

    simulate(only: [], () => {
      statuses = tasks.map_index(rivals.size, i => rivals[i].send().status())
      expect statuses is [200 | 400, 200, 200]
      expect tallies(crew) == ["Eli to Pat: {if statuses[0] == 200 { 2 } else { 1 }}"]
    })
  })
}

test "a follow-up's page says whom it's counted against, whichever repairs change hands later"
    with test_tabs {
  play(() => {
    crew = Crew()
    (bo, bo_id) = invited("Bo")
    _ = crew.mia.send(Server.follow_ups.record(crew.list_socket(), crew.hole(crew.kitchen).order))
    for number in [1, 2] { crew.give(number, bo_id) }
    expect bo.open_tab("/repairs/1").texts(css("hgroup .facts > *")) == ["Open", "Kitchen", "Bo"]
    expect bo.open_tab("/repairs/2").texts(css("hgroup .facts > *"))
      == ["Open", "Kitchen", "Bo", "Counted against Eli, Electrician"]
  })
}
