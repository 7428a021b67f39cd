import test_tabs { css }
import server/scenarios
import ./chains
import ./crew { Crew }
import ./history
import ./main { play }
import ./people { invited }
import ./photos

with scenarios

fn tallies(crew: Crew) -> List<Text> {
  crew.mia.send(Server.chains.knock_ons()).map(it => "{it.caused_by} to {it.left_for}: {it.total}")
}

test "a contractor records their own damage on a repair that they once had, and can do no more"
    with test_tabs {
  play(() => {
    crew = Crew()
    ((bo, bo_id), (cy, _)) = (invited("Bo"), invited("Cy"))
    crew.give(crew.list_socket(), bo_id)
    tab = crew.eli.open_tab("/repairs/1")
    expect tab.texts(css("main button")) == ["Record a follow-up"]
    tab.click("Record a follow-up")
    expect not tab.is_visible("Who caused it?")
    tab.type("What's wrong?", "Hole")
    tab.type("Contractor", crew.pat_id)
    tab.click("Add to the list")
    expect crew.summary(2).ancestry?.origin.number == 1 and tallies(crew) == ["Eli to Pat: 1"]

    expect crew.finish(crew.eli, 1) fails e and e.kind is :forbidden
    expect crew.eli.send(Server.history.add_note(crew.seen(1), "Not mine.")) fails e
      and e.kind is :forbidden
    expect crew.eli.send(Server.photos.add(1, photos.picture())) fails e and e.kind is :forbidden
    expect crew.follow_up(cy, 1, "Hole", crew.kitchen, crew.pat_id) fails e and e.kind is :forbidden

    finishing = bo.open_tab("/")
    finishing.click("Mark done #1")
    finishing.click("Add a follow-up")
    finishing.type("What needs fixing now?", "Scuff")
    finishing.type("Contractor", crew.pat_id)
    finishing.click("It's done")
    expect crew.summary(3).title == "Scuff"
    expect crew.mia.open_tab("/follow-ups").texts(css("tbody tr > *"))
      == ["Eli", "Pat", "1", "1", "Bo", "Pat", "1", "1"]
  })
}

test "a manager's follow-up isn't counted against a contractor who has only just been given the repair" {
  play(() => {
    crew = Crew()
    crew.give(crew.list_socket(), invited("Bo").1)
    expect crew.follow_up(crew.mia, 1, "Hole", crew.kitchen, crew.pat_id) fails e
      and e.kind is :invalid
    expect tallies(crew).is_empty()
  })
}
