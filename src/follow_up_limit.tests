import server/scenarios
import ./crew { Crew }
import ./damage { Damage }
import ./main { play }
import ./readiness

with scenarios

fn holes_in_hall(crew: Crew, count: Int) -> List<Damage> {
  List.filled_by(count, id => crew.hole(crew.hall, id))
}

test "a contractor can't bury another's work under thousands of follow-ups" {
  set_time_limit(120s)
  play(() => {
    crew = Crew()
    expect crew.finish(crew.eli, crew.list_socket(), holes_in_hall(crew, 5_000)) fails e
      and e.kind is :invalid
    expect crew.mia.send(Server.readiness.one_room(crew.hall)).standing is :no_defects
  })
}

test "at 2,000 waiting follow-ups a contractor adds no more, until the manager settles one" {
  set_time_limit(120s)
  play(() => {
    crew = Crew()
    socket = crew.list_socket()
    own = crew.follow_up(crew.eli, socket, "Loose box", crew.hall, crew.eli_id)
    crew.finish(crew.eli, socket, holes_in_hall(crew, 1_999))
    crew.finish(crew.eli, own)
    expect crew.follow_up(crew.eli, own, "Hole", crew.hall, crew.pat_id) fails e
      and e.message.contains("too many follow-ups")

    // That goes for a repair that they once had, too.
    light = crew.list("Dead light", crew.hall, crew.eli_id)
    crew.give(light, crew.pat_id)
    expect crew.follow_up(crew.eli, light, "Hole", crew.hall, crew.pat_id) fails e
      and e.message.contains("too many follow-ups")

    // Nobody else is held up.
    _ = crew.follow_up(crew.pat, own + 1, "Nicked cable", crew.hall, crew.eli_id)
    crew.withdraw(crew.follow_up(crew.mia, own, "Hole", crew.hall, crew.pat_id))

    crew.accept(own)
    _ = crew.follow_up(crew.eli, own, "Hole", crew.hall, crew.pat_id)
  })
}
