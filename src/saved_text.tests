import json
import server/scenarios
import ./crew { Crew }
import ./main { play }
import ./people
import ./rooms
import ./sign_off { Report }
import ./state { Profile, Room, State }

// The page wouldn't send these, so they're posted by hand. TEXT stands for what was typed.
fn calls_with_text(crew: Crew) -> List<(Text, Text)> {
  order = `{"title":TEXT,"room_id":"ROOM","contractor_id":"WHO"}`
    .replace("ROOM", crew.hall)
    .replace("WHO", crew.pat_id)
  [
    ("sign_off/send_back", `{"seen":{"number":1,"revision":2},"reason":TEXT}`),
    ("sign_off/withdraw", `{"seen":{"number":1,"revision":3},"reason":TEXT}`),
    ("sign_off/reopen", `{"seen":{"number":1,"revision":4},"reason":TEXT}`),
    ("history/add_note", `{"seen":{"number":1,"revision":5},"note":TEXT}`),
    ("listing/add_defect", `{"order":ORDER}`.replace("ORDER", order)),
    ("follow_ups/record", `{"caused_by":1,"order":ORDER}`.replace("ORDER", order)),
    ("rooms/add", `{"details":{"name":TEXT,"floor":""}}`),
    ("people/invite", `{"tag":{"name":TEXT,"trade":""},"email":"jo@example.com","role":"manager"}`),
  ]
}

test "the server refuses a reason, a title or a name that's only a zero-width space"
    with scenarios {
  play(() => {
    crew = Crew()
    crew.finish(crew.eli, crew.list_socket())
    for (name, body) in calls_with_text(crew) {
      for (text, status) in [("\u{200b}", 400), ("\u{200b}A", 200)] {
        reply = crew.mia.post("/_calls/{name}", body.replace("TEXT", json.encode(text)))
        expect reply.status() == status
      }
    }
  })
}

test "a repair that's marked done with a note that shows nothing has no note" with scenarios {
  play(() => {
    crew = Crew()
    socket = crew.list_socket()
    crew.eli.send(Server.sign_off.mark_done(crew.seen(socket), Report { note: "\u{200b}" }))
    expect crew.summary(socket).status is :done and crew.summary(socket).last_word is none
  })
}

test "a name that the first release saved with nothing to read has a stand-in" {
  var db = State {}
  db.profiles.put("jo", Profile { name: "\u{200b}", trade: "" })
  expect people.name_tag(db, "jo").name == "(blank)"
  expect rooms.details_of(Room { name: "\u{200b}", floor: "" }).name == "(blank)"
}
