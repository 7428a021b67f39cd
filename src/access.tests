import server/access_test { Customer }
import server/scenarios { TestClient, anonymous }
import server/two_worlds
import ./account { signed_in }
import ./crew { Crew, change_by, seen_by }
import ./damage { Damage }
import ./listing { WorkOrder }
import ./main { play }
import ./people { NameTag, invited }
import ./rooms { RoomDetails }
import ./sign_off { Report }
import ./repairs
import ./history
import ./photos
import ./follow_ups
import ./waits

// This fails if a user can see or change what's another's, or use what's only for staff. It finds
// each export by itself, so a new one that's meant for everyone has to be listed here.
test "each route keeps users apart" with scenarios {
  set_time_limit(5m)
  access_test.run(play, set_up_users, [
    :shared("/_calls/reset/*"),
    :shared("/_calls/readiness/*"),
    :shared("/_calls/repairs/*"),
    :shared("/_calls/chains/*"),
    :shared("/_calls/listing/choices"),
    :shared("/_calls/register/lines"),
    :shared("/punch-list.csv"),
    :shared("/_calls/photos/of_repair"),
    :shared("/photos/*"),
    :shared("/_calls/follow_ups/suspects"),
    :shared("/_calls/follow_ups/counted_against"),
    :shared("/_calls/waits/of_repair"),
    :shared("/_calls/waits/offer"),
    // A follow-up can be in any room, and is usually for another trade.
    :shared_input("POST /_calls/follow_ups/record", "room_id"),
    :shared_input("POST /_calls/follow_ups/record", "contractor_id"),
    :shared("/_calls/history/of_repair"),
    :shared("/_calls/listing/order_of"),
    :shared_input("POST /_calls/sign_off/mark_done", "room_id"),
    :shared_input("POST /_calls/sign_off/mark_done", "contractor_id"),
    // It can wait for any contractor's repair.
    :shared_input("POST /_calls/follow_ups/record", "waits_for"),
    :shared_input("POST /_calls/sign_off/mark_done", "waits_for"),
  ])
}

// The test above lets a `:shared` route send anything. This one plays a scene twice, changing only
// a secret, and fails if any route then sends an outsider something different.
test "only managers can tell what someone's email address is" with scenarios {
  set_time_limit(5m)
  two_worlds.run(play, worlds => {
    (mia, (eli, eli_id)) = (signed_in("mia"), invited("Eli"))
    work_through_a_repair(mia, eli, eli_id, "Eli")
    ann = NameTag { name: "Ann", trade: "Tiler" }
    _ = worlds.secretly_either(
      owner: mia,
      outsiders: [eli, anonymous()],
      () => mia.post_call(Server.people.invite(ann, "ann@example.com", :contractor)),
      () => mia.post_call(Server.people.invite(ann, "amy@example.com", :contractor)),
    )
  })
}

test "no other contractor can tell why a repair was sent back" with scenarios {
  set_time_limit(5m)
  two_worlds.run(play, worlds => {
    crew = Crew()
    work_through_a_repair(crew.mia, crew.pat, crew.pat_id, "Pat")
    socket = crew.list_socket()
    crew.finish(crew.eli, socket)
    seen = crew.seen(socket)
    _ = worlds.secretly_either(
      owner: crew.mia,
      outsiders: [crew.pat, anonymous()],
      () => crew.mia.post_call(Server.sign_off.send_back(seen, "Sloppy.")),
      () => crew.mia.post_call(Server.sign_off.send_back(seen, "Nearly there.")),
    )
    _ = crew.pat.send(Server.repairs.summary(socket))
  })
}

// This is called for each of two users, on one server. If the test can't make an export work, it
// prints a line to add here, and a release waits for that.
fn set_up_users(name: Str) -> Customer {
  ((user, user_id), (signed_out, _), mia) = (invited(name), invited("old-{name}"), signed_in("mia"))
  expect signed_out.post("/_calls/sign_out", "").status() == 204
  (leaver, leaver_id) = invited("left-{name}", role: :manager)
  work_through_a_repair(mia, user, user_id, name)
  Customer {
    people: [user],
    staff: [copy mia],
    staff_only: only_for_managers,
    refused: [(signed_out, "/_calls/account/me")],
    leavers: [(leaver, mia.new_call(Server.people.set_disabled(leaver_id, true)))],
  }
}

const only_for_managers: List<Text> = [
  "/_calls/people/*",
  "/_calls/rooms/*",
  "/_calls/listing/change",
  "/_calls/listing/add_defect",
  "/_calls/sign_off/accept",
  "/_calls/sign_off/send_back",
  "/_calls/sign_off/withdraw",
  "/_calls/sign_off/reopen",
  "/_calls/waits/change",
]

// Shows the tests a call of each kind that works, since they can't guess a repair's version.
pub fn work_through_a_repair(
  mia: TestClient,
  contractor: TestClient,
  contractor_id: Str,
  name: Str,
) {
  mate = NameTag { name: "mate-{name}", trade: "" }
  mia.send(Server.people.invite(mate, account.address_of(mate.name), :contractor))
  mia.send(Server.people.invite_again(people.id_of(mia, mate.name)))

  room = RoomDetails { name: "Room of {name}", floor: "" }
  room_id = mia.send(Server.rooms.add(room))
  _ = mia.send(Server.rooms.rename(room_id, calls.Edit.of(room, RoomDetails {
    ..room,
    floor: "Top",
  })))

  order = WorkOrder { title: "Crack", room_id, contractor_id }
  number = mia.send(Server.listing.add_defect(order))
  change_by(mia, number, it => { it.title = "Long crack" })
  contractor.send(Server.photos.add(number, photos.picture()))
  follow_up =
    contractor.send(Server.follow_ups.record(number, order, Text(contractor_id), [number]))
  _ = mia.send(Server.waits.change(follow_up, calls.Edit.of([number], [])))
  contractor.send(Server.history.add_note(seen_by(contractor, number), "Which wall?"))
  mia.send(Server.sign_off.withdraw(seen_by(mia, number), "Listed twice."))
  mia.send(Server.sign_off.reopen(seen_by(mia, number), "No, it wasn't."))
  contractor.send(Server.sign_off.mark_done(seen_by(contractor, number), Report {}))
  contractor.send(Server.sign_off.take_back(seen_by(contractor, number)))
  contractor.send(Server.sign_off.mark_done(seen_by(contractor, number), Report {}))
  mia.send(Server.sign_off.send_back(seen_by(mia, number), "Still there, {name}."))
  report = Report { note: "Filled by {name}.", follow_ups: [Damage { id: 1, order }] }
  contractor.send(Server.sign_off.mark_done(seen_by(contractor, number), report))
  mia.send(Server.sign_off.accept(seen_by(mia, number)))

  // The first photo is evidence by now, so this leaves one that its contractor can remove.
  another = mia.send(Server.listing.add_defect(order))
  contractor.send(Server.photos.add(another, photos.picture()))
}
