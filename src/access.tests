import server/access_test { Customer }
import server/scenarios { anonymous }
import server/two_worlds
import ./account { signed_in }
import ./main { play }
import ./people { NameTag, invited }

// This fails if a user can see or change what's another's, or use what's only for staff. It finds
// each export by itself, so keep it when you replace the example. If the app is meant to share
// something, list that here.
test "each route keeps users apart" with scenarios {
  set_time_limit(5m)
  access_test.run(play, set_up_users, [
    :shared("/_calls/reset/*"),
    :shared("/_calls/rooms/list"),
    :shared("/_calls/rooms/one"),
    :shared("/_calls/repairs/*"),
    :shared("/_calls/listing/choices"),
  ])
}

// The test above lets a `:shared` route send anything. This one plays a scene twice, changing only
// a secret, and fails if any route then sends an outsider something different. Copy it for each
// thing that your app hides, such as a private title or a bid.
test "only managers can tell what someone's email address is" with scenarios {
  set_time_limit(5m)
  two_worlds.run(play, worlds => {
    (mia, (eli, _)) = (signed_in("mia"), invited("Eli"))
    ann = NameTag { name: "Ann", trade: "Tiler" }
    _ = worlds.secretly_either(
      owner: mia,
      outsiders: [eli, anonymous()],
      () => mia.post_call(Server.people.invite(ann, "ann@example.com", :contractor)),
      () => mia.post_call(Server.people.invite(ann, "amy@example.com", :contractor)),
    )
  })
}

// This is called for each of two users, on one server. If the test can't make an export work, it
// prints a line to add here, and a release waits for that.
fn set_up_users(name: Str) -> Customer {
  ((user, _), (signed_out, _), mia) = (invited(name), invited("old-{name}"), signed_in("mia"))
  expect signed_out.post("/_calls/sign_out", "").status() == 204
  (leaver, leaver_id) = invited("left-{name}", role: :manager)
  Customer {
    people: [user],
    staff: [copy mia],
    staff_only: ["/_calls/people/*", "/_calls/rooms/add", "/_calls/listing/add_defect"],
    refused: [(signed_out, "/_calls/account/me")],
    leavers: [(leaver, mia.new_call(Server.people.set_disabled(leaver_id, true)))],
  }
}
