// These tests break each rule on purpose. The mutations never do, so nothing else would notice if
// one were weakened.
import ./state { Profile, Room }

// Mia is the manager. Anyone else is a contractor.
fn is_allowed(user_id: Str, make_edit: fn(edit State)) -> Bool {
  before = State {}
  role = if user_id == "mia" { Role.manager } else { Role.contractor }
  var after = copy before, tx = saved_state.fake_tx(user_id, Moment.epoch(), role.rank())
  make_edit(edit after)
  saved_state.run_rules(before, after, edit tx)
  tx.broken_rule is none
}

test "only a manager changes who is on the site" {
  pat = Profile { name: "Pat", trade: "Plasterer" }
  expect is_allowed("mia", db => db.profiles.put("pat", pat))
  expect not is_allowed(each("eli", "pat"), db => db.profiles.put("pat", pat))
}

test "only a manager changes the rooms" {
  attic = Room { name: "Attic", floor: "" }
  expect is_allowed("mia", db => db.rooms.put("attic", attic))
  expect not is_allowed("eli", db => db.rooms.put("attic", attic))
}
