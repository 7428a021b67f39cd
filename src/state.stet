// What the server saves, and the rules that it follows. Rows are held in memory, and each change is
// synced to a log on disk before the reply is sent.
import server/members
import server/saved_state
import server/store
import ../share/wording { Floor, RoomName, Trade, UserName }
import ./roles { Role }
import ./rules

pub data Profile { name: UserName, trade: Trade }
pub data Room { name: RoomName, floor: Floor }

pub type State {
  pub profiles: store.Table<Text, Profile> = store.Table(),  // by account id
  pub rooms: store.Table<Text, Room> = store.Table(),  // by id, which is in the order of adding
}

pub State is store.Tables

pub const database = saved_state.Database<State>.new()

// Users sign in with an email address that they've shown is theirs. Their session is in a cookie.
pub const store_options: saved_state.Options = saved_state.Options {
  members: members.Options {
    token_transport: :cookie,
    names: :confirmed_emails,
    // So that a manager who leaves can be removed by another.
    top_role: Role.manager.rank(),
  },
}

pub State is saved_state.Stored {
  keeps_members = true
  keeps_jobs = true
  staff_role = Role.manager.rank()  // The lowest rank for an export that takes `Staff`.

  // This runs after every change, whichever mutation made it. If a rule is broken, nothing is
  // saved.
  fn rules(before: State, after: State, edit tx: saved_state.Tx) {
    // A new table won't compile until it's listed here, as a reminder to give it a rule.
    State { profiles: _, rooms: _ } = after

    rules.for_the_site(before, after, edit tx)
  }
}
