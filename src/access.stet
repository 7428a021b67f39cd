// Who may see and do what. Queries and mutations get their rows from these functions, and don't
// test the caller themselves.
import calls
import server/backend { Tx, User }
import ./roles { Role }
import ./state { Repair, Room, State }

// Someone who is signed in. Only this module can make one, so no code can ask as someone else.
pub check Caller { pub readonly id: Text, pub readonly is_manager: Bool }

pub fn viewer(user: User) -> Caller {
  Caller { id: user.id, is_manager: user.role >= Role.manager.rank() }
}

// A mutation goes by its Tx, since that's who the rules are about.
pub fn actor(tx: Tx) -> Caller {
  Caller { id: tx.user_id, is_manager: tx.role >= Role.manager.rank() }
}

// `deed` finishes the sentence that anyone else is refused with.
pub fn manager(tx: Tx, deed: Str) -> Caller {
  caller = actor(tx)
  if not caller.is_manager { fail calls.forbidden("Only the site manager can {deed}.") }
  caller
}

// ## Rooms

pub fn rooms(db: State, _: Caller) -> List<(Text, Room)> { db.rooms.all().to_list() }

pub fn room(db: State, _: Caller, id: Str) -> Room {
  db.rooms.get(id) else fail calls.not_found("There's no such room. It may have been removed.")
}

// ## Seeing repairs
// Everyone sees all of them, since each trade has to know what the others are holding up.

pub fn repairs_in(db: State, _: Caller, room_id: Str) -> List<(Int, Repair)> {
  db.repairs.all_with_key(it => it.room, room_id).to_list()
}
