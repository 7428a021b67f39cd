// The rooms of the site, which a manager keeps.
import calls { Edit }
import server/backend { Tx }
import ../share/wording { Floor, name_key, RoomName }
import ./access { Caller }
import ./saved_text
import ./state { Room, State }

pub data RoomDetails { name: RoomName, floor: Floor }

pub fn details_of(room: Room) -> RoomDetails {
  RoomDetails { name: RoomName.of(room.name) else saved_text.stand_in, floor: room.floor }
}

export mutation add(edit db: State, edit tx: Tx, details: RoomDetails) -> Text {
  caller = access.manager(tx, "add a room")
  id = tx.new_id()
  check_name_is_free(db, caller, id, details.name)
  db.rooms.insert(id, Room { name: details.name, floor: details.floor })
  id
}

export mutation rename(
  edit db: State,
  edit tx: Tx,
  id: Text,
  changes: Edit<RoomDetails>,
) -> RoomDetails {
  caller = access.manager(tx, "rename a room")
  details = changes.over(details_of(access.room(db, caller, id)))
  check_name_is_free(db, caller, id, details.name)
  db.rooms.put(id, Room { name: details.name, floor: details.floor })
  details
}

export mutation remove(edit db: State, edit tx: Tx, id: Text) {
  _ = access.manager(tx, "remove a room")
  if db.repairs.count_by(it => it.room, id) > 0 {
    fail calls.invalid("That room has repairs on record, so it can't be removed.")
  }

  db.rooms.remove(id)
}

// A repair shows only its room's name, so two floors can't each have a "Bathroom".
fn check_name_is_free(db: State, caller: Caller, id: Str, name: Str) {
  key = name_key(name)
  for (other_id, other) in access.rooms(db, caller) {
    if other_id != id and name_key(other.name) == key {
      fail calls.invalid("There's already a room called {other.name}.", field: "name")
    }
  }
}
