// Which rooms are worth inspecting, and what's holding up the rest.
import server/backend { User }
import ../share/status { Status }
import ./access { Caller }
import ./people
import ./rooms { RoomDetails }
import ./state { Repair, Room, State }

// The rule, as the spec words it.
spec fn is_ready(db: State, room_id: Str) -> Bool {
  has_repair(db, room_id, :done) and not has_repair(db, room_id, :open)
}

// This looks at every saved repair, and a follow-up is one of those.
spec fn has_repair(db: State, room_id: Str, status: Status) -> Bool {
  any number: Int {
    db.repairs.row(number) is some(repair)
      and repair.work.room_id == room_id
      and repair.status == status
  }
}

pub type Standing = ready | in_progress | signed_off | no_defects

// What each standing tells its reader. No room fits two, so this leaves only one right answer.
spec fn is_true_of(db: State, room_id: Str, said: Standing) -> Bool {
  is_finished = not has_repair(db, room_id, :open) and not has_repair(db, room_id, :done)
  match said {
    :ready => is_ready(db, room_id)
    :in_progress => has_repair(db, room_id, :open)
    :signed_off => is_finished and has_repair(db, room_id, :accepted)
    :no_defects => is_finished and not has_repair(db, room_id, :accepted)
  }
}

// How many repairs have each status. Those that were withdrawn don't count.
pub data Tally { open: Int, done: Int, accepted: Int }

pub data RoomSummary {
  key id: Text,
  details: RoomDetails,
  standing: Standing,
  tally: Tally,
  open_follow_ups: Int,
  held: Int,
  waiting_on: List<Text>,  // the names of the contractors who have work here that isn't held
  to_check: List<Text>,    // the titles of the repairs that await acceptance
}

export query all_rooms(user: User, db: State) -> List<RoomSummary> {
  claim succeeds and every room in result { (room.standing is :ready) == is_ready(db, room.id) }
  claim succeeds and every room in result { is_true_of(db, room.id, room.standing) }

  // Finished work is never overlooked because its room was left out.
  claim succeeds and every id: Text {
    if db.rooms.row(id) is not none {
      any room in result { room.id == id }
    }
  }

  caller = access.viewer(user)
  access.rooms(db, caller).map(((id, room)) => summarize(db, caller, id, room))
}

export query one_room(user: User, db: State, id: Text) -> RoomSummary {
  claim succeeds == (db.rooms.row(id) is not none)
  claim if succeeds { (result.standing is :ready) == is_ready(db, id) }
  claim if succeeds { result.id == id and is_true_of(db, id, result.standing) }

  caller = access.viewer(user)
  summarize(db, caller, id, access.room(db, caller, id))
}

fn summarize(db: State, caller: Caller, id: Str, room: Room) -> RoomSummary {
  claim result.id == id and (result.standing is :ready) == is_ready(db, id)
  claim is_true_of(db, id, result.standing)

  open = with_status(db, caller, id, :open)
  done = with_status(db, caller, id, :done)
  accepted = with_status(db, caller, id, :accepted)
  to_do = open.filter(it => not access.is_held(db, caller, it))
  tally = Tally { open: open.size, done: done.size, accepted: accepted.size }
  RoomSummary {
    id,
    details: rooms.details_of(room),
    standing: standing(tally.open > 0, tally.done > 0, tally.accepted > 0),
    tally,
    open_follow_ups: open.count(it => it.cause is not none),
    held: open.size - to_do.size,
    waiting_on: contractor_names(db, to_do),
    to_check: done.map(it => Text(it.work.title)),
  }
}

fn with_status(db: State, caller: Caller, room_id: Str, status: Status) -> List<Repair> {
  claim (result.size > 0) == has_repair(db, room_id, status)

  access.repairs_in(db, caller, room_id).filter(row => row.1.status == status).map(row => row.1)
}

table standing(has_open: Bool, has_done: Bool, has_accepted: Bool) -> Standing {
  true  | _     | _     => :in_progress
  false | true  | _     => :ready
  false | false | true  => :signed_off
  false | false | false => :no_defects
}

fn contractor_names(db: State, repairs: [Repair]) -> List<Text> {
  var names = List<Text>()
  for id in Set.of(repairs.map(it => it.work.contractor_id)) {
    names.push(people.name_tag(db, id).name)
  }

  names
}
