// The rules that every change has to follow. Each is checked as a change is saved, and its
// `proved require` has `stet prove` show that no mutation can break it.
import server/saved_state { Tx }
import ./roles { Role }
import ./state { State }

fn is_by_manager(tx: Tx) -> Bool { tx.role >= Role.manager.rank() }

pub fn for_the_site(before: State, after: State, edit tx: Tx) {
  same_people = after.profiles.all_changes(before.profiles, (_, _, _) => false)
  kept_people =
    tx.keeps_rule("only a manager changes who is on the site", is_by_manager(tx) or same_people)
  proved require kept_people

  same_rooms = after.rooms.all_changes(before.rooms, (_, _, _) => false)
  kept_rooms = tx.keeps_rule("only a manager changes the rooms", is_by_manager(tx) or same_rooms)
  proved require kept_rooms
}
