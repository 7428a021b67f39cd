// How a room's standing is put in words.
import locale
import ../../src/readiness { RoomSummary, Standing }

pub table headline(standing: Standing) -> Str {
  :ready       => "Ready for inspection"
  :in_progress => "Not ready"
  :signed_off  => "Signed off"
  :no_defects  => "No defects"
}

pub fn explanation(room: RoomSummary) -> Text {
  match room.standing {
    :ready => "{room.tally.done.with_noun("repair", "repairs")} to check"
    :in_progress => "Waiting on {locale.list(room.waiting_on)}{follow_up_remark(room)}"
    :signed_off => "{room.tally.accepted.with_noun("repair", "repairs")} accepted"
    :no_defects => "Nothing to repair here"
  }
}

fn follow_up_remark(room: RoomSummary) -> Text {
  if room.open_follow_ups == 0 { return "" }
  ", with {room.open_follow_ups.with_noun("follow-up", "follow-ups")} open"
}
