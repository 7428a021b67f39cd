// How a room's standing is put in words.
import locale
import ../../src/readiness { RoomSummary, Standing }

pub table headline(standing: Standing) -> Str {
  :ready       => "Ready for inspection"
  :in_progress => "Not ready"
  :signed_off  => "Signed off"
  :no_defects  => "No defects"
}

pub fn explanation(room: RoomSummary) -> Text {
  match room.standing {
    :ready => "{room.tally.done.with_noun("repair", "repairs")} to check"
    :in_progress => "Waiting on {whom_or_what(room)}{remarks(room)}"
    :signed_off => "{room.tally.accepted.with_noun("repair", "repairs")} accepted"
    :no_defects => "Nothing to repair here"
  }
}

// No repair waits for itself, so if all of a room's open ones are held, the cause is elsewhere.
fn whom_or_what(room: RoomSummary) -> Text {
  if room.waiting_on.is_empty() { "work in another room" } else { locale.list(room.waiting_on) }
}

fn remarks(room: RoomSummary) -> Text {
  var parts = List<Text>()
  if room.open_follow_ups > 0 {
    parts.push("{room.open_follow_ups.with_noun("follow-up", "follow-ups")} open")
  }

  if room.held > 0 {
    parts.push("{room.held.with_noun("repair", "repairs")} held")
  }

  if parts.is_empty() { "" } else { ", with {locale.list(parts)}" }
}
