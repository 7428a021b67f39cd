// The tiles that stand for rooms.
import icons { Icon }
import ../../src/readiness { RoomSummary, Tally }
import ./room_standing

const most_titles = 4

pub view ReadyCard(room: RoomSummary) {
  <li class="tile ready-room ready">
    <hgroup>
      <h3>{room.details.name}</h3>
      <p>{room.details.floor}</p>
    </hgroup>
    <ul>
      for i, title in room.to_check if i < most_titles key i { <li>{title}</li> }
      if room.to_check.size > most_titles { <li>"and {room.to_check.size - most_titles} more"</li> }
    </ul>
    <a class="tile-link" href="/rooms/{room.id}" aria-label="Inspect {room.details.name}">
      {room_standing.explanation(room)}<Icon name={icons.arrow_right}/>
    </a>
  </li>
}

pub view RoomCard(room: RoomSummary) {
  <li class="tile room {room.standing.name}">
    <div class="row">
      <h3><a class="tile-link" href="/rooms/{room.id}">{room.details.name}</a></h3>
      <span class="badge toned">{room_standing.headline(room.standing)}</span>
    </div>
    <p class="muted">{room_standing.explanation(room)}</p>
    if room.standing is not :no_defects { <Pips tally={room.tally}/> }
  </li>
}

// One mark for each repair, in the color of its status.
view Pips(tally: Tally) {
  <div
    class="pips"
    role="img"
    aria-label="{tally.accepted} accepted, {tally.done} awaiting acceptance, {tally.open} open"
  >
    for i in 0..tally.accepted key i { <span class="accepted"></span> }
    for i in 0..tally.done key i { <span class="done"></span> }
    for i in 0..tally.open key i { <span class="open"></span> }
  </div>
}
