// Every room on the site, beginning with those that are worth a visit.
import icons { Icon }
import ../../share/wording { has_words, name_key }
import ../../src/readiness { RoomSummary }
import ./room_cards { ReadyCard, RoomCard }
import ./room_forms { NewRoomDialog }
import ./work_forms { NewDefectDialog }

pub view Board(rooms: List<RoomSummary>, is_manager: Bool) {
  <title>"Rooms"</title>
  <header>
    <h1>"Rooms"</h1>
    if is_manager { <AddButtons has_rooms={not rooms.is_empty()}/> }
  </header>
  if rooms.is_empty() {
    <NoRooms is_manager={is_manager}/>
  } else {
    <Totals rooms={rooms}/>
    <ReadyRooms ready={rooms.filter(room => room.standing is :ready)}/>
    <Floors floors={by_floor(rooms)}/>
  }
}

view AddButtons(has_rooms: Bool) {
  var is_adding_rooms = false
  var is_listing = false

  <div class="row">
    <button class.primary={not has_rooms} on.click={@is_adding_rooms = true}>"Add rooms"</button>
    if has_rooms {
      <button class="primary" on.click={@is_listing = true}>
        <Icon name={icons.plus}/>"List defects"
      </button>
    }
  </div>
  if @is_adding_rooms { <NewRoomDialog on.close={@is_adding_rooms = false}/> }
  if @is_listing { <NewDefectDialog on.close={@is_listing = false}/> }
}

view NoRooms(is_manager: Bool) {
  <div class="empty">
    <Icon name={icons.door_open}/>
    <h2>"There are no rooms yet"</h2>
    if is_manager {
      <p>
        "Add the rooms, "
        <a href="/people">"invite your contractors"</a>
        ", and then walk round and list the defects."
      </p>
    } else {
      <p>"They'll be here once the site manager has added them."</p>
    }
  </div>
}

view Totals(rooms: List<RoomSummary>) {
  live open = rooms.sum(room => room.tally.open)
  live done = rooms.sum(room => room.tally.done)
  live accepted = rooms.sum(room => room.tally.accepted)
  live signed_off = rooms.count(room => room.standing is :signed_off)
  live with_defects = rooms.count(room => room.standing is not :no_defects)

  <dl class="stats">
    <div><dt class="keyed open">"Open"</dt><dd>{@open}</dd></div>
    <div><dt class="keyed done">"Awaiting acceptance"</dt><dd>{@done}</dd></div>
    <div>
      <dt class="keyed accepted">"Accepted"</dt>
      <dd>"{@accepted} " <small>"of {@open + @done + @accepted}"</small></dd>
    </div>
    <div>
      <dt>"Rooms signed off"</dt><dd>"{@signed_off} " <small>"of {@with_defects}"</small></dd>
    </div>
  </dl>
}

view ReadyRooms(ready: List<RoomSummary>) {
  <section>
    <h2>"Ready for inspection " <span class="count">{ready.size}</span></h2>
    if ready.is_empty() {
      <p class="muted">
        "No room is worth a visit just now. One shows here when it has a repair awaiting acceptance, and nothing left open."
      </p>
    } else {
      <ul class="tiles">
        for room in ready { <ReadyCard room={room}/> }
      </ul>
    }
  </section>
}

data Floor { name: Text, rooms: List<RoomSummary> = [] }

// Floors and their rooms stay in the order that they were added, which is how the site is walked.
fn by_floor(rooms: [RoomSummary]) -> List<Floor> {
  var floors = Map<Text, Floor>()
  for room in rooms {
    name = room.details.floor
    floors.get_or_insert(name_key(name), Floor { name }).rooms.push(room)
  }

  floors.values()
}

view Floors(floors: List<Floor>) {
  live unnamed = if floors.size == 1 { "All rooms" } else { "Other rooms" }

  for floor in floors key floor.name {
    <section class="floor">
      <h2>
        if has_words(floor.name) { {floor.name} } else { {@unnamed} }
      </h2>
      <ul class="tiles">
        for room in floor.rooms { <RoomCard room={room}/> }
      </ul>
    </section>
  }
}
