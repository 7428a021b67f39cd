// One room and its repairs, which is what a manager has open while they inspect it.
import icons { Icon }
import ../../share/status { Status }
import ../../src/account
import ../../src/readiness { RoomSummary }
import ../../src/repairs
import ./layout { Shell }
import ./list_changes { WatchList }
import ./repair_row { RepairSection }
import ./room_forms { RoomMenu }
import ./room_standing
import ./work_forms { NewDefectDialog }

const section_order: List<Status> = [:done, :open, :accepted, :withdrawn]

view RoomScreen(id: Text) at "/rooms/{id}" in Shell {
  live me = await Server.account.me()
  live room = await Server.readiness.one_room(id)
  live all_rooms = await Server.readiness.all_rooms()
  live all_repairs = await Server.repairs.in_room(id)
  var is_listing = false

  <title>{@room.details.name}</title>
  <header>
    <hgroup>
      <h1>{@room.details.name}</h1>
      if not @room.details.floor.is_blank() { <p>{@room.details.floor}</p> }
    </hgroup>
    if @me.is_manager {
      <div class="row">
        <button on.click={@is_listing = true}><Icon name={icons.plus}/>"List defects"</button>
        <RoomMenu id={id} details={@room.details} is_empty={@all_repairs.is_empty()}/>
      </div>
    }
  </header>
  <Verdict room={@room} next={if @me.is_manager { next_to_inspect(@all_rooms, id) } else { none }}/>
  <WatchList list={:room(@all_repairs)}/>
  for status in section_order key status {
    <RepairSection heading={status.label} repairs={@all_repairs.filter(it => it.status == status)}/>
  }
  if @is_listing {
    <NewDefectDialog room_id={id} on.close={@is_listing = false}/>
  }
}

view Verdict(room: RoomSummary, next: RoomSummary?) {
  <div class="verdict toned {room.standing.name}">
    match room.standing {
      :ready => <Icon name={icons.search_check}/>
      :in_progress => <Icon name={icons.hammer}/>
      :signed_off | :no_defects => <Icon name={icons.circle_check}/>
    }
    <div role="status">
      <p>{room_standing.headline(room.standing)}</p>
      <p>{room_standing.explanation(room)}</p>
    </div>
    if next is some(other) {
      <a class="button" href="/rooms/{other.id}">
        "Next to inspect: {other.details.name}"<Icon name={icons.arrow_right}/>
      </a>
    }
  </div>
}

// Goes on through the rooms in their order, and round to the first.
fn next_to_inspect(rooms: [RoomSummary], current_id: Str) -> RoomSummary? {
  here = try rooms.find_where(room => room.id == current_id)
  (rooms[here + 1..] + rooms[..here]).first_where(room => room.standing is :ready)
}
