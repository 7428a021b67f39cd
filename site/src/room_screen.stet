// One room and its repairs, which is what a manager has open while they inspect it.
import icons { Icon }
import ../../share/status { Status }
import ../../src/account
import ../../src/repairs
import ../../src/rooms
import ./layout { Shell }
import ./repair_row { RepairSection }
import ./work_forms { NewDefectDialog }

const section_order: List<Status> = [:done, :open, :accepted, :withdrawn]

view RoomScreen(id: Text) at "/rooms/{id}" in Shell {
  live me = await Server.account.me()
  live room = await Server.rooms.one(id)
  live all_repairs = await Server.repairs.in_room(id)
  var is_listing = false

  <title>{@room.details.name}</title>
  <header>
    <hgroup>
      <h1>{@room.details.name}</h1>
      if not @room.details.floor.is_blank() { <p>{@room.details.floor}</p> }
    </hgroup>
    if @me.is_manager {
      <button on.click={@is_listing = true}><Icon name={icons.plus}/>"List defects"</button>
    }
  </header>
  for status in section_order key status {
    <RepairSection heading={status.label} repairs={@all_repairs.filter(it => it.status == status)}/>
  }
  if @is_listing {
    <NewDefectDialog room_id={id} on.close={@is_listing = false}/>
  }
}
