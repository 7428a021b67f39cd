// Every room on the site.
import ../../src/rooms
import ./layout { Shell }
import ./room_forms { NewRoomDialog }

view RoomsScreen() at "/" in Shell {
  live all_rooms = await Server.rooms.list()
  var is_adding = false

  <title>"Rooms"</title>
  <header>
    <h1>"Rooms"</h1>
    <button on.click={@is_adding = true}>"Add rooms"</button>
  </header>
  <ul class="list">
    for room in @all_rooms {
      <li class="room"><h3><a href="/rooms/{room.id}">{room.details.name}</a></h3></li>
    }
  </ul>
  if @is_adding { <NewRoomDialog on.close={@is_adding = false}/> }
}
