// The manager's forms for rooms.
import widgets/toasts
import ../../src/rooms
import ./forms { Field, FormDialog }

// This stays open, and keeps the floor, since rooms are usually added a floor at a time.
pub view NewRoomDialog(on.close) {
  var floor = ""

  fn add(details: rooms.RoomDetails) {
    _ = await Server.rooms.add(details)
    @floor = details.floor
    toasts.show("Added {details.name}", kind: :success)
  }

  <FormDialog title="New room" on.close={on.close()}>
    // allow(unchecked-edit): The floor is only a suggestion for a new room.
    <form
      on.submit={
        await add(form)
        form.reset()
        Window.focus("room-name")
      }
    >
      <Field label="Room name" id="room-name" name="name" placeholder="Kitchen" required autofocus/>
      <Field label="Floor (optional)" name="floor" value={@floor} placeholder="Ground floor"/>
      <footer>
        <button type="button" on.click={on.close()}>"Close"</button>
        <button class="primary">"Add room"</button>
      </footer>
    </form>
  </FormDialog>
}
