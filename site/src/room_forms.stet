// The manager's forms for rooms.
import editing { Draft }
import icons { Icon }
import router
import widgets/menus { Menu, MenuItem }
import widgets/toasts
import ../../src/rooms { RoomDetails }
import ./forms { Field, FormButtons, FormDialog }

// This stays open, and keeps the floor, since rooms are usually added a floor at a time.
pub view NewRoomDialog(on.close) {
  var floor = ""

  fn add(details: RoomDetails) {
    _ = await Server.rooms.add(details)
    @floor = details.floor
    toasts.show("Added {details.name}", kind: :success)
  }

  <FormDialog title="New room" on.close={on.close()}>
    // allow(unchecked-edit): The floor is only a suggestion for a new room.
    <form
      on.submit={
        await add(form)
        form.reset()
        Window.focus("room-name")
      }
    >
      <Field label="Room name" id="room-name" name="name" placeholder="Kitchen" required autofocus/>
      <Field label="Floor (optional)" name="floor" value={@floor} placeholder="Ground floor"/>
      <footer>
        <button type="button" on.click={on.close()}>"Close"</button>
        <button class="primary">"Add room"</button>
      </footer>
    </form>
  </FormDialog>
}

pub view RoomMenu(id: Str, details: RoomDetails, is_empty: Bool) {
  var is_renaming = false

  fn remove() {
    await Server.rooms.remove(id)
    router.replace("/")
  }

  <Menu class="icon" aria-label="More">
    view label() { <Icon name={icons.ellipsis}/> }
    <MenuItem on.click={@is_renaming = true}>"Rename room"</MenuItem>
    if is_empty {
      <MenuItem on.click={await remove()}>"Remove room"</MenuItem>
    }
  </Menu>
  if @is_renaming {
    <RenameDialog id={id} details={details} on.close={@is_renaming = false}/>
  }
}

view RenameDialog(id: Str, details: RoomDetails, on.close) {
  var draft = Draft.of(details)

  <FormDialog title="Name and floor" on.close={on.close()}>
    <form
      edits={edit @draft}
      key={id}
      on.submit={
        await Server.rooms.rename(id, form)
        await on.close()
      }
    >
      <Field label="Room name" value={edit @draft.name} required autofocus/>
      <Field label="Floor (optional)" value={edit @draft.floor}/>
      <FormButtons label="Save" on.cancel={on.close()}/>
    </form>
  </FormDialog>
}
