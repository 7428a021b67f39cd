// The forms that say what work is needed.
import editing { Draft }
import widgets/toasts
import ../../src/follow_ups { Suspects }
import ../../src/listing { Choices, WorkOrder }
import ../../src/repairs { RepairSummary }
import ./forms { Field, FormButtons, FormDialog }
import ./names { repair_name, with_trade }
import ./wait_picker { WaitPicker }

pub view NewDefectDialog(room_id: Str = "", on.close) {
  live choices = Server.listing.choices()

  <FormDialog title="New defect" on.close={on.close()}>
    if @choices is some(choices) {
      <NewDefectForm choices={choices} first_room_id={room_id} on.close={on.close()}/>
    }
  </FormDialog>
}

// This stays open, and keeps the room, since a manager lists defects as they walk round one.
view NewDefectForm(choices: Choices, first_room_id: Text, on.close) {
  var room_id = copy first_room_id
  var draft = Draft<WorkOrder>.blank().preset((edit new) => new.room_id.set(@room_id))
  var waits_for = List<Int>()
  var last_listed: Int? = none  // A reset doesn't empty the picker's field, but a new key does.

  fn add(order: WorkOrder) {
    number = await Server.listing.add_defect(order, @waits_for)
    (@room_id, @waits_for, @last_listed) = (order.room_id, [], number)
    toasts.show("Listed {repair_name(number, order.title)}", kind: :success)
  }

  <form
    edits={edit @draft}
    key={first_room_id}
    on.submit={
      await add(form)
      form.reset()
      Window.focus("work-title")
    }
  >
    <WorkFields order={edit @draft} choices={choices}/>
    <WaitPicker
      key={@last_listed}
      room_id={@draft.room_id.text()}
      chosen={@waits_for}
      on.change={@waits_for = value}
    />
    <footer>
      <button type="button" on.click={on.close()}>"Close"</button>
      <button class="primary">"Add to the list"</button>
    </footer>
  </form>
}

pub view FollowUpDialog(cause: RepairSummary, on.close) {
  live choices = Server.listing.choices()
  live suspects = Server.follow_ups.suspects(cause.number)
  var draft = Draft<WorkOrder>.blank().preset((edit new) => new.room_id.set(cause.room_id))
  var waits_for = List<Int>()

  fn record(order: WorkOrder, blamed_id: Text?) {
    _ = await Server.follow_ups.record(cause.number, order, blamed_id, @waits_for)
  }

  <FormDialog title="Follow-up to {repair_name(cause.number, cause.title)}" on.close={on.close()}>
    <form
      edits={edit @draft}
      key={cause.number}
      on.submit={
        await record(form)
        await on.close()
      }
    >
      if @choices is some(choices) { <WorkFields order={edit @draft} choices={choices}/> }
      <WaitPicker
        room_id={@draft.room_id.text()}
        chosen={@waits_for}
        on.change={@waits_for = value}
      />
      if @suspects is some(some(suspects)) {
        <WhoCausedIt suspects={suspects}/>
      }
      <FormButtons label="Add to the list" on.cancel={on.close()}/>
    </form>
  </FormDialog>
}

view WhoCausedIt(suspects: Suspects) {
  <div>
    <label>
      "Who caused it?"
      <select name="blamed_id" required>
        <option value="">"Choose whom it's counted against"</option>
        for contractor in suspects.choices {
          <option value={contractor.id}>{with_trade(contractor.tag)}</option>
        }
      </select>
      if suspects.may_lack_first {
        <small>
          "Its first contractor may be missing, since it changed hands before that was recorded."
        </small>
      }
    </label>
  </div>
}

pub view EditRepairDialog(number: Int, order: WorkOrder, on.close) {
  live choices = Server.listing.choices()
  var draft = Draft.of(order)

  <FormDialog title="Edit #{number}" on.close={on.close()}>
    <form
      edits={edit @draft}
      key={number}
      on.submit={
        await Server.listing.change(number, form)
        await on.close()
      }
    >
      if @choices is some(choices) { <WorkFields order={edit @draft} choices={choices}/> }
      <FormButtons label="Save" on.cancel={on.close()}/>
    </form>
  </FormDialog>
}

view WorkFields(edit order: Draft<WorkOrder>, choices: Choices) {
  <Field label="What's wrong?" id="work-title" value={edit @order.title} required autofocus/>
  <WhereAndWho order={edit @order} choices={choices}/>
  <div>
    <label>"Details (optional)" <textarea value={edit @order.description}></textarea></label>
  </div>
  <Field label="Due (optional)" type="date" value={edit @order.due}/>
}

pub view WhereAndWho(edit order: Draft<WorkOrder>, choices: Choices) {
  <div class="field-pair">
    <div>
      <label>
        "Room"
        <select value={edit @order.room_id} required>
          <option value="">"Choose a room"</option>
          for room in choices.rooms { <option value={room.id}>{room.name}</option> }
        </select>
      </label>
    </div>
    <div>
      <label>
        "Contractor"
        <select value={edit @order.contractor_id} required>
          <option value="">"Choose who fixes it"</option>
          if @order.contractor_id.value() is some(id) and has_left(id, choices) {
            <option value={id}>"No longer a contractor here"</option>
          }
          for contractor in choices.contractors {
            <option value={contractor.id}>{with_trade(contractor.tag)}</option>
          }
        </select>
        if choices.contractors.is_empty() {
          <small>"Invite your contractors under People first."</small>
        }
      </label>
    </div>
  </div>
}

fn has_left(contractor_id: Str, choices: Choices) -> Bool {
  not contractor_id.is_empty() and not choices.contractors.any(it => it.id == contractor_id)
}
