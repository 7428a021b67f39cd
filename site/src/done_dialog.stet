// What a contractor is asked as they finish a repair.
import editing { Draft }
import icons { Icon }
import ../../src/damage { Damage }
import ../../src/listing { Choices, WorkOrder }
import ../../src/repairs { RepairSummary }
import ../../src/sign_off { Report }
import ./forms { Field, FormButtons, FormDialog }
import ./names { repair_name }
import ./wait_picker { WaitPicker }
import ./work_forms { WhereAndWho }

// The number of the repair whose dialog is open, so that "My work" can keep its row in place.
pub var open_for: Int? = none

pub view DoneDialog(repair: RepairSummary, on.report: Report, on.close) {
  live choices = Server.listing.choices()
  var draft = Draft<Report>.blank()

  // `on_exit` runs as soon as this task ends, so it idles until closing the dialog stops it. How
  // long each sleep is makes no difference.
  task announce {
    @open_for = repair.number
    on_exit(() => { @open_for = none })
    loop { await sleep(24h) }
  }

  // Later rows name this one by its id, so that mustn't be its position, which can change, or one
  // that a removed row had. A random id needs no counter, and among so many two won't be the same.
  fn add_follow_up() {
    edit row = @draft.follow_ups.add()
    row.id.set(Random.below(1 << 50))
    row.order.room_id.set(repair.room_id)
  }

  fn remove_follow_up(at: Int) {
    id = @draft.follow_ups.remove(at).id.value()
    for edit row in @draft.follow_ups { row.waits_for_rows.retain(it => it.value() != id) }
  }

  fn set_waits(id: Int?, numbers: List<Int>) {
    for edit row in @draft.follow_ups {
      if row.id.value() == id { row.waits_for.set(numbers) }
    }
  }

  <FormDialog title={repair_name(repair.number, repair.title)} on.close={on.close()}>
    <form
      edits={edit @draft}
      key={repair.number}
      on.submit={
        await on.report(form)
        await on.close()
      }
    >
      <hgroup>
        <h3>"Did it leave work for another trade?"</h3>
        <p>
          "Record a hole, a scuff or a broken tile here, and its room won't be inspected until that's put right."
        </p>
      </hgroup>
      if @choices is some(choices) {
        for i, row in @draft.follow_ups {
          <DamageFields
            position={i + 1}
            order={edit @draft.follow_ups[i].order}
            choices={choices}
            on.remove={remove_follow_up(i)}
          >
            <WaitPicker
              id="waits-for-{i}"
              room_id={row.order.room_id.text()}
              chosen={row.waits_for.value() else panic("it only ever holds whole numbers")}
              on.change={set_waits(row.id.value(), value)}
            />
            <EarlierRows
              rows={@draft.follow_ups[..i]}
              ticked={edit @draft.follow_ups[i].waits_for_rows}
            />
          </DamageFields>
        }
      }
      <button type="button" disabled={@choices is none} on.click={add_follow_up()}>
        <Icon name={icons.plus}/>"Add a follow-up"
      </button>
      <div>
        <label>
          "Note for the manager (optional)" <textarea value={edit @draft.note}></textarea>
        </label>
      </div>
      <FormButtons label="It's done" on.cancel={on.close()}/>
    </form>
  </FormDialog>
}

view DamageFields(
  position: Int,
  edit order: Draft<WorkOrder>,
  choices: Choices,
  on.remove,
  children: view(),
) {
  <fieldset class="damage" aria-label="Follow-up {position}">
    <Field label="What needs fixing now?" value={edit @order.title} required autofocus/>
    <WhereAndWho order={edit @order} choices={choices}/>
    children()
    <button
      type="button"
      class="ghost icon small"
      aria-label="Remove follow-up {position}"
      on.click={on.remove()}
    >
      <Icon name={icons.x}/>
    </button>
  </fieldset>
}

// The follow-ups that are higher up the form have no numbers yet, so they're ticked by their ids.
view EarlierRows(rows: [Draft<Damage>], edit ticked: Draft<List<Int>>) {
  for i, row in rows {
    id = row.id.value() else continue
    title = row.order.title.text()
    <label class="earlier">
      <input type="checkbox" value={id} checked={edit @ticked}/>
      if title.is_blank() { "Waits for follow-up {i + 1}" } else { "Waits for “{title}”" }
    </label>
  }
}
