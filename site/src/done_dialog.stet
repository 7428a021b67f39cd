// What a contractor is asked as they finish a repair.
import editing { Draft }
import icons { Icon }
import ../../src/listing { Choices, WorkOrder }
import ../../src/repairs { RepairSummary }
import ../../src/sign_off { Report }
import ./forms { Field, FormButtons, FormDialog }
import ./work_forms { WhereAndWho }

// The number of the repair whose dialog is open.
pub var open_for: Int? = none

pub view DoneDialog(repair: RepairSummary, on.report: Report, on.close) {
  live choices = Server.listing.choices()
  var draft = Draft<Report>.blank()

  task announce {
    @open_for = repair.number
    on_exit(() => { @open_for = none })
    loop { await sleep(24h) }
  }

  fn add_follow_up() {
    edit row = @draft.follow_ups.add()
    row.id.set(Random.below(1 << 50))
    row.order.room_id.set(repair.room_id)
  }

  <FormDialog title="#{repair.number} {repair.title}" on.close={on.close()}>
    <form
      edits={edit @draft}
      key={repair.number}
      on.submit={
        await on.report(form)
        await on.close()
      }
    >
      <hgroup>
        <h3>"Did it leave work for another trade?"</h3>
        <p>
          "Record a hole, a scuff or a broken tile here, and its room won't be inspected until that's put right."
        </p>
      </hgroup>
      if @choices is some(choices) {
        for i, row in @draft.follow_ups {
          <DamageFields
            position={i + 1}
            order={edit @draft.follow_ups[i].order}
            choices={choices}
            on.remove={_ = @draft.follow_ups.remove(i)}
          />
        }
      }
      <button type="button" disabled={@choices is none} on.click={add_follow_up()}>
        <Icon name={icons.plus}/>"Add a follow-up"
      </button>
      <div>
        <label>
          "Note for the manager (optional)" <textarea value={edit @draft.note}></textarea>
        </label>
      </div>
      <FormButtons label="It's done" on.cancel={on.close()}/>
    </form>
  </FormDialog>
}

view DamageFields(position: Int, edit order: Draft<WorkOrder>, choices: Choices, on.remove) {
  <fieldset class="damage" aria-label="Follow-up {position}">
    <Field label="What needs fixing now?" value={edit @order.title} required autofocus/>
    <WhereAndWho order={edit @order} choices={choices}/>
    <button
      type="button"
      class="ghost icon small"
      aria-label="Remove follow-up {position}"
      on.click={on.remove()}
    >
      <Icon name={icons.x}/>
    </button>
  </fieldset>
}
