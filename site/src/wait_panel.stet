// What a repair waits for and what waits for it, on its own page.
import editing { Draft }
import icons { Icon }
import ../../src/repairs { Related, RepairSummary }
import ../../src/waits { Waits }
import ./forms { FormButtons, FormDialog }
import ./names { RepairLink, repair_name }
import ./repair_status { StatusBadge }
import ./wait_picker { WaitPicker }

pub view WaitPanel(repair: RepairSummary, waits: Waits) {
  live may_change = repair.allowed.has(:change)
  var is_changing = false

  if @may_change or not waits.waits_for.is_empty() {
    <section aria-label="Waits for">
      <header>
        <h2>"Waits for"</h2>
        if @may_change {
          <button
            class="small"
            aria-label="Change what it waits for"
            on.click={@is_changing = true}
          >
            <Icon name={icons.pencil}/>"Change"
          </button>
        }
      </header>
      if waits.waits_for.is_empty() {
        <p class="muted">"Nothing has to be done before this."</p>
      } else {
        <RelatedList repairs={waits.waits_for}/>
      }
    </section>
  }
  if not waits.waited_for_by.is_empty() {
    <section aria-label="Waited for by">
      <h2>"Waited for by"</h2>
      <RelatedList repairs={waits.waited_for_by}/>
    </section>
  }
  if @is_changing {
    <WaitsDialog
      repair={repair}
      saved={waits.waits_for.map(it => it.number)}
      on.close={@is_changing = false}
    />
  }
}

view RelatedList(repairs: List<Related>) {
  <ul class="list related">
    for other in repairs {
      <li>
        <div>
          <RepairLink number={other.number} title={other.title}/>
          <small>"{other.room} · {other.contractor}"</small>
        </div>
        <StatusBadge status={other.status}/>
      </li>
    }
  </ul>
}

view WaitsDialog(repair: RepairSummary, saved: List<Int>, on.close) {
  var draft = Draft.of(saved)

  <FormDialog title={repair_name(repair.number, repair.title)} on.close={on.close()}>
    <form
      edits={edit @draft}
      key={repair.number}
      on.submit={
        await Server.waits.change(repair.number, form)
        await on.close()
      }
    >
      <WaitPicker
        label="What has to be done first?"
        waiter={repair.number}
        room_id={repair.room_id}
        chosen={@draft.value() else panic("it only ever holds whole numbers")}
        on.change={@draft.set(value)}
      />
      <FormButtons label="Save" on.cancel={on.close()}/>
    </form>
  </FormDialog>
}
