// What a contractor is asked as they finish a repair.
import editing { Draft }
import ../../src/repairs { RepairSummary }
import ../../src/sign_off { Report }
import ./forms { FormButtons, FormDialog }

pub view DoneDialog(repair: RepairSummary, on.report: Report, on.close) {
  var draft = Draft<Report>.blank()

  <FormDialog title="#{repair.number} {repair.title}" on.close={on.close()}>
    <form
      edits={edit @draft}
      key={repair.number}
      on.submit={
        await on.report(form)
        await on.close()
      }
    >
      <div>
        <label>
          "Note for the manager (optional)" <textarea value={edit @draft.note}></textarea>
        </label>
      </div>
      <FormButtons label="It's done" on.cancel={on.close()}/>
    </form>
  </FormDialog>
}
