// The manager's forms for people.
import editing { Draft }
import widgets/toasts
import ../../src/people { Person }
import ./forms { Field, FormButtons, FormDialog }

pub view InviteDialog(on.close) {
  <FormDialog title="New invitation" on.close={on.close()}>
    <form
      on.submit={
        await Server.people.invite(form)
        toasts.show("The invitation is on its way.", kind: :success)
        await on.close()
      }
    >
      <Field label="Name" name="name" required autocomplete="off" autofocus/>
      <Field label="Trade" name="trade" placeholder="Electrician" autocomplete="off"/>
      <Field label="Email" name="email" type="email" required autocomplete="off"/>
      <label>
        "Role"
        <select name="role">
          <option value="contractor">"Contractor"</option>
          <option value="manager">"Manager, with all of your powers"</option>
        </select>
      </label>
      <FormButtons label="Send invitation" on.cancel={on.close()}/>
    </form>
  </FormDialog>
}

pub view NameTagDialog(person: Person, on.close) {
  var draft = Draft.of(person.tag)

  <FormDialog title="Name and trade" on.close={on.close()}>
    <form
      edits={edit @draft}
      key={person.id}
      on.submit={
        await Server.people.rename(person.id, form)
        await on.close()
      }
    >
      <Field label="Name" value={edit @draft.name} required autofocus/>
      <Field label="Trade" value={edit @draft.trade}/>
      <FormButtons label="Save" on.cancel={on.close()}/>
    </form>
  </FormDialog>
}
