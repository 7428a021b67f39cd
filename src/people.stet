// What managers do to other people's accounts. Nobody can demote or disable themselves, so a
// manager is always left. An export that takes `Staff` is only for managers.
//
// Nothing here sets a password or an address, since whoever can do that can sign in as anyone, and
// mark their repairs done. People choose their own passwords, by a link that's mailed to them.
import calls { Edit }
import server/backend { After, Staff, Tx, User }
import server/members
import server/password_reset
import ../share/wording { Trade, UserName }
import ./access
import ./account_mail
import ./roles { Role }
import ./saved_text
import ./state { database, Profile, State }

// If the role went to whoever came first, a stranger could take over a new server. If no manager
// can sign in, a new ADMIN_EMAIL adds another, who can then disable the old ones.
pub fn add_first_manager() {
  members.add_admin_from_env_with(
    "ADMIN_EMAIL",
    "ADMIN_PASSWORD",
    database,
    Role.manager.rank(),
    (draft, added) => {
      if not access.actor(draft.tx).is_manager { panic("this change is made as the new manager") }
      draft.state.profiles.insert(added.id, Profile { name: "Site manager", trade: "" })
    },
  )
}

// What everyone on the site knows about a person.
pub data NameTag { name: UserName, trade: Trade }

pub fn name_tag(db: State, id: Str) -> NameTag {
  profile = db.profiles.get(id) else panic("every account is added with a profile")
  NameTag { name: UserName.of(profile.name) else saved_text.stand_in, trade: profile.trade }
}

pub data Person {
  key id: Text,
  tag: NameTag,
  email: Text,
  role: Role,
  is_invited: Bool,
  is_disabled: Bool,
  is_me: Bool,
  open_repairs: Int,
}

export query list(staff: Staff) -> List<Person> {
  accounts = database.members().list().items
  db = database.state()
  accounts.map(member => Person {
    id: member.id,
    tag: name_tag(db, member.id),
    email: member.name,
    role: roles.with_rank(member.role),
    is_invited: member.invited,
    is_disabled: member.disabled,
    is_me: member.id == staff.id,
    open_repairs: count_open_repairs(db, access.viewer(User.of_staff(staff)), member.id),
  })
}

fn count_open_repairs(db: State, caller: access.Caller, id: Str) -> Int {
  access.repairs_of(db, caller, id).count(row => row.1.status is :open)
}

// Adds an account, and mails a link to it. Checking the mail settings needs a port, which a
// transaction can't use. So this returns `After`, and Invitation's `save` is the transaction.
export mutation invite(_: Staff, tag: NameTag, email: Text, role: Role) -> After<Invitation, ()> {
  account_mail.check_can_send()
  After(Invitation { tag, email, role })
}

data Invitation { tag: NameTag, email: Text, role: Role }

Invitation is backend.Change {
  fn save(self, staff: Staff, edit db: State, edit tx: Tx) {
    member = password_reset.invite(edit tx, @email, members.as_staff(staff), database)
    if db.profiles.has(member.id) {
      name = name_tag(db, member.id).name
      fail calls.invalid("{name} has already been invited at that address.", field: "email")
    }

    members.set_role(edit tx, member.id, @role.rank(), members.as_staff(staff), database)
    db.profiles.insert(member.id, Profile { name: @tag.name, trade: @tag.trade })
  }
}

// Mails a new link to someone who hasn't accepted, and ends their old one.
export mutation invite_again(_: Staff, id: Text) -> After<NewLink, ()> {
  account_mail.check_can_send()
  After(NewLink { id })
}

data NewLink { id: Text }

NewLink is backend.Change {
  fn save(self, staff: Staff, edit _db: State, edit tx: Tx) {
    member = tx.members.get(@id) else fail calls.not_found("That invitation has been withdrawn.")
    _ = password_reset.invite(edit tx, member.name, members.as_staff(staff), database)
  }
}

export mutation rename(_: Staff, edit db: State, id: Text, change: Edit<NameTag>) -> NameTag {
  if not db.profiles.has(id) { fail calls.not_found("That person isn't on this site.") }
  tag = change.over(name_tag(db, id))
  db.profiles.put(id, Profile { name: tag.name, trade: tag.trade })
  tag
}

// Removes someone who hasn't accepted, which ends their link and frees their address. Their profile
// stays, since a repair's history may name them.
export mutation withdraw(staff: Staff, edit db: State, edit tx: Tx, id: Text) {
  // No room is left waiting on someone who has no account.
  claim if succeeds {
    every number: Int {
      if db.repairs.row(number) is some(repair) and repair.work.contractor_id == id {
        repair.status is not :open
      }
    }
  }

  if count_open_repairs(db, access.actor(tx), id) > 0 {
    fail calls.invalid("Give their open repairs to someone else first.")
  }

  members.withdraw_invitation(edit tx, id, members.as_staff(staff), database)
}

export mutation set_role(staff: Staff, edit _db: State, edit tx: Tx, id: Text, role: Role) {
  members.set_role(edit tx, id, role.rank(), members.as_staff(staff), database)
}

// For someone who has left. They're signed out and can't sign in, and their repairs stay.
export mutation set_disabled(
  staff: Staff,
  edit _db: State,
  edit tx: Tx,
  id: Text,
  is_disabled: Bool,
) {
  if is_disabled {
    members.disable(edit tx, id, members.as_staff(staff), database)
  } else {
    members.enable(edit tx, id, members.as_staff(staff), database)
  }
}
