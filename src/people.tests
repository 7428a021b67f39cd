import tasks
import test_tabs { BrowserTab, css, open_tab }
import server/scenarios { TestClient, anonymous, becomes_true, checkpoint, wait }
import ./account { mailed_code, sign_in_by_form, signed_in }
import ./crew { Crew, SocketAndWall, change_by }
import ./history
import ./main { play }
import ./readiness
import ./reset
import ./rooms { RoomDetails }
import ./sign_off

// Returns someone whom Mia has invited, and their account's id.
pub fn invited(name: Str, trade: Str = "", role: Role = :contractor) -> (TestClient, Text) {
  (mia, since) = (signed_in("mia"), checkpoint())
  mia.send(Server.people.invite(NameTag { name, trade }, account.address_of(name), role))
  anonymous().send(Server.reset.set_password(mailed_code(name, since), "a-password"))
  (signed_in(name), id_of(mia, name))
}

pub fn id_of(manager: TestClient, name: Str) -> Text {
  everyone = manager.send(Server.people.list())
  copy (everyone.first_where(it => it.email == account.address_of(name))
    else panic("not listed")).id
}

test "a manager invites another, demotes them, and disables them" with scenarios, test_tabs {
  play(() => {
    (office, since) = (signed_in("mia").open_tab("/"), checkpoint())
    office.click("People")
    office.click("Invite someone")
    office.type("Name", "Ann")
    office.type("Email", "ann@example.com")
    office.type("Role", "manager")
    office.click("Send invitation")
    anonymous().send(Server.reset.set_password(mailed_code("ann", since), "a-password"))

    ann = signed_in("ann")
    expect ann.send(Server.people.list()).size == 2
    office.click("Options for Ann")
    office.click("Make a contractor")
    expect ann.send(Server.people.list()) fails e and e.kind is :forbidden
    office.click("Options for Ann")
    office.click("Disable")
    expect ann.send(Server.people.list()) fails e and e.kind is :signed_out
  })
}

test "the first manager can put in their real name" with scenarios, test_tabs {
  play(() => {
    tab = signed_in("mia").open_tab("/people")
    tab.click("Options for Site manager")
    tab.click("Edit name and trade")
    tab.type("Name", "Mia Holm")
    tab.click("Save")
    expect tab.texts(css(".person strong")) == ["Mia Holm"]
  })
}

test "People shows who is a manager, who is disabled and who hasn't accepted"
    with scenarios, test_tabs {
  play(() => {
    crew = Crew()
    jo = NameTag { name: "Jo", trade: "" }
    crew.mia.send(Server.people.invite(jo, "jo@example.com", :manager))
    crew.mia.send(Server.people.set_disabled(crew.eli_id, true))
    expect crew.mia.open_tab("/people").texts(css(".person strong, .person .badge"))
      == ["Site manager", "Manager", "Eli", "Disabled", "Pat", "Jo", "Manager", "Invited"]
  })
}

test "a contractor can't invite, promote, rename or disable anyone" with scenarios {
  play(() => {
    ((eli, eli_id), (_, pat_id)) = (invited("Eli"), invited("Pat"))
    tag = NameTag { name: "Pat", trade: "" }
    expect eli.send(Server.people.invite(tag, "cy@example.com", :contractor)) fails e
      and e.kind is :forbidden
    jo_id = invite_jo(signed_in("mia"), :contractor)
    expect eli.send(Server.people.invite_again(jo_id)) fails e and e.kind is :forbidden
    expect eli.send(Server.people.set_role(eli_id, :manager)) fails e and e.kind is :forbidden
    expect eli.send(Server.people.rename(pat_id, Edit.of(tag, tag))) fails e
      and e.kind is :forbidden
    expect eli.send(Server.people.set_disabled(pat_id, true)) fails e and e.kind is :forbidden
  })
}

test "a manager can disable another, even the first, but not themselves" with scenarios {
  play(() => {
    ((ann, ann_id), first) = (invited("Ann", role: :manager), signed_in("mia"))
    ann.send(Server.people.set_disabled(id_of(ann, "mia"), true))
    expect first.send(Server.people.list()) fails e and e.kind is :signed_out
    expect ann.send(Server.people.set_disabled(ann_id, true)) fails e and e.kind is :forbidden
  })
}

// Returns the contractors that the form for a new defect offers.
fn offered_contractors(crew: Crew) -> List<Text> {
  tab = crew.mia.open_tab("/")
  tab.click("List defects")
  names = tab.texts(css(".field-pair > :last-child option:not([value=''])"))
  tab.close()
  names
}

fn choose_for_eli(office: BrowserTab, option: Str) {
  office.click("Options for Eli")
  office.click(option)
}

test "a disabled contractor can't sign in or be given work, until they're enabled again"
    with scenarios, test_tabs {
  play(() => {
    crew = SocketAndWall.in_order().crew
    (office, phone) = (crew.mia.open_tab("/people"), open_tab("/", browser: "phone"))
    choose_for_eli(office, "Disable")
    sign_in_by_form(phone, "eli", "a-password")
    expect phone.is_visible("That account has been disabled.")
    expect offered_contractors(crew) == ["Pat, Plasterer", "Dee, Decorator"]

    choose_for_eli(office, "Enable")
    sign_in_by_form(phone, "eli", "a-password")
    expect offered_contractors(crew) == ["Eli, Electrician", "Pat, Plasterer", "Dee, Decorator"]
    expect phone.texts(css("h1, .repair h3")) == ["My work", "#1 Move the socket"]
    phone.click("Mark done #1")
    phone.click("It's done")
    expect crew.summary(1).status is :done
  })
}

test "being disabled hides a contractor's screen, which has their note once they're signed in again"
    with scenarios, test_tabs {
  play(() => {
    crew = SocketAndWall.in_order().crew
    tab = crew.eli.open_tab("/repairs/1")
    tab.type("Note", "Which wall?")
    crew.mia.send(Server.people.set_disabled(crew.eli_id, true))
    expect becomes_true(1m, () => tab.is_visible("Your session has ended."))
    expect not tab.screen().contains("Move the socket")

    crew.mia.send(Server.people.set_disabled(crew.eli_id, false))
    sign_in_by_form(tab, "eli", "a-password")
    expect tab.is_visible("#1 Move the socket") and tab.value("Note") == "Which wall?"
    tab.click("Add note")
    expect crew.summary(1).last_word == "Eli: Which wall?"
  })
}

test "a contractor is promoted only after a question, and then finishes their repair but can't accept it"
    with scenarios, test_tabs {
  play(() => {
    crew = SocketAndWall.in_order().crew
    office = crew.mia.open_tab("/people")
    choose_for_eli(office, "Make a manager")
    expect office.is_visible("Make Eli a manager?")
    office.click("Cancel")
    expect not crew.eli.send(Server.account.me()).is_manager

    choose_for_eli(office, "Make a manager")
    office.click("Make them a manager")
    expect crew.eli.send(Server.account.me()).is_manager
    expect offered_contractors(crew) == ["Pat, Plasterer", "Dee, Decorator"]
    tab = crew.eli.open_tab("/repairs/1")
    tab.click("Mark done #1")
    tab.click("It's done")
    expect tab.texts(css("main > header button")) == ["Not done yet", "Send back"]
  })
}

test "a person's and a room's new names show everywhere, add no event, and free the room's old one"
    with scenarios, test_tabs {
  play(() => {
    crew = SocketAndWall.in_order().crew
    crew.finish(crew.eli, 1, [crew.hole(crew.kitchen, title: "Plaster the hole")])
    versions = [1, 2, 3].map(it => crew.summary(it).version)
    tab = crew.mia.open_tab("/people")
    choose_for_eli(tab, "Edit name and trade")
    tab.type("Name", "Elias")
    tab.click("Save")
    tab.visit("/rooms/{crew.kitchen}")
    tab.click("More")
    tab.click("Rename room")
    tab.type("Room name", "Galley")
    tab.click("Save")

    tab.visit("/repairs/2")
    expect tab.texts(css(".open-wait")) == ["Held up by #3 Plaster the hole (Galley, Pat)"]
    expect tab.texts(css(".timeline p")).last() == "Elias made it wait for #3"
    tab.visit("/repairs/3")
    expect tab.is_visible("Counted against Elias, Electrician")
    expect crew.mia.get("/punch-list.csv").body.lines()[1]
      == "1,Move the socket,Galley,Elias,Awaiting acceptance,,,,"
    expect [1, 2, 3].map(it => crew.summary(it).version) == versions
    _ = crew.mia.send(Server.rooms.add(RoomDetails { name: "Kitchen", floor: "" }))
  })
}

test "an invitation can't be withdrawn while it would leave a repair to nobody"
    with scenarios, test_tabs {
  play(() => {
    crew = Crew()
    door = crew.list("Door sticks", crew.hall, invite_jo(crew.mia, :contractor))
    crew.finish(crew.eli, crew.list_socket())
    tab = crew.mia.open_tab("/people")
    expect tab.texts(css(".person .open")) == ["1 open"]
    tab.click("Options for Jo")
    tab.click("Withdraw invitation")
    expect tab.has_text(css("body"), "Give their open repairs to someone else first.")

    crew.withdraw(door)
    crew.mia.send(Server.people.withdraw(id_of(crew.mia, "jo")))
    expect crew.summary(door).contractor.name == "Jo"
  })
}

// Returns the number of a repair that was withdrawn, and the id of Jo, who was invited to do it.
fn withdrawn_from_jo(crew: Crew) -> (Int, Text) {
  jo_id = invite_jo(crew.mia, :contractor)
  door = crew.list("Door sticks", crew.hall, jo_id)
  crew.withdraw(door)
  (door, jo_id)
}

test "a repair isn't reopened for someone whose invitation was withdrawn"
    with scenarios, test_tabs {
  play(() => {
    crew = Crew()
    (door, jo_id) = withdrawn_from_jo(crew)
    crew.mia.send(Server.people.withdraw(jo_id))
    tab = crew.mia.open_tab("/repairs/{door}")
    tab.click("More")
    tab.click("Reopen")
    tab.type("Why is it being reopened?", "It still sticks.")
    tab.click("Reopen it")
    expect crew.mia.send(Server.readiness.one_room(crew.hall)).waiting_on.is_empty()
    expect tab.is_visible("Jo's invitation was withdrawn. List this repair again for someone else.")
  })
}

test "a stale screen is told so before it's told of the withdrawn invitation" with scenarios {
  play(() => {
    crew = Crew()
    (door, jo_id) = withdrawn_from_jo(crew)
    older = crew.seen(door)
    crew.mia.send(Server.history.add_note(older, "Jo isn't coming."))
    crew.mia.send(Server.people.withdraw(jo_id))
    expect crew.mia.send(Server.sign_off.reopen(older, "It still sticks.")) fails e
      and e.code == "changed_elsewhere"
  })
}

test "a disabled contractor's repair can be reopened, so that it can be reassigned" with scenarios {
  play(() => {
    crew = Crew()
    (door, jo_id) = withdrawn_from_jo(crew)
    crew.mia.send(Server.people.set_disabled(jo_id, true))
    crew.mia.send(Server.sign_off.reopen(crew.seen(door), "It still sticks."))
    change_by(crew.mia, door, order => { order.contractor_id = crew.pat_id })
    expect crew.mia.send(Server.readiness.one_room(crew.hall)).waiting_on == ["Pat"]
  })
}

test "of reopening a repair and withdrawing its invitation at once, exactly one counts"
    with scenarios {
  play(() => {
    crew = Crew()
    (door, jo_id) = withdrawn_from_jo(crew)
    rivals = [
      Server.sign_off.reopen(crew.seen(door), "It still sticks."),
      Server.people.withdraw(jo_id),
    ]
    simulate(only: [], () => {
      statuses = tasks.map_index(rivals.size, i => crew.mia.post_call(rivals[i]).status())
      expect statuses.sorted() == [200, 400]
      is_listed = crew.mia.send(Server.people.list()).any(it => it.id == jo_id)
      expect is_listed == (statuses[0] == 200) and is_listed == (crew.summary(door).status is :open)
    })
  })
}

// Returns the id of Jo, who hasn't accepted yet.
fn invite_jo(manager: TestClient, role: Role) -> Text {
  manager.send(Server.people.invite(NameTag { name: "Jo", trade: "" }, "jo@example.com", role))
  id_of(manager, "jo")
}

// The call takes five seconds to reach the server.
fn invite_jo_again_slowly(manager: TestClient) {
  tab = manager.open_tab("/people")
  tab.click("Options for Jo")
  tab.set_network(:late_request(5s))
  tab.click("Invite again")
}

test "Invite again mails a link that works, and ends the old one" with scenarios, test_tabs {
  play(() => {
    (mia, since) = (signed_in("mia"), checkpoint())
    _ = invite_jo(mia, :contractor)
    (old_code, later) = (mailed_code("jo", since), checkpoint())
    invite_jo_again_slowly(mia)
    new_code = mailed_code("jo", later)
    expect anonymous().send(Server.reset.set_password(old_code, "a-password")) fails e
      and e.code == "bad-link"
    anonymous().send(Server.reset.set_password(new_code, "a-password"))
  })
}

test "a late Invite again doesn't bring back a manager whose invitation was withdrawn"
    with scenarios, test_tabs {
  play(() => {
    mia = signed_in("mia")
    jo_id = invite_jo(mia, :manager)
    invite_jo_again_slowly(mia)
    mia.send(Server.people.withdraw(jo_id))
    wait(20s)
    expect mia.send(Server.people.list()).map(it => it.email) == ["mia@example.com"]
  })
}

test "inviting someone at an address that's already invited doesn't replace its owner"
    with scenarios, test_tabs {
  play(() => {
    crew = Crew()
    door = crew.list("Door sticks", crew.hall, invite_jo(crew.mia, :contractor))
    tab = crew.mia.open_tab("/people")
    tab.click("Invite someone")
    tab.type("Name", "Al")
    tab.type("Email", "JO@example.com")
    tab.click("Send invitation")
    expect crew.summary(door).contractor.name == "Jo"
    expect tab.is_visible("Jo has already been invited at that address.")
  })
}

// All that can happen to an account while a call about it is on its way.
type Meanwhile = nothing | given(Role) | renamed | disabled | withdrawn | accepted

test "no invitation changes an account that's there, whatever has happened to it"
    with scenarios, test_tabs {
  role = each(Role.contractor, :manager)
  meanwhile = each(
    Meanwhile.nothing,
    :given(:contractor),
    :given(:manager),
    :renamed,
    :disabled,
    :withdrawn,
    :accepted,
  )
  play(() => {
    (mia, since) = (signed_in("mia"), checkpoint())
    (jo_id, code) = (invite_jo(mia, role), mailed_code("jo", since))
    (jo, joan) = (NameTag { name: "Jo", trade: "" }, NameTag { name: "Joan", trade: "Tiler" })
    invite_jo_again_slowly(mia)
    match meanwhile {
      :nothing => {}
      :given(other) => mia.send(Server.people.set_role(jo_id, other))
      :renamed => _ = mia.send(Server.people.rename(jo_id, Edit.of(jo, joan)))
      :disabled => mia.send(Server.people.set_disabled(jo_id, true))
      :withdrawn => mia.send(Server.people.withdraw(jo_id))
      :accepted => anonymous().send(Server.reset.set_password(code, "a-password"))
    }

    decided = mia.send(Server.people.list())
    wait(20s)
    for person in decided {
      expect mia.send(Server.people.invite(joan, person.email, :manager)) fails e
        and e.kind is :invalid
    }

    expect mia.send(Server.people.list()) == decided
  })
}
