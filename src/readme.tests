// Follows the example in README.md, so change the two together.
import test_tabs { css, open_tab }
import server/scenarios { becomes_true, checkpoint, wait }
import ./account { mailed_code, sign_in_by_form }
import ./main { play }

with scenarios, test_tabs

test "README.md's example goes from a new site to a room that's signed off" {
  set_time_limit(120s)
  play(() => {
    (office, since) = (open_tab("/"), checkpoint())
    sign_in_by_form(office, "mia", "a-password")
    office.click("Add rooms")
    office.type("Room name", "Kitchen")
    office.click("Add room")
    office.click("Close")

    office.click("People")
    office.click("Invite someone")
    office.type("Name", "Eli")
    office.type("Email", "eli@example.com")
    office.click("Send invitation")

    office.click("Rooms")
    office.click("List defects")
    office.type("What's wrong?", "Move the socket")
    office.type("Room", "Kitchen")
    office.type("Contractor", "Eli")
    office.click("Add to the list")
    office.click("Close")

    eli = open_tab("/reset#{mailed_code("eli", since)}", browser: "private")
    eli.type("Password", "8 chars!")
    eli.click("Set password")
    eli.click("Sign in with it")
    sign_in_by_form(eli, "eli", "8 chars!")
    expect eli.texts(css("h1, .repair h3")) == ["My work", "#1 Move the socket"]

    eli.click("Mark done #1")
    eli.click("Add a follow-up")
    eli.type("What needs fixing now?", "Plaster the hole")
    eli.type("Contractor", "Eli")
    eli.click("It's done")
    not_ready: List<Text> = ["Not ready", "Waiting on Eli, with 1 follow-up open"]
    expect becomes_true(15s, () => office.texts(css(".room :is(.badge, p)")) == not_ready)

    eli.click("Mark done #2")
    eli.click("It's done")
    ready: List<Text> = ["Kitchen", "2 repairs to check"]
    expect becomes_true(15s, () => office.texts(css(".ready-room :is(h3, a)")) == ready)

    office.click("Inspect Kitchen")
    office.click("Accept #1")
    wait(2s)
    office.click("Accept #2")
    expect office.texts(css(".verdict p")).first() == "Signed off"
    office.click("Follow-ups")
    expect office.texts(css(".chain-link small"))
      == ["Kitchen · Eli · original defect", "Kitchen · Eli · caused by #1"]
  })
}
