import test_tabs { css }
import server/scenarios
import ./account { signed_in }
import ./main { play }
import ./people { invited }

test "a manager adds rooms, but not two with one name" with scenarios, test_tabs {
  play(() => {
    tab = signed_in("mia").open_tab("/")
    tab.click("Add rooms")
    for name in ["Kitchen", "Hall", " kitchen"] {
      tab.type("Room name", name)
      tab.click("Add room")
    }

    expect tab.is_visible("There's already a room called Kitchen.")
    tab.click("Close")
    expect tab.texts(css(".room h3")) == ["Kitchen", "Hall"]
  })
}

test "a contractor can't add a room" with scenarios {
  play(() => {
    adding = Server.rooms.add(RoomDetails { name: "Attic", floor: "" })
    expect invited("Eli").0.send(adding) fails e
      and e.message == "Only the site manager can add a room."
  })
}
