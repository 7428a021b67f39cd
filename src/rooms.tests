import test_tabs { css }
import server/scenarios
import ./account { signed_in }
import ./crew { Crew }
import ./main { play }

test "a manager adds rooms, but not two with one name" with scenarios, test_tabs {
  play(() => {
    tab = signed_in("mia").open_tab("/")
    tab.click("Add rooms")
    for name in ["Kitchen", "Hall", each(" kitchen", "Kit\u{200b}chen")] {
      tab.type("Room name", name)
      tab.click("Add room")
    }

    expect tab.is_visible("There's already a room called Kitchen.")
    tab.click("Close")
    expect tab.texts(css(".room h3")) == ["Kitchen", "Hall"]
  })
}

test "a manager renames a room, and removes one only if it has no repairs"
    with scenarios, test_tabs {
  play(() => {
    crew = Crew()
    crew.withdraw(crew.list_socket())
    expect crew.mia.send(Server.rooms.remove(crew.kitchen)) fails e
      and e.message.contains("has repairs on record")

    tab = crew.mia.open_tab("/rooms/{crew.kitchen}")
    tab.click("More")
    expect not tab.is_visible("Remove room")
    tab.click("Rename room")
    tab.type("Room name", "Galley")
    tab.click("Save")
    tab.visit("/rooms/{crew.hall}")
    tab.click("More")
    tab.click("Remove room")
    expect tab.texts(css(".room h3")) == ["Galley"]
  })
}

test "a room can't be renamed to look like another" with scenarios {
  play(() => {
    crew = Crew()
    hall = RoomDetails { name: "Hall", floor: "" }
    twin = RoomDetails { name: "kitchen\u{200b}", floor: "Upstairs" }
    expect crew.mia.send(Server.rooms.rename(crew.hall, Edit.of(hall, twin))) fails e
      and e.message == "There's already a room called Kitchen."
  })
}

test "a contractor can't add, rename or remove a room" with scenarios {
  play(() => {
    crew = Crew()
    (hall, attic) =
      (RoomDetails { name: "Hall", floor: "" }, RoomDetails { name: "Attic", floor: "" })
    expect crew.eli.send(Server.rooms.add(attic)) fails e
      and e.message == "Only the site manager can add a room."
    expect crew.eli.send(Server.rooms.rename(crew.hall, Edit.of(hall, attic))) fails e
      and e.kind is :forbidden
    expect crew.eli.send(Server.rooms.remove(crew.hall)) fails e and e.kind is :forbidden
  })
}
