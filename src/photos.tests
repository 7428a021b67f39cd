import codec
import tasks
import test_tabs { css }
import server/scenarios { anonymous, becomes_true, kill, move_clock, start }
import ./crew { Crew, change_by }
import ./main { play }
import ./sign_off

with scenarios

const one_pixel =
  "iVBORw0KGgoAAAANSUhEUgAAAAEAAAABCAYAAAAfFcSJAAAADUlEQVR42mNk+M9QDwADhgGAWjR9awAAAABJRU5ErkJggg=="

pub fn picture() -> calls.Upload<max_photo_bytes> {
  bytes = codec.from_base64(one_pixel) else panic("that's base64")
  calls.Upload { client_file_name: "wall.png", client_content_type: "image/png", bytes }
}

test "a contractor adds a photo to their repair, opens it and removes it" with test_tabs {
  play(() => {
    crew = Crew()
    crew.mia.send(Server.photos.add(crew.list_socket(), picture()))
    tab = crew.eli.open_tab("/repairs/{crew.list_socket()}")
    tab.add_file("wall.png", "image/png", picture().bytes)
    tab.type(css("input[type=file]"), "wall.png")
    expect becomes_true(10s, () => tab.texts(css(".photos small")) == ["Eli"])
    tab.click("Open photo 1")
    tab.click("Remove")
    tab.click("Remove it")
    expect tab.is_visible("There are no photos yet.")
  })
}

test "whoever may add a photo is told who will see it" with test_tabs {
  play(() => {
    crew = Crew()
    address = "/repairs/{crew.list_socket()}"
    warning = "Everyone on the site can see a photo that you add, with any location in it."
    for person in [crew.mia, crew.eli] { expect person.open_tab(address).is_visible(warning) }
    expect not crew.pat.open_tab(address).is_visible(warning)
  })
}

test "Remove is offered only on a contractor's own photo, and removes just that" with test_tabs {
  play(() => {
    crew = Crew()
    socket = crew.list_socket()
    for person in [crew.mia, crew.eli] { person.send(Server.photos.add(socket, picture())) }
    tab = crew.eli.open_tab("/repairs/1")
    tab.click("Open photo 1")
    expect not tab.is_visible("Remove")
    tab.click("Close")
    tab.click("Open photo 2")
    tab.click("Remove")
    tab.click("Remove it")
    expect tab.texts(css(".photos small")) == ["Site manager"]
  })
}

test "another trade can see a photo but not add or remove one, and a stranger can't see it" {
  play(() => {
    crew = Crew()
    socket = crew.list_socket()
    crew.eli.send(Server.photos.add(socket, picture()))
    kill()
    start([])
    photo = copy crew.pat.send(Server.photos.of_repair(socket))[0]
    expect crew.pat.get("/photos/{photo.id}").status() == 200 and not photo.may_remove
    expect anonymous().get("/photos/{photo.id}").status() == 401
    expect crew.pat.send(Server.photos.add(socket, picture())) fails e and e.kind is :forbidden
    expect crew.pat.send(Server.photos.remove(photo.id)) fails e and e.kind is :forbidden
    crew.mia.send(Server.photos.remove(photo.id))
    expect crew.pat.get("/photos/{photo.id}").status() == 404
  })
}

test "a file that isn't a picture is refused, and so is a thirteenth" {
  play(() => {
    crew = Crew()
    socket = crew.list_socket()
    fake = calls.Upload { ..picture(), bytes: concat(["<script>"]) }
    expect crew.eli.send(Server.photos.add(socket, fake)) fails e
      and e.message.contains("Choose a JPEG")
    for _ in 0..12 { crew.eli.send(Server.photos.add(socket, picture())) }
    expect crew.mia.send(Server.photos.add(socket, picture())) fails e
      and e.message.contains("12 photos")
  })
}

test "a photo may be as large as the limit" {
  set_time_limit(120s)
  play(() => {
    crew = Crew()
    var large = picture()
    large.bytes.grow_by(15_000_000 - large.bytes.size, 0)
    crew.eli.send(Server.photos.add(crew.list_socket(), large))
    expect crew.summary(1).photo_count == 1
  })
}

// ## Evidence

// Eli adds a photo to the first repair, and this returns its id.
fn add_one(crew: Crew) -> Text {
  crew.eli.send(Server.photos.add(1, picture()))
  crew.eli.send(Server.photos.of_repair(1)).last()?.id else panic("it was just added")
}

// Returns whether Eli could remove it, which has to be just when he's offered that.
fn try_removing(crew: Crew, id: Str) -> Bool {
  is_offered = crew.eli.send(Server.photos.of_repair(1)).any(it => it.id == id and it.may_remove)
  status = crew.eli.post_call(Server.photos.remove(id)).status()
  expect (status, crew.pat.get("/photos/{id}").status())
    == (if is_offered { (200, 404) } else { (403, 200) })
  is_offered
}

test "only a manager removes a photo that a repair had when it was accepted, even once it's reopened"
    with test_tabs {
  play(() => {
    crew = Crew()
    socket = crew.list_socket()
    (kept, blurred) = (add_one(crew), add_one(crew))
    crew.finish(crew.eli, socket)
    expect try_removing(crew, blurred)
    crew.accept(socket)
    expect not try_removing(crew, kept)
    tab = crew.eli.open_tab("/repairs/1")
    tab.click("Open photo 1")
    expect tab.is_visible("Close") and not tab.is_visible("Remove")

    crew.mia.send(Server.sign_off.reopen(crew.seen(socket), "It's back."))
    expect try_removing(crew, add_one(crew)) and not try_removing(crew, kept)
    crew.mia.send(Server.photos.remove(kept))
    expect crew.summary(socket).photo_count == 0
  })
}

test "reassigning or sending back a repair keeps its photos too, and correcting it doesn't" {
  play(() => {
    crew = Crew()
    socket = crew.list_socket()
    first = add_one(crew)
    for id in [crew.pat_id, crew.eli_id] {
      crew.give(socket, id)
      expect not try_removing(crew, first)
    }

    second = add_one(crew)
    crew.finish(crew.eli, socket)
    crew.mia.send(Server.sign_off.send_back(crew.seen(socket), "Loose."))
    expect not try_removing(crew, second)
    third = add_one(crew)
    change_by(crew.mia, socket, order => { order.title = "Loose socket" })
    expect try_removing(crew, third)
  })
}

test "which photos are evidence doesn't depend on the clock, and lasts through a restart" {
  play(() => {
    crew = Crew()
    (socket, other) = (crew.list_socket(), crew.list_socket())
    earlier = [add_one(crew), add_one(crew)]
    crew.finish(crew.eli, socket)
    move_clock(-10m)
    crew.accept(socket)
    move_clock(-10m)
    later = add_one(crew)
    crew.give(other, crew.pat_id)
    kill()
    start([])
    for id in earlier { expect not try_removing(crew, id) }
    expect try_removing(crew, later)
  })
}

test "a removal that races with an acceptance comes first, or is refused" {
  play(() => {
    crew = Crew()
    crew.finish(crew.eli, crew.list_socket())
    (id, seen) = (add_one(crew), crew.seen(1))
    simulate(only: [], () => {
      is_kept = tasks.map_index(2, i => {
        if i == 0 {
          return crew.eli.post_call(Server.photos.remove(id)).status() == 403
        }

        crew.mia.send(Server.sign_off.accept(seen))
        crew.summary(1).photo_count == 1
      })

      expect is_kept[0] == is_kept[1]
    })
  })
}
