// The site that most scenes start from, and shorthand for what its people do.
import calls { Edit, Seen }
import time
import server/scenarios { TestClient }
import ./account { signed_in }
import ./damage { Damage }
import ./follow_ups
import ./history
import ./listing { WorkOrder }
import ./people { invited }
import ./register
import ./repairs { RepairSummary, Version }
import ./rooms { RoomDetails }
import ./sign_off { Report }
import ./waits

// Mia manages the site, Eli is its electrician, and Pat its plasterer. The rest are ids.
pub data Crew {
  mia: TestClient,
  eli: TestClient,
  pat: TestClient,
  eli_id: Text,
  pat_id: Text,
  kitchen: Text,
  hall: Text,
}

pub fn Crew.new() -> Crew {
  mia = signed_in("mia")
  ((eli, eli_id), (pat, pat_id)) = (invited("Eli", "Electrician"), invited("Pat", "Plasterer"))
  kitchen = mia.send(Server.rooms.add(RoomDetails { name: "Kitchen", floor: "" }))
  hall = mia.send(Server.rooms.add(RoomDetails { name: "Hall", floor: "" }))
  Crew { mia, eli, pat, eli_id, pat_id, kitchen, hall }
}

pub fn Crew.list(
  self,
  title: Str,
  room_id: Str,
  contractor_id: Str,
  waits_for: List<Int> = [],
) -> Int {
  @mia.send(Server.listing.add_defect(WorkOrder { title, room_id, contractor_id }, waits_for))
}

// Lists a defect for Eli, in the kitchen.
pub fn Crew.list_socket(self) -> Int { @list("Dead socket", @kitchen, @eli_id) }

pub fn Crew.follow_up(
  self,
  by: TestClient,
  caused_by: Int,
  title: Str,
  room_id: Str,
  contractor_id: Str,
) -> Int {
  by.send(Server.follow_ups.record(caused_by, WorkOrder { title, room_id, contractor_id }))
}

// A row of a "done" form, for Pat. `rows` has the ids of the earlier ones that it waits for.
pub fn Crew.hole(
  self,
  room_id: Str,
  id: Int = 0,
  waits_for: List<Int> = [],
  rows: List<Int> = [],
  title: Str = "Hole",
) -> Damage {
  order = WorkOrder { title, room_id, contractor_id: @pat_id }
  Damage { id, order, waits_for, waits_for_rows: rows }
}

pub fn Crew.finish(self, contractor: TestClient, number: Int, follow_ups: List<Damage> = []) {
  contractor.send(Server.sign_off.mark_done(@seen(number), Report { follow_ups }))
}

pub fn Crew.accept(self, number: Int) { @mia.send(Server.sign_off.accept(@seen(number))) }

pub fn Crew.withdraw(self, number: Int) {
  @mia.send(Server.sign_off.withdraw(@seen(number), "Listed twice."))
}

pub fn Crew.give(self, number: Int, contractor_id: Str) {
  change_by(@mia, number, order => { order.contractor_id = contractor_id })
}

pub fn Crew.set_due(self, number: Int, day_of_march: Int) {
  change_by(@mia, number, order => { order.due = time.Date.of(2027, 3, day_of_march) })
}

pub fn Crew.summary(self, number: Int) -> RepairSummary {
  @mia.send(Server.repairs.summary(number))
}

pub fn Crew.repair_count(self) -> Int { @mia.send(Server.register.lines()).size }

pub fn Crew.holders(self, number: Int) -> List<Int> {
  @summary(number).open_waits.map(it => it.number)
}

pub fn Crew.set_waits(self, number: Int, waits_for: List<Int>) {
  @set_waits_as(@mia, number, waits_for)
}

pub fn Crew.set_waits_as(self, person: TestClient, number: Int, waits_for: List<Int>) {
  _ = person.send(Server.waits.change(number, Edit.of(@waits_of(number), waits_for)))
}

pub fn Crew.waits_of(self, number: Int) -> List<Int> {
  @mia.send(Server.waits.of_repair(number)).waits_for.map(it => it.number)
}

pub fn Crew.seen(self, number: Int) -> Seen<Version> { seen_by(@mia, number) }

// A repair as a screen that's up to date has it.
pub fn seen_by(person: TestClient, number: Int) -> Seen<Version> {
  Seen.of(person.send(Server.repairs.summary(number)).version)
}

// Who did what to a repair, as this person is told it.
pub fn history_read_by(person: TestClient, number: Int) -> List<Text> {
  person.send(Server.history.of_repair(number)).map(it => "{it.who} {it.what}")
}

pub const listed = "Site manager listed it"

pub fn change_by(person: TestClient, number: Int, make_edit: fn(edit WorkOrder)) {
  saved = person.send(Server.listing.order_of(number))
  var order = copy saved
  make_edit(edit order)
  _ = person.send(Server.listing.change(number, Edit.of(saved, order)))
}

// Dee is a decorator. Eli's #1, Pat's #2 and Dee's #3 are open in the kitchen.
pub data ThreeTrades { crew: Crew, dee: TestClient, dee_id: Text, bathroom: Text }

pub fn ThreeTrades.new() -> ThreeTrades {
  crew = Crew()
  (dee, dee_id) = invited("Dee", "Decorator")
  bathroom = crew.mia.send(Server.rooms.add(RoomDetails { name: "Bathroom", floor: "" }))
  _ = crew.list_socket()
  _ = crew.list("Crack", crew.kitchen, crew.pat_id)
  _ = crew.list("Stain", crew.kitchen, dee_id)
  ThreeTrades { crew, dee, dee_id, bathroom }
}

// #2 waits for #1, and #3 for #2.
pub fn ThreeTrades.in_order() -> ThreeTrades {
  site = ThreeTrades()
  site.crew.set_waits(2, [1])
  site.crew.set_waits(3, [2])
  site
}

// Eli's #1 and Dee's #2 are open in the kitchen, and Pat has nothing yet.
pub data SocketAndWall { crew: Crew, dee: TestClient, dee_id: Text }

pub fn SocketAndWall.new(wall_waits_for: List<Int> = []) -> SocketAndWall {
  crew = Crew()
  (dee, dee_id) = invited("Dee", "Decorator")
  _ = crew.list("Move the socket", crew.kitchen, crew.eli_id)
  _ = crew.list("Paint the wall", crew.kitchen, dee_id, wall_waits_for)
  SocketAndWall { crew, dee, dee_id }
}

// #2 was listed waiting for #1.
pub fn SocketAndWall.in_order() -> SocketAndWall { SocketAndWall(wall_waits_for: [1]) }
