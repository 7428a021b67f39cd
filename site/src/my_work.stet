// What a contractor has left to do, room by room.
import icons { Icon }
import ../../src/workload { Visit, Workload }
import ./repair_row { RepairRow }

pub view MyWork(work: Workload) {
  live to_do = work.visits.sum(visit => visit.repairs.size)

  <title>"My work"</title>
  <hgroup>
    <h1>"My work"</h1>
    <p class="facts">
      <span class="keyed open">"{@to_do} to do"</span>
      <span class="keyed done">"{work.awaiting.size} awaiting acceptance"</span>
      <span class="keyed accepted">"{work.accepted} accepted"</span>
    </p>
  </hgroup>
  if work.visits.is_empty() {
    <div class="empty">
      <Icon name={icons.circle_check}/>
      <h2>"You have nothing to repair"</h2>
      <p>"Anything that's given to you, or sent back, will show here."</p>
    </div>
  }
  for visit in work.visits { <RoomVisit visit={visit}/> }
  if not work.awaiting.is_empty() {
    <section>
      <h2>"Awaiting acceptance"</h2>
      <ul class="repairs">
        for repair in work.awaiting { <RepairRow repair={repair} caption={repair.room}/> }
      </ul>
    </section>
  }
}

view RoomVisit(visit: Visit) {
  <section class="visit">
    <header>
      <h2><a href="/rooms/{visit.room_id}">{visit.room}</a></h2>
      if visit.is_last_trade { <span class="badge toned open">"Waiting only on you"</span> }
    </header>
    <ul class="repairs">
      for repair in visit.repairs { <RepairRow repair={repair}/> }
    </ul>
  </section>
}
