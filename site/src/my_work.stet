// What a contractor has left to do, room by room.
import calls
import icons { Icon }
import ../../src/workload { Visit, Workload }
import ./done_dialog
import ./list_changes { WatchList }
import ./repair_row { RepairRow }

// Moving a repair to the held section would close its "done" dialog, and lose the follow-ups that
// are in it. So the list stays as it was until that's closed, and the server says what's wrong.
pub view MyWork(work: Workload) {
  live would_close_dialog = work.held.any(it => it.number == done_dialog.open_for)
  live shown = calls.keep_previous(if @would_close_dialog { none } else { some(work) })

  <Sections work={@shown.value else work}/>
}

view Sections(work: Workload) {
  live to_do = work.visits.sum(visit => visit.repairs.size)

  <title>"My work"</title>
  <WatchList list={:work(work)}/>
  <hgroup>
    <h1>"My work"</h1>
    <p class="facts">
      <span class="keyed open">"{@to_do} to do"</span>
      if not work.held.is_empty() { <span class="keyed held">"{work.held.size} held"</span> }
      <span class="keyed done">"{work.awaiting.size} awaiting acceptance"</span>
      <span class="keyed accepted">"{work.accepted} accepted"</span>
    </p>
  </hgroup>
  if work.visits.is_empty() and work.held.is_empty() {
    <div class="empty">
      <Icon name={icons.circle_check}/>
      <h2>"You have nothing to repair"</h2>
      <p>"Anything that's given to you, or sent back, will show here."</p>
    </div>
  }
  for visit in work.visits { <RoomVisit visit={visit}/> }
  if not work.held.is_empty() {
    <section>
      <hgroup>
        <h2>"Held"</h2>
        <p>"Don't come for these yet. Each is waiting for another repair."</p>
      </hgroup>
      <ul class="repairs">
        for repair in work.held { <RepairRow repair={repair} caption={repair.room}/> }
      </ul>
    </section>
  }
  if not work.awaiting.is_empty() {
    <section>
      <h2>"Awaiting acceptance"</h2>
      <ul class="repairs">
        for repair in work.awaiting { <RepairRow repair={repair} caption={repair.room}/> }
      </ul>
    </section>
  }
}

view RoomVisit(visit: Visit) {
  <section class="visit">
    <header>
      <h2><a href="/rooms/{visit.room_id}">{visit.room}</a></h2>
      if visit.is_last_trade { <span class="badge toned open">"Waiting only on you"</span> }
    </header>
    <ul class="repairs">
      for repair in visit.repairs { <RepairRow repair={repair}/> }
    </ul>
  </section>
}
