// One repair in a list.
import icons { Icon }
import ../../src/repairs { Ancestry, Mention, RepairSummary }
import ./names { RepairLink, with_trade }
import ./repair_buttons { RepairButtons }
import ./repair_status { Due, OpenWaits, SetbackNotice, StatusBadge }

// Draws nothing if there are no repairs.
pub view RepairSection(heading: Str, repairs: List<RepairSummary>) {
  if not repairs.is_empty() {
    <section aria-label={heading}>
      <h2>"{heading} " <span class="count">{repairs.size}</span></h2>
      <ul class="repairs">
        for repair in repairs {
          <RepairRow repair={repair} caption={with_trade(repair.contractor)}/>
        }
      </ul>
    </section>
  }
}

pub view RepairRow(repair: RepairSummary, caption: Str = "") {
  <li class="repair {repair.status.name}" class.held={repair.is_held} tabindex="-1">
    <div class="about">
      <h3><RepairLink number={repair.number} title={repair.title}/></h3>
      <p class="facts">
        if not caption.is_empty() { <span>{caption}</span> }
        if repair.status is :open and repair.due is some(day) { <Due day={day}/> }
        if repair.photo_count > 0 {
          <a href="/repairs/{repair.number}">{repair.photo_count.with_noun("photo", "photos")}</a>
        }
      </p>
      if not repair.description.is_blank() { <p class="typed">{repair.description}</p> }
      <Lineage repair={repair}/>
      <HoldingUp held={repair.holding_up}/>
      <OpenWaits repair={repair}/>
      if repair.setback is some(setback) { <SetbackNotice setback={setback}/> }
      if repair.last_word is some(note) { <p class="note typed">{note}</p> }
    </div>
    <div class="row buttons"><RepairButtons repair={repair} is_in_list={true}/></div>
  </li>
}

view Lineage(repair: RepairSummary) {
  if repair.ancestry is some(Ancestry { cause, origin }) {
    <p class="lineage">
      <Icon name={icons.corner_down_right}/>
      "Follow-up to " <RepairLink number={cause.number} title={cause.title}/>
      if origin.number != cause.number {
        ", which goes back to " <RepairLink number={origin.number} title={origin.title}/>
      }
    </p>
  }
  for follow_up in repair.caused {
    <p class="lineage">
      <Icon name={icons.git_branch}/>
      "Caused " <RepairLink number={follow_up.number} title={follow_up.title}/>
      " " <StatusBadge status={follow_up.status}/>
      if follow_up.other_room is some(room) { " in {room}" }
    </p>
  }
}

view HoldingUp(held: List<Mention>) {
  if not held.is_empty() {
    <p class="lineage holding-up">
      <Icon name={icons.users}/>
      "Holding up "
      for i, other in held {
        if i > 0 { ", " }
        <RepairLink number={other.number} title={other.title}/>
      }
    </p>
  }
}
