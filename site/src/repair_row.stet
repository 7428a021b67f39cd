// One repair in a list, and the small parts that describe a repair anywhere.
import icons { Icon }
import time
import ../../share/status { Status }
import ../../src/history { Setback }
import ../../src/people { NameTag }
import ../../src/repairs { Ancestry, Mention, RepairSummary }
import ./repair_buttons { RepairButtons }
import ./today

// Draws nothing if there are no repairs.
pub view RepairSection(heading: Str, repairs: List<RepairSummary>) {
  if not repairs.is_empty() {
    <section aria-label={heading}>
      <h2>"{heading} " <span class="count">{repairs.size}</span></h2>
      <ul class="repairs">
        for repair in repairs {
          <RepairRow repair={repair} caption={with_trade(repair.contractor)}/>
        }
      </ul>
    </section>
  }
}

pub view RepairRow(repair: RepairSummary, caption: Str = "") {
  <li class="repair {repair.status.name}" class.held={repair.is_held} tabindex="-1">
    <div class="about">
      <h3><RepairLink number={repair.number} title={repair.title}/></h3>
      <p class="facts">
        if not caption.is_empty() { <span>{caption}</span> }
        if repair.status is :open and repair.due is some(day) { <Due day={day}/> }
        if repair.photo_count > 0 {
          <a href="/repairs/{repair.number}">{repair.photo_count.with_noun("photo", "photos")}</a>
        }
      </p>
      if not repair.description.is_blank() { <p class="typed">{repair.description}</p> }
      <Lineage repair={repair}/>
      <HoldingUp held={repair.holding_up}/>
      <OpenWaits repair={repair}/>
      if repair.setback is some(setback) { <SetbackNotice setback={setback}/> }
      if repair.last_word is some(note) { <p class="note typed">{note}</p> }
    </div>
    <div class="row buttons"><RepairButtons repair={repair} is_in_list={true}/></div>
  </li>
}

view Lineage(repair: RepairSummary) {
  if repair.ancestry is some(Ancestry { cause, origin }) {
    <p class="lineage">
      <Icon name={icons.corner_down_right}/>
      "Follow-up to " <RepairLink number={cause.number} title={cause.title}/>
      if origin.number != cause.number {
        ", which goes back to " <RepairLink number={origin.number} title={origin.title}/>
      }
    </p>
  }
  for follow_up in repair.caused {
    <p class="lineage">
      <Icon name={icons.git_branch}/>
      "Caused " <RepairLink number={follow_up.number} title={follow_up.title}/>
      " " <StatusBadge status={follow_up.status}/>
      if follow_up.other_room is some(room) { " in {room}" }
    </p>
  }
}

view HoldingUp(held: List<Mention>) {
  if not held.is_empty() {
    <p class="lineage holding-up">
      <Icon name={icons.users}/>
      "Holding up "
      for i, other in held {
        if i > 0 { ", " }
        <RepairLink number={other.number} title={other.title}/>
      }
    </p>
  }
}

// Says what's holding an open repair up, or warns whoever is about to accept a done one.
pub view OpenWaits(repair: RepairSummary) {
  for other in repair.open_waits {
    <p class="open-wait toned" class.held={repair.is_held} class.open={not repair.is_held}>
      if repair.is_held {
        <Icon name={icons.hourglass}/>"Held up by "
      } else {
        <Icon name={icons.triangle_alert}/>"It waited for "
      }
      <RepairLink number={other.number} title={other.title}/>
      " ({other.room}, {other.contractor})"
      if not repair.is_held { ", which is open" }
    </p>
  }
}

pub view SetbackNotice(setback: Setback) {
  <p class="setback">
    <strong>"Sent back"</strong>
    if setback.reason is some(reason) { ": {reason}" }
  </p>
}

pub view RepairLink(number: Int, title: Str) {
  <a href="/repairs/{number}"><span class="repair-number">"#{number}"</span>" {title}"</a>
}

pub view StatusBadge(status: Status) {
  <span class="badge toned {status.name}">{status.label}</span>
}

pub view Due(day: time.Date) {
  if today.has_passed(day) {
    <span class="overdue">"Overdue since {today.in_words(day)}"</span>
  } else {
    <span>"Due {today.in_words(day)}"</span>
  }
}

pub fn with_trade(tag: NameTag) -> Text {
  if tag.trade.is_blank() { copy tag.name } else { "{tag.name}, {tag.trade}" }
}
