// Everything about one repair.
import calls
import icons { Icon }
import widgets/menus { Menu, MenuItem }
import ../../src/access { Action }
import ../../src/chains { Chain }
import ../../src/follow_ups
import ../../src/history
import ../../src/listing { WorkOrder }
import ../../src/people { NameTag }
import ../../src/photos
import ../../src/repairs { RepairSummary }
import ../../src/sign_off
import ../../src/waits
import ./chain_tree { ChainTree }
import ./forms { ReasonDialog, who_reads_reason }
import ./layout { Shell }
import ./names { RepairName, repair_name, with_trade }
import ./photo_strip { PhotoStrip }
import ./repair_buttons { RepairButtons }
import ./repair_status { Due, OpenWaits, SetbackNotice, StatusBadge }
import ./timeline { NoteForm, Timeline }
import ./wait_panel { WaitPanel }
import ./work_forms { EditRepairDialog, FollowUpDialog }

view RepairScreen(number: Int) at "/repairs/{number}" in Shell {
  live repair = await Server.repairs.summary(number)
  live order = await Server.listing.order_of(number)
  live chain = await Server.chains.containing(number)
  live blamed = await Server.follow_ups.counted_against(number)
  live all_waits = await Server.waits.of_repair(number)
  live pictures = await Server.photos.of_repair(number)
  live entries = await Server.history.of_repair(number)

  <title>{repair_name(number, @repair.title)}</title>
  <header>
    <hgroup>
      <h1><RepairName number={number} title={@repair.title}/></h1>
      <Facts repair={@repair} blamed={@blamed}/>
    </hgroup>
    <div class="row">
      <RepairButtons repair={@repair}/>
      <MoreActions repair={@repair} order={@order}/>
    </div>
  </header>
  if not @repair.open_waits.is_empty() {
    <div class="open-waits"><OpenWaits repair={@repair}/></div>
  }
  if @repair.setback is some(setback) { <SetbackNotice setback={setback}/> }
  if not @order.description.is_blank() { <p class="typed">{@order.description}</p> }
  <div class="repair-panels">
    <div class="stack">
      <PhotoStrip number={number} listed={@pictures} may_add={@repair.allowed.has(:add_to)}/>
      <WaitPanel repair={@repair} waits={@all_waits}/>
      <FollowUps repair={@repair} chain={@chain}/>
    </div>
    <section>
      <h2>"History"</h2>
      <Timeline entries={@entries}/>
      if @repair.allowed.has(:add_to) { <NoteForm repair={@repair}/> }
    </section>
  </div>
}

view Facts(repair: RepairSummary, blamed: NameTag?) {
  <p class="facts">
    <StatusBadge status={repair.status}/>
    <a href="/rooms/{repair.room_id}">{repair.room}</a>
    <span>{with_trade(repair.contractor)}</span>
    if repair.status is :open and repair.due is some(day) { <Due day={day}/> }
    if blamed is some(tag) { <span>"Counted against {with_trade(tag)}"</span> }
  </p>
}

view FollowUps(repair: RepairSummary, chain: Chain) {
  var is_recording = false

  <section>
    <header>
      <h2>"Follow-ups"</h2>
      if repair.allowed.has(:record_follow_up) {
        <button class="small" on.click={@is_recording = true}>
          <Icon name={icons.plus}/>"Record a follow-up"
        </button>
      }
    </header>
    if chain.follow_ups.is_empty() {
      <p class="muted">"This is an original defect, and it has caused no other work."</p>
    } else {
      <ChainTree chain={chain} current={repair.number}/>
    }
    if @is_recording {
      <FollowUpDialog cause={repair} on.close={@is_recording = false}/>
    }
  </section>
}

// These are a manager's corrections, which are too rare to need buttons of their own.
view MoreActions(repair: RepairSummary, order: WorkOrder) {
  live decision = calls.deciding_on(repair.version)
  live title = repair_name(repair.number, repair.title)
  var chosen: Action? = none

  if repair.allowed.any(it => it is :change | :withdraw | :reopen) {
    <Menu class="icon" aria-label="More">
      view label() { <Icon name={icons.ellipsis}/> }
      if repair.allowed.has(:change) {
        <MenuItem on.click={@chosen = :change}>"Edit or reassign"</MenuItem>
      }
      if repair.allowed.has(:withdraw) {
        <MenuItem on.click={@chosen = :withdraw}>"Withdraw"</MenuItem>
      }
      if repair.allowed.has(:reopen) { <MenuItem on.click={@chosen = :reopen}>"Reopen"</MenuItem> }
    </Menu>
  }
  if @chosen is some(:change) {
    <EditRepairDialog number={repair.number} order={order} on.close={@chosen = none}/>
  }
  if @chosen is some(:withdraw) {
    <ReasonDialog
      title={@title}
      question="Why is it no longer needed?"
      button="Withdraw it"
      on.reason={await Server.sign_off.withdraw(@decision.seen, value)}
      on.close={@chosen = none}
    />
  }
  if @chosen is some(:reopen) {
    <ReasonDialog
      title={@title}
      question="Why is it being reopened?"
      hint={who_reads_reason(repair.contractor.name)}
      button="Reopen it"
      on.reason={await Server.sign_off.reopen(@decision.seen, value)}
      on.close={@chosen = none}
    />
  }
}
