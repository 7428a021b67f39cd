// The buttons that move a repair along. The server says which of them this person may press.
import calls
import icons { Icon }
import widgets/toasts
import ../../src/repairs { RepairSummary }
import ../../src/sign_off
import ./done_dialog { DoneDialog }
import ./forms { ReasonDialog, who_reads_reason }
import ./list_changes
import ./names { repair_name }

pub view RepairButtons(repair: RepairSummary, is_in_list: Bool = false) {
  live decision = calls.deciding_on(repair.version)
  live name = "#{repair.number}"
  var is_finishing = false
  var is_sending_back = false

  // Stet would drop a quick second press with no message. In a list, `allows_press` says why.
  live double_press: Text? = if is_in_list { "" } else { none }

  fn take_back() {
    if list_changes.allows_press() { await Server.sign_off.take_back(@decision.seen) }
  }

  fn accept() {
    if not list_changes.allows_press() { return }
    message = "Accepted {repair_name(repair.number, repair.title)}"
    await Server.sign_off.accept(@decision.seen)
    toasts.show(message, kind: :success)
  }

  if repair.allowed.has(:mark_done) {
    <button aria-label="Mark done {@name}" on.click={@is_finishing = true}>
      <Icon name={icons.check}/>"Mark done"
    </button>
  }
  if repair.allowed.has(:take_back) {
    <button
      aria-label="Not done yet {@name}"
      data-allow-double-press={@double_press}
      on.click={await take_back()}
    >
      <Icon name={icons.undo_2}/>"Not done yet"
    </button>
  }
  if repair.allowed.has(:send_back) {
    <button aria-label="Send back {@name}" on.click={@is_sending_back = true}>
      <Icon name={icons.undo_2}/>"Send back"
    </button>
  }
  if repair.allowed.has(:accept) {
    <button
      class="accept"
      aria-label="Accept {@name}"
      data-allow-double-press={@double_press}
      on.click={await accept()}
    >
      <Icon name={icons.check}/>"Accept"
    </button>
  }

  if @is_finishing {
    <DoneDialog
      repair={repair}
      on.report={await Server.sign_off.mark_done(@decision.seen, value)}
      on.close={@is_finishing = false}
    />
  }
  if @is_sending_back {
    <ReasonDialog
      title={repair_name(repair.number, repair.title)}
      question="What does {repair.contractor.name} still have to do?"
      hint={who_reads_reason(repair.contractor.name)}
      button="Send it back"
      on.reason={await Server.sign_off.send_back(@decision.seen, value)}
      on.close={@is_sending_back = false}
    />
  }
}
