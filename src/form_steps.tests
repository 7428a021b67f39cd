// Shorthand for filling in the forms that list work.
import test_tabs { BrowserTab, css }

// The label of the field for waits, in a repair's "Change" dialog and in the other forms.
pub const first_field = "What has to be done first?"
pub const waits_field = "Waits for (optional)"

// Picks a repair to wait for, from the list under that field.
pub fn choose(tab: BrowserTab, field: Str, repair: Str) {
  tab.click(field)
  tab.click(css("[role=option] strong", text: repair))
}

// Selects a follow-up in the "done" form. The first is 1.
pub fn row(position: Int) -> Text { "[aria-label='Follow-up {position}']" }

// `after` is the title of an earlier row that this one waits for.
pub fn add_row(
  tab: BrowserTab,
  title: Str,
  contractor_id: Str,
  room_id: Str? = none,
  after: Str? = none,
) {
  added = row(tab.count(css(".damage")) + 1)
  tab.click("Add a follow-up")
  tab.type(css("{added} input[required]"), title)
  if room_id is some(id) {
    tab.type(css("{added} .field-pair > :first-child select"), id)
  }

  tab.type(css("{added} .field-pair > :last-child select"), contractor_id)
  if after is some(earlier) {
    tab.click(css("{added} label", text: "Waits for “{earlier}”"))
  }
}
