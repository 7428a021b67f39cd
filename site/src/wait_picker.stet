// The field for choosing what a repair waits for.
import browser
import calls
import unicode
import widgets/combobox { Option }
import ../../share/wait_lists { max_waits }
import ../../src/repairs { Related }
import ../../src/waits
import ./names { RepairName, repair_name }
import ./repair_status { StatusBadge }

// `waiter` is the repair that's to wait, if it has been listed.
pub view WaitPicker(
  id: HtmlName = "waits-for",
  label: Str = "Waits for (optional)",
  waiter: Int? = none,
  room_id: Str,
  chosen: List<Int>,
  on.change: List<Int>,
) {
  var search = ""
  live has_text = not unicode.trim(@search).is_empty()

  // Spaces ask for no repair. If they brought up the list, Enter would pick the first in it.
  live is_only_spaces = not @has_text and not @search.is_empty()
  live latest = Server.waits.offer(waiter, room_id, chosen, @search)
  live offer = calls.keep_previous(@latest)
  live known = Map.of(
    if @offer.value is some(it) { it.chosen + it.others } else { [] },
    it => ("{it.number}", it),
  )
  live options = @latest.map(it => it.others.map(other => option(other.number, @known)))

  // Only picks are saved, so any other text stops whichever form this is in.
  task stop_form {
    restart on @has_text

    await next_draw()
    field = document.get_element_by_id(id)?.as<HTMLInputElement>() else panic("it's drawn below")
    field.set_custom_validity(
      if @has_text { "Pick a repair from the list, or clear this text." } else { "" }
    )
  }

  <div class="wait-picker">
    <label for={id}>{label}</label>
    <combobox.MultiSelect
      id={id}
      placeholder="Add a repair"
      chosen={chosen.map(number => option(number, @known))}
      options={if @is_only_spaces { [] } else { @options }}
      no_options={if @is_only_spaces { "" } else { "No repair matches." }}
      on.search={@search = value}
      on.change={on.change(value.map(number_of))}
    >
      view row(offered) {
        if @known.get(offered.value) is some(other) { <Candidate repair={other}/> }
      }
    </combobox.MultiSelect>
    <small class="muted">
      "Choose up to {max_waits}. It can't be marked done while one is open."
    </small>
  </div>
}

fn option(number: Int, known: Map<Text, Related>) -> Option {
  Option { value: "{number}", label: repair_name(number, known.get("{number}")?.title else "") }
}

fn number_of(choice: Option) -> Int { choice.value.to_int() else panic("each option is a number") }

view Candidate(repair: Related) {
  <span class="candidate">
    <span class="about">
      <strong><RepairName number={repair.number} title={repair.title}/></strong>
      <small class="muted">"{repair.room} · {repair.contractor}"</small>
    </span>
    if repair.status is not :open { <StatusBadge status={repair.status}/> }
  </span>
}
