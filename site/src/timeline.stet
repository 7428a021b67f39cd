// A repair's history, and the form that adds a note to it.
import calls
import widgets/relative_time { RelativeTime }
import ../../src/history { Entry }
import ../../src/repairs { RepairSummary }

pub view Timeline(entries: List<Entry>) {
  <ol class="timeline">
    for entry in entries {
      <li>
        <p><strong>{entry.who}</strong>" {entry.what}"</p>
        <RelativeTime at={entry.at} is_past={true}/>
        if entry.note is some(note) { <p class="note typed">{note}</p> }
      </li>
    }
  </ol>
}

pub view NoteForm(repair: RepairSummary) {
  live decision = calls.deciding_on(repair.version)

  <form
    on.submit={
      await Server.history.add_note(@decision.seen, form)
      form.reset()
    }
  >
    <div>
      <label>
        <textarea
          name="note"
          aria-label="Note"
          placeholder="Ask a question, or say what's holding it up"
          required
        ></textarea>
        <small>"Only managers and {repair.contractor.name} can read this."</small>
      </label>
    </div>
    <button>"Add note"</button>
  </form>
}
