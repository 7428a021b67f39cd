// Each scene is played twice, with different private words, and Pat must be sent the same in both.
import server/scenarios { Reply, TestClient, anonymous }
import server/two_worlds
import ../share/wording
import ./access { work_through_a_repair }
import ./crew { Crew, change_by }
import ./main { play }
import ./sign_off { Report }
import ./chains
import ./waits
import ./workload

with scenarios

// Every way to write something private.
type Writing =
  | own_note
  | managers_note
  | done
  | sent_back
  | withdrawn
  | reopened
  | accepted_and_reopened

fn is_handed_on(writing: Writing) -> Bool {
  writing is :sent_back | :reopened | :accepted_and_reopened
}

// Lists a repair for each Writing, and takes it as far as that needs. Each has its own, since a
// list shows only what was said last.
fn prepare(crew: Crew, first_given_to: Str) -> List<(Writing, Int)> {
  Writing.all.map(writing => {
    number = crew.list("Dead socket", crew.kitchen, first_given_to)
    change_by(crew.mia, number, order => { order.contractor_id = crew.eli_id })
    _ = crew.follow_up(crew.eli, number, "Hole", crew.kitchen, crew.pat_id)
    if writing is :sent_back | :accepted_and_reopened { crew.finish(crew.eli, number) }
    if writing is :accepted_and_reopened { crew.accept(number) }
    if writing is :reopened { crew.withdraw(number) }
    (writing, number)
  })
}

fn write(crew: Crew, writing: Writing, number: Int, text: wording.Note) -> Reply {
  seen = crew.seen(number)
  reply = match writing {
    :own_note => crew.eli.post_call(Server.history.add_note(seen, text))
    :managers_note => crew.mia.post_call(Server.history.add_note(seen, text))
    :done => crew.eli.post_call(Server.sign_off.mark_done(seen, Report { note: text }))
    :sent_back => crew.mia.post_call(Server.sign_off.send_back(seen, text))
    :withdrawn => crew.mia.post_call(Server.sign_off.withdraw(seen, text))
    :reopened | :accepted_and_reopened => crew.mia.post_call(Server.sign_off.reopen(seen, text))
  }

  // The secret isn't kept merely by losing it.
  for reader in [crew.mia, crew.eli] {
    expect reader.send(Server.history.of_repair(number)).last()?.note == text
  }

  reply
}

fn write_all(crew: Crew, prepared: [(Writing, Int)], text: wording.Note) -> Reply {
  var replies = prepared.map(((writing, number)) => write(crew, writing, number, text))
  replies.pop() else panic("there's a reply for each Writing")
}

// The test can't guess a repair's version, so this makes the calls that need one.
fn pry(crew: Crew, number: Int) {
  (pat, seen) = (crew.pat, crew.seen(number))
  _ = pat.send(Server.repairs.summary(number))
  _ = pat.send(Server.history.of_repair(number))
  _ = pat.send(Server.chains.containing(number))
  _ = pat.send(Server.workload.mine())
  _ = pat.send(Server.waits.of_repair(number))
  for search in ["", "Sloppy"] {
    _ = pat.send(Server.waits.offer(none, crew.kitchen, [number], search))
  }

  _ = pat.post_call(Server.sign_off.accept(seen))
  _ = pat.post_call(Server.sign_off.take_back(seen))
  _ = pat.post_call(Server.sign_off.send_back(seen, "Sloppy."))
  _ = pat.post_call(Server.sign_off.withdraw(seen, "Sloppy."))
  _ = pat.post_call(Server.sign_off.reopen(seen, "Sloppy."))
  _ = pat.post_call(Server.history.add_note(seen, "Sloppy."))
  _ = pat.post_call(Server.sign_off.mark_done(seen, Report {}))
}

test "another contractor can't tell what any note or reason says, even if the repair was once theirs" {
  set_time_limit(10m)
  was_pats = each(false, true)
  two_worlds.run(play, worlds => {
    crew = Crew()
    work_through_a_repair(crew.mia, crew.pat, crew.pat_id, "Pat")
    prepared = prepare(crew, if was_pats { crew.pat_id } else { crew.eli_id })
    _ = worlds.secretly_either(
      owner: crew.eli,
      outsiders: [crew.pat, anonymous()],
      () => write_all(crew, prepared, "Sloppy."),
      () => write_all(crew, prepared, "Nearly there."),
    )

    for (_, number) in prepared { pry(crew, number) }
  })
}

test "a contractor who is given a repair can't tell what was said before, apart from why it came back" {
  set_time_limit(10m)
  two_worlds.run(play, worlds => {
    crew = Crew()
    work_through_a_repair(crew.mia, crew.pat, crew.pat_id, "Pat")
    prepared = prepare(crew, crew.eli_id)
    _ = write_all(crew, prepared.filter(it => is_handed_on(it.0)), "Live wire.")
    private = prepared.filter(it => not is_handed_on(it.0))
    _ = worlds.secretly_either(
      owner: crew.eli,
      outsiders: [crew.pat],
      () => write_all(crew, private, "Sloppy."),
      () => write_all(crew, private, "Nearly there."),
    )

    for (writing, number) in prepared {
      if writing is :done { crew.eli.send(Server.sign_off.take_back(crew.seen(number))) }
      if writing is :withdrawn { _ = write(crew, :reopened, number, "It's needed after all.") }
      change_by(crew.mia, number, order => { order.contractor_id = crew.pat_id })
      pry(crew, number)
    }
  })
}
