// The photos that a repair had when it was accepted, sent back or given to someone else. Only a
// manager can remove those.
import ./state { Photo, State }

pub fn keep_photos_of(edit db: State, number: Int) {
  claim every id: Text {
    was = (old db).photos.row(id)
    db.photos.row(id) == (if was?.repair == number { marked(was) } else { was })
  }

  rows = db.photos.all_with_key(it => it.repair, number).to_list()
  for done, (id, photo) in rows {
    invariant every key: Text {
      was = (old db).photos.row(key)
      db.photos.row(key) == (if any i in 0..done { rows[i].0 == key } { marked(was) } else { was })
    }

    db.photos.put(id, Photo { ..photo, is_evidence: true })
  }
}

spec fn marked(photo: Photo?) -> Photo? { Photo { ..(try photo), is_evidence: true } }

pub fn includes(db: State, photo: Photo) -> Bool {
  // The rules share this function with the code, so they rest on this.
  claim if photo.is_evidence is some(is_marked) { result == is_marked }

  photo.is_evidence else was_judged_since(db, photo)
}

// Earlier releases marked no photos, so theirs go by the time. A tie keeps the photo.
fn was_judged_since(db: State, photo: Photo) -> Bool {
  db.history.all().under(photo.repair).to_list().any(((_, event)) => {
    event.deed is :accepted | :sent_back | :reassigned(_) and event.at >= photo.at
  })
}
