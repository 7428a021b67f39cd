// The photos that a repair had when it was accepted, sent back or given to someone else. Only a
// manager can remove those.
import ./state { Photo, State }

pub fn includes(db: State, photo: Photo) -> Bool {
  // The rules share this function with the code, so they rest on this.
  claim if photo.is_evidence is some(is_marked) { result == is_marked }

  photo.is_evidence else was_judged_since(db, photo)
}

// Earlier releases marked no photos, so theirs go by the time. A tie keeps the photo.
fn was_judged_since(db: State, photo: Photo) -> Bool {
  db.history.all().under(photo.repair).to_list().any(((_, event)) => {
    event.deed is :accepted | :sent_back | :reassigned(_) and event.at >= photo.at
  })
}
