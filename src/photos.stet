// Photos of a defect, or of its repair.
import calls
import server/backend { After, Request, Tx, User }
import server/backend_uploads { SavedFile }
import server/http
import ../share/photo_limits { max_photo_bytes, max_photos_per_repair }
import ./access
import ./people
import ./state { database, Photo, State }

pub data ListedPhoto { key id: Text, by: Text, at: Moment, may_remove: Bool }

export query of_repair(user: User, db: State, number: Int) -> List<ListedPhoto> {
  caller = access.viewer(user)
  access.photos_of(db, caller, number).map(((id, photo)) => ListedPhoto {
    id,
    by: people.name_tag(db, photo.by).name,
    at: photo.at,
    may_remove: access.refusal_to_remove(db, caller, photo) is none,
  })
}

export mutation add(
  _: User,
  number: Int,
  photo: calls.Upload<max_photo_bytes>,
) -> After<NewPhoto, ()> {
  run in background

  After(NewPhoto { number, photo })
}

data NewPhoto { number: Int, photo: calls.Upload<max_photo_bytes> }

NewPhoto is backend_uploads.Change {
  fn save(self, _: User, edit db: State, edit tx: Tx, file: SavedFile) {
    _ = access.repair_for(db, tx, @number, :add_to)
    if not file.is_picture() {
      fail calls.invalid("Choose a JPEG, PNG, WebP or GIF picture.")
    }

    if db.photos.count_by(it => it.repair, @number) >= max_photos_per_repair {
      fail calls.invalid("A repair can have {max_photos_per_repair} photos. Remove one first.")
    }

    added = Photo { repair: @number, file, by: tx.user_id, at: tx.now, is_evidence: false }
    db.photos.insert(tx.new_id(), added)
  }
}

export mutation remove(edit db: State, edit tx: Tx, id: Text) {
  caller = access.actor(tx)
  photo = access.photo(db, caller, id)
  if access.refusal_to_remove(db, caller, photo) is some(reason) { fail calls.forbidden(reason) }
  db.photos.remove(id)
}

pub fn send(caller: http.SignedIn<Text>, edit out: http.Stream, request: Request, id: Str) {
  folder = database.upload_folder()
  backend_uploads.send(request, caller, database.state(), folder, edit out, (db, user) => {
    access.photo(db, access.viewer(user), id).file
  })
}
