// Photos of an item or its receipt, which the policyholder adds as evidence.
import calls
import server/backend { After, Request, Tx, User }
import server/backend_uploads { SavedFile }
import server/http
import server/private_rows { Private }
import ../share/items { Item }
import ./access
import ./history
import ./state { State, database }

// The ids of a claim, an item on it and a photo of that.
pub type PhotoKey = (Text, Text, Text)

const max_for_each_item = 8

export mutation add(
  _: User,
  id: Text,
  item_id: Text,
  photo: calls.Upload<10_000_000>,
) -> After<NewPhoto, ()> {
  run in background

  After(NewPhoto { id, item_id, photo })
}

data NewPhoto { id: Text, item_id: Text, photo: calls.Upload<10_000_000> }

NewPhoto is backend_uploads.Change {
  fn save(self, user: User, edit db: State, edit tx: Tx, file: SavedFile) {
    attach(user, edit db, edit tx, @id, @item_id, file)
  }
}

pub fn attach(user: User, edit db: State, edit tx: Tx, id: Str, item_id: Str, file: SavedFile) {
  opened = access.claim_for(db, user, id, :list)
  item = opened.file.open_item(item_id)
  if not file.is_picture() {
    fail calls.invalid("Choose a JPEG, PNG, GIF or WebP picture.")
  }

  if keys_for(db, id).count(key => key.1 == item_id) >= max_for_each_item {
    fail calls.invalid("An item can have up to {max_for_each_item} photos.")
  }

  db.photos.insert((id, item_id, tx.new_id()), Private(opened.holder_id, file))
  if item.is_sent() {
    history.record(edit db, edit tx, opened, "added a photo of {item.listed.phrase()}.")
  }
}

export mutation remove(
  user: User,
  edit db: State,
  edit tx: Tx,
  id: Text,
  item_id: Text,
  photo_id: Text,
) {
  var opened = access.claim_for(db, user, id, :list)
  item = opened.file.open_item(item_id)
  if item.ruling is not none {
    fail calls.invalid("An adjuster has ruled on that item, so its photos stay on file.")
  }

  if not db.photos.has((id, item_id, photo_id)) { return }
  db.photos.remove((id, item_id, photo_id))
  if item.is_sent() {
    opened.file.open_items[item_id] = Item { ..item, photos_removed: item.photos_removed + 1 }
    opened.save(edit db)
    history.record(edit db, edit tx, opened, "removed a photo of {item.listed.phrase()}.")
  }
}

// The keys of all the photos on a claim.
pub fn keys_for(db: State, id: Str) -> List<PhotoKey> {
  claim every key: PhotoKey {
    result.has(key) == (key.0 == id and db.photos.row(key) is not none)
  }

  claim result.strictly_sorted((a, b) => a < b)

  db.photos.all().under(id).keys()
}

pub fn ids_by_item(keys: [PhotoKey]) -> Map<Text, List<Text>> {
  var ids = Map<Text, List<Text>>()
  for (_, item_id, photo_id) in keys { ids.get_or_insert(item_id, []).push(photo_id) }
  ids
}

pub fn send(
  caller: http.SignedIn<Text>,
  edit out: http.Stream,
  request: Request,
  id: Str,
  item_id: Str,
  photo_id: Str,
) {
  folder = database.upload_folder()
  backend_uploads.send(request, caller, database.state(), folder, edit out, (db, user) => {
    find(db, user, (id, item_id, photo_id))
  })
}

pub fn find(db: State, user: User, key: PhotoKey) -> SavedFile {
  stored = db.photos.get(key) else fail calls.not_found()
  access.open(user, stored) else fail calls.not_found()
}
