// An item's photos: one to zoom in on, the rest as thumbnails, and a place to add more.
import icons { Icon }
import uploads
import extra/zoomable { Zoomable }
import ../../src/overview { Entry }
import ../../src/photos

pub view ItemPhotos(id: Text, entry: Entry) {
  var chosen = 0
  live count = entry.photo_ids.size
  live shown = @chosen.clamp(0, max(0, @count - 1))

  photo_id = entry.photo_ids.get(@shown) else return

  <div class="photo">
    <Zoomable label="Photos" fills={true} index={@shown} count={@count} on.swipe={@chosen = value}>
      <img src="/photos/{id}/{entry.id}/{photo_id}" alt={entry.description}/>
    </Zoomable>
  </div>
  <div class="row">
    for i, other_id in entry.photo_ids key other_id {
      <button
        class="plain thumbnail"
        aria-label="Photo {i + 1}"
        aria-pressed={i == @shown}
        on.click={@chosen = i}
      >
        <img src="/photos/{id}/{entry.id}/{other_id}" alt=""/>
      </button>
    }
    if entry.may_change {
      <button
        class="ghost end"
        key={photo_id}
        on.click={await Server.photos.remove(id, entry.id, photo_id)}
      >
        "Remove this photo"
      </button>
    }
  </div>
}

action attach(file: File, id: Text, item_id: Text) {
  overlap if running

  _ = await uploads.send(file, () => await Server.photos.add(id, item_id, file), group: item_id)
}

pub view PhotoDrop(id: Text, item_id: Text) {
  <uploads.DropZone class="empty" on.files={for file in value { attach(file, id, item_id) }}>
    <p>"A photo of the damage or of a receipt helps the adjuster."</p>
    <uploads.FileButton
      accept="image/jpeg,image/png,image/gif,image/webp"
      on.files={for file in value { attach(file, id, item_id) }}
    >
      <Icon name={icons.camera}/>"Add photos"
    </uploads.FileButton>
    <uploads.UploadList group={item_id}/>
  </uploads.DropZone>
}
