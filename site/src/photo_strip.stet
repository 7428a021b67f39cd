// A repair's photos, which open large enough to find a hairline crack in.
import icons { Icon }
import locale
import uploads
import extra/zoomable { Zoomable }
import widgets/dialog
import ../../share/photo_limits { max_photos_per_repair }
import ../../src/photos { ListedPhoto }

action attach(file: File, number: Int) {
  overlap if running

  _ = await uploads.send(file, () => await Server.photos.add(number, file), group: "{number}")
}

pub view PhotoStrip(number: Int, listed: List<ListedPhoto>, may_add: Bool) {
  live is_adding_offered = may_add and listed.size < max_photos_per_repair
  var open_id: Text? = none

  <section>
    <header>
      <h2>"Photos"</h2>
      if @is_adding_offered {
        <uploads.FileButton
          class="small"
          accept="image/*"
          on.files={for file in value { attach(file, number) }}
        >
          <Icon name={icons.camera}/>"Add photos"
        </uploads.FileButton>
      }
    </header>
    if @is_adding_offered {
      <p class="facts">
        "Everyone on the site can see a photo that you add, with any location in it."
      </p>
    }
    if listed.is_empty() {
      <p class="muted">"There are no photos yet."</p>
    } else {
      <div class="photos">
        for i, photo in listed {
          <button class="plain" aria-label="Open photo {i + 1}" on.click={@open_id = photo.id}>
            <img src="/photos/{photo.id}" alt="" loading="lazy"/>
            <small class="muted">{photo.by}</small>
          </button>
        }
      </div>
    }
    <uploads.UploadList group="{number}"/>
    if listed.find_where(it => it.id == @open_id) is some(index) {
      <Viewer listed={listed} index={index} on.show={@open_id = value}/>
    }
  </section>
}

// `on.show` is given the id of the photo to show next, or none to close this.
view Viewer(listed: List<ListedPhoto>, index: Size, on.show: Text?) {
  fn remove(id: Text) {
    if await dialog.confirm("Remove this photo?", accept: "Remove it", is_destructive: true) {
      await Server.photos.remove(id)
    }
  }

  photo = listed.get(index) else return

  <dialog.Dialog class="viewer" aria-label="Photo" on.close={on.show(none)}>
    <Zoomable
      label="Photos"
      index={index}
      count={listed.size}
      on.swipe={on.show(listed.get(value)?.id)}
    >
      <img src="/photos/{photo.id}" alt="Photo {index + 1} of {listed.size}"/>
    </Zoomable>
    <div class="row">
      <span class="muted">"{photo.by}, {locale.date_time(photo.at)}"</span>
      if photo.may_remove {
        <button class="ghost" on.click={await remove(photo.id)}>"Remove"</button>
      }
      <button class="end" on.click={on.show(none)}>"Close"</button>
    </div>
  </dialog.Dialog>
}
