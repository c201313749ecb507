// The shelf slides over the panel, so that it can be reached from the studio and from the guide.
import icons { Icon }
import uploads
import widgets/dialog
import ../captions { KeepingTrouble }
import ../shelf { Entry }
import ../transfer

pub view ShelfSheet() {
  <dialog.Sheet side={:right} class="shelf" aria-label="Your pieces" on.close={shelf.close()}>
    <header>
      <h2>"Your pieces"</h2>
      <button class="icon ghost" aria-label="Close" on.click={shelf.close()}>
        <Icon name={icons.x}/>
      </button>
    </header>
    <KeepingTrouble/>
    <form class="controls" on.submit={shelf.keep()}>
      <input
        aria-label="Name"
        placeholder="A name for this piece"
        autocomplete="off"
        aria-invalid={shelf.refusal is not none}
        value={shelf.typed_name}
        on.input={shelf.set_name(value)}
      />
      <button class="primary">"Keep"</button>
    </form>
    if shelf.refusal is some(reason) { <p class="refusal danger" role="alert">{reason}</p> }
    <div class="controls downloads">
      <button on.click={transfer.download()}><Icon name={icons.download}/>"Download piece"</button>
      <uploads.FileButton multiple={false} on.files={transfer.open(value)}>
        <Icon name={icons.folder_open}/>"Open a file…"
      </uploads.FileButton>
    </div>
    match shelf.listing {
      :loading => {}
      :unreadable => <p class="danger" role="alert">"This browser won't let the shelf be read."</p>
      :loaded(entries) if entries.is_empty() => <p class="muted">
        "Nothing's on the shelf yet. Keep a piece here, and come back to it another day."
      </p>
      :loaded(entries) => <ul aria-label="Kept pieces" tabindex="-1">
        for entry in entries { <Row entry={entry}/> }
      </ul>
    }
  </dialog.Sheet>
}

view Row(entry: Entry) {
  live name = entry.card?.name else "A damaged piece"

  <li>
    if entry.card is some(card) and entry.is_readable {
      <button class="plain kept" aria-label="Open {@name}" on.click={shelf.open(entry.id)}>
        <Thumbnail bitmap={card.thumbnail}/>
        <span><strong>{@name}</strong><small>{card.progress()}</small></span>
      </button>
    } else {
      <div class="kept">
        <span><strong>{@name}</strong><small class="danger">"This one can't be read."</small></span>
      </div>
    }
    <button class="icon ghost" aria-label="Remove {@name}" on.click={shelf.remove(entry.id, @name)}>
      <Icon name={icons.trash_2}/>
    </button>
  </li>
}

view Thumbnail(bitmap: List<u8>) {
  var file = Files.from_bytes("web.bmp", "image/bmp", bitmap)

  <img file={@file} alt="" width="64" height="64"/>
}
