// The shelf slides over the panel, so that it can be reached from the studio and from the guide.
import icons { Icon }
import uploads
import widgets/dialog
import ../captions { KeepingTrouble }
import ../shelf
import ../transfer

pub view ShelfSheet() {
  <dialog.Sheet side={:right} class="shelf" aria-label="Your pieces" on.close={shelf.close()}>
    <header>
      <h2>"Your pieces"</h2>
      <button class="icon ghost" aria-label="Close" on.click={shelf.close()}>
        <Icon name={icons.x}/>
      </button>
    </header>
    <KeepingTrouble/>
    <div class="controls downloads">
      <button on.click={transfer.download()}><Icon name={icons.download}/>"Download piece"</button>
      <uploads.FileButton multiple={false} on.files={transfer.open(value)}>
        <Icon name={icons.folder_open}/>"Open a file…"
      </uploads.FileButton>
    </div>
  </dialog.Sheet>
}
