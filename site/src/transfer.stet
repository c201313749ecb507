// Takes a piece out of the browser as a file, and brings one in.
import browser
import widgets/toasts
import ./darkroom
import ./piece_file { Refusal, signature }
import ./shelf
import ./studio

pub fn download() {
  Files.download(File([piece_file.write(studio.piece)], "piece.pegs"))
}

pub action open(files: List<File>) {
  restart if running

  file = files.first() else return
  piece = piece_file.read(await text_of(file)) catch refusal {
    toasts.show("That file {refusal.reason}.", kind: :error)
    return
  }

  studio.open(piece)
  shelf.close()
}

// What's dropped on the wall may be a piece or a photo.
pub action open_dropped(files: List<File>) {
  restart if running

  file = files.first() else return
  if await has_signature(file) {
    open(files)
  } else if Files.content_type(file).starts_with("image/") {
    darkroom.open(files)
  } else {
    darkroom.open(files, wanted: "a picture or a piece")
  }
}

// Another kind of file could be huge, so it isn't read any further than its start.
fn text_of(file: File) -> Text fails Refusal {
  if not await has_signature(file) { fail :not_a_piece }
  await Files.read_text(file) else fail :damaged
}

fn has_signature(file: File) -> Bool {
  await Files.read_text(Files.slice(file, 0, signature.size)) == signature
}
