// Opens a person's own photograph. It's read in the browser, and goes nowhere else.
import browser
import widgets/toasts
import ./pictures/photo
import ./rules/board { columns }
import ./setup

pub action open(files: List<File>, wanted: Text = "a picture") {
  restart if running

  file = files.first() else return
  if await pixels_of(file) is some(pixels) {
    setup.choose_drawing(photo.drawing_of(pixels))
  } else {
    toasts.show("That file couldn't be read as {wanted}.", kind: :error)
  }
}

// The square in the middle of the photograph, with a pixel for each cell.
fn pixels_of(file: File) -> List<u8>? {
  bytes = try await Files.read_bytes(file)
  image = await window.create_image_bitmap(Blob([Uint8Array(bytes)])) catch _ { return none }
  pen = try OffscreenCanvas(columns, columns).get_context("2d")
  side = min(image.width, image.height)
  (left, top) = ((image.width - side) / 2, (image.height - side) / 2)
  pen.image_smoothing_quality = :high
  pen.draw_image(image, left, top, side, side, 0, 0, columns, columns)
  image.close()
  pen.get_image_data(0, 0, columns, columns).data.list()
}
