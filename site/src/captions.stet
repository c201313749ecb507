// The text that lies over the wall.
import shading { Camera2d, Vec2, vec2 }
import ./hand
import ./pattern
import ./scene/stage
import ./studio
import ./vault

// The last few pegs of the sequence.
pub view Ticker() {
  live route = studio.piece.loom.route
  live latest = @route[max(@route.size - 9, 0)..].map(peg => "{peg + 1}")

  <p class="ticker" aria-hidden="true">
    for k, number in @latest key k { <span>{number}</span> }
  </p>
}

// The numbers of the pegs at the ends of this step's chord, and of enough others to count from.
// `window` is in the style sheet's pixels.
pub view PegNumbers(step: Int, window: Vec2) {
  live whole = stage.camera_for(window)
  live camera = hand.lens.narrow(@whole)
  live ends = [studio.piece.loom.route[max(step - 1, 0)], studio.piece.loom.route[step]]
  live interval = if studio.piece.loom.pegs.size > 48 { 10 } else { 1 }

  for k in 0..studio.piece.loom.pegs.size {
    if @ends.has(k) or (k + 1) % @interval == 0 {
      size = label_pixels(k + 1, is_current: @ends.has(k)) / window * @whole.size
      place = pattern.label_place(
        studio.piece.loom.pegs,
        k,
        21,
        at => scale_to_fit(size, at, @whole) == 1,
      )
      share = (place - @camera.top_left) / @camera.size * 100
      <span
        class="peg-number"
        class.current={@ends.has(k)}
        aria-hidden="true"
        style.left="{F64(share.x)}%"
        style.top="{F64(share.y)}%"
        style.scale="{F64(scale_to_fit(size, place, @whole))}"
      >
        {k + 1}
      </span>
    }
  }
}

// The most room that style.css gives a `.peg-number`, in any common face.
fn label_pixels(number: Int, is_current: Bool) -> Vec2 {
  (font_size, padding): (F32, F32) = if is_current { (14, 6) } else { (11, 4) }
  vec2(F32("{number}".size) * 0.72 * font_size + padding * 2, 1.5 * font_size)
}

// This is under 1 if a number that's centered here has to shrink to be wholly in view. One does
// only if other pegs hem its own in at the window's edge.
fn scale_to_fit(size: Vec2, at: Vec2, camera: Camera2d) -> F32 {
  room = (at - camera.top_left).min(camera.top_left + camera.size - at) * 2 / size
  min(min(room.x, room.y), 1)
}

pub view KeepingTrouble() {
  if vault.is_failing {
    <p class="trouble" role="alert">
      "This browser can't keep your work just now. Download the piece, or make some room."
    </p>
  }
}
