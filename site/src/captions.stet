// The text that lies over the wall.
import shading { Camera2d, Vec2, vec2 }
import ./hand
import ./labels
import ./scene/stage
import ./studio
import ./vault

// The last few pegs of the sequence.
pub view Ticker() {
  live route = studio.piece.loom.route
  live latest = @route[max(@route.size - 9, 0)..].map(peg => "{peg + 1}")

  <p class="ticker" aria-hidden="true">
    for k, number in @latest key k { <span>{number}</span> }
  </p>
}

// The wood reaches 13 mm beyond the pegs, so a number that's centered this far out is on the wall.
const number_gap: F32 = 21

// A number's sizes are here and not in style.css, since finding it room depends on them. They're in
// the style sheet's pixels.
table Lettering | font_size: F32 | padding: F32 {
  plain         | 11             | 4
  current       | 14             | 6
}

// The most room that a number takes. In any common face, a bold digit is under 0.72 of the font's
// size across, and the page's lines are under 1.5 of it high.
fn Lettering.size_of(self, number: Int) -> Vec2 {
  vec2(F32("{number}".size) * 0.72 * @font_size + @padding * 2, 1.5 * @font_size)
}

// The numbers of the pegs at the ends of this step's chord, and of enough others to count from.
// `window` is in the style sheet's pixels.
pub view PegNumbers(step: Int, window: Vec2) {
  live whole = stage.camera_for(window)
  live camera = hand.lens.narrow(@whole)
  live ends = [studio.piece.loom.route[max(step - 1, 0)], studio.piece.loom.route[step]]
  live interval = if studio.piece.loom.pegs.size > 48 { 10 } else { 1 }

  for k in 0..studio.piece.loom.pegs.size {
    if @ends.has(k) or (k + 1) % @interval == 0 {
      lettering = if @ends.has(k) { Lettering.current } else { Lettering.plain }
      size = lettering.size_of(k + 1) / window * @whole.size
      spot = labels.spot_at_gap_or_closer(
        studio.piece.loom.pegs,
        k,
        number_gap,
        at => scale_to_fit(size, at, @whole) == 1,
      )
      share = (spot - @camera.top_left) / @camera.size * 100
      <span
        class="peg-number"
        class.current={@ends.has(k)}
        aria-hidden="true"
        style.left="{F64(share.x)}%"
        style.top="{F64(share.y)}%"
        style.scale="{F64(scale_to_fit(size, spot, @whole))}"
        style.font-size="{F64(lettering.font_size)}px"
        style.padding-inline="{F64(lettering.padding)}px"
      >
        {k + 1}
      </span>
    }
  }
}

// This is under 1 if a number that's centered here has to shrink to be wholly in view. One does
// only if other pegs hem its own in at the window's edge.
fn scale_to_fit(size: Vec2, at: Vec2, camera: Camera2d) -> F32 {
  room = (at - camera.top_left).min(camera.top_left + camera.size - at) * 2 / size
  min(min(room.x, room.y), 1)
}

pub view KeepingTrouble() {
  if vault.is_failing {
    <p class="trouble" role="alert">
      "This browser can't keep your work just now. Download the piece, or make some room."
    </p>
  }
}
