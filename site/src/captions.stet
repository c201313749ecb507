// The text that lies over the wall.
import shading { Vec2 }
import ./hand
import ./pattern
import ./scene/stage
import ./studio
import ./vault

// The last few pegs of the sequence.
pub view Ticker() {
  live route = studio.loom.route
  live latest = @route[max(@route.size - 9, 0)..].map(peg => "{peg + 1}")

  <p class="ticker" aria-hidden="true">
    for k, number in @latest key k { <span>{number}</span> }
  </p>
}

// The numbers of the pegs at the ends of this step's chord, and of enough others to count from.
pub view PegNumbers(step: Int, window: Vec2) {
  live camera = hand.lens.narrow(stage.camera_for(window))
  live ends = [studio.loom.route[max(step - 1, 0)], studio.loom.route[step]]
  live interval = if studio.loom.pegs.size > 48 { 10 } else { 1 }

  for k in 0..studio.loom.pegs.size {
    if @ends.has(k) or (k + 1) % @interval == 0 {
      place = pattern.label_place(studio.loom.pegs, k, 21)
      share = (place - @camera.top_left) / @camera.size * 100
      <span
        class="peg-number"
        class.current={@ends.has(k)}
        aria-hidden="true"
        style.left="{F64(share.x)}%"
        style.top="{F64(share.y)}%"
      >
        {k + 1}
      </span>
    }
  }
}

pub view KeepingTrouble() {
  if vault.is_failing {
    <p class="trouble" role="alert">
      "This browser can't keep your work just now. Download the piece, or make some room."
    </p>
  }
}
