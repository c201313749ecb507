// The peg sequence, and a way to step through it.
import browser
import icons { Icon }
import ../guide
import ../hand
import ../pattern { row_length }
import ../rules/loom { Loom }
import ../shelf
import ../studio

fn go_to(chord: Int) {
  guide.go_to(chord)
  shelf.follow_step()
  show_in_list(chord)
}

// The chord's row goes second from the top. In a small window, the panel has to scroll as well.
fn show_in_list(chord: Int) {
  Window.scroll_to_row("sequence", "{chord / row_length}", -26.0)
  Window.scroll_into_view("step")
  Window.scroll_into_view("sequence")
}

// This scrolls no more than it has to, so that the number stays under the pointer.
fn pick_from_list(chord: Int) {
  guide.go_to(chord)
  shelf.follow_step()
  Window.reveal_row("sequence", "{chord / row_length}")
  Window.scroll_into_view("sequence")
}

pub view ByHand(step: Int) {
  // No control in the guide's panel changes the piece, sets it going, or puts a tool in the hand.
  claim never uses studio.replace_during_drag
  claim never uses studio.move_peg
  claim never uses Loom.wind
  claim never uses Loom.dab
  claim never uses Loom.add_thread
  claim never uses studio.set_paused
  claim never uses studio.set_pace
  claim never uses studio.ask_to_wind
  claim never uses hand.choose

  live route = studio.piece.loom.route
  live count = studio.piece.loom.chord_count()

  <section aria-label="Steps">
    <p>
      "Set {studio.piece.loom.pegs.size.with_noun("peg")} by the template, and follow the numbers with {pattern.meters_used(studio.piece.loom).with_commas()} m of thread."
      " {pattern.allow_for_turns}"
    </p>
    <div id="step" class="controls step">
      <button
        class="icon"
        aria-label="Previous chord"
        disabled={step == 0}
        on.click={go_to(step - 1)}
      >
        <Icon name={icons.chevron_left}/>
      </button>
      <div role="status">
        if step == 0 {
          <strong>"Tie on at {@route[0] + 1}"</strong>
        } else {
          <strong>"{@route[step - 1] + 1} → {@route[step] + 1}"</strong>
        }
        <small>"Chord {step.with_commas()} of {@count.with_commas()}"</small>
      </div>
      <button
        class="icon"
        aria-label="Next chord"
        disabled={step == @count}
        on.click={go_to(step + 1)}
      >
        <Icon name={icons.chevron_right}/>
      </button>
    </div>
    <input
      type="range"
      aria-label="Chord"
      min="0"
      max={@count}
      value={step}
      on.input={go_to(value)}
    />
  </section>
  <Sequence step={step}/>
  <Downloads/>
}

view Sequence(step: Int) {
  live rows = pattern.rows(studio.piece.loom.route)

  <div id="sequence" role="group" aria-label="Peg sequence" on.mount={show_in_list(step)}>
    for row, numbers in @rows key row row_height 26 {
      <div class="numbers">
        for column, number in numbers key column {
          chord = row * row_length + column
          <button
            class="plain"
            class.done={chord < step}
            aria-pressed={chord == step}
            on.click={pick_from_list(chord)}
          >
            {number}
          </button>
        }
      </div>
    }
  </div>
}

view Downloads() {
  <div class="controls downloads">
    <button
      class="primary"
      on.click={Files.download(File([pattern.instructions(studio.piece.loom)], "peg-sequence.txt"))}
    >
      <Icon name={icons.download}/>"Sequence"
    </button>
    <button
      on.click={Files.download(
        File([pattern.template(studio.piece.loom.pegs)], "peg-template.svg")
      )}
    >
      <Icon name={icons.download}/>"Template"
    </button>
  </div>
}
