// How the winding is going, and the controls for its pace.
import icons { Icon }
import ../setup
import ../studio
import ../tour
import ../winder { Pace }

// People count pegs from 1.
live tip = studio.piece.loom.tip() + 1

live status = match studio.piece.winder.halt {
  some(:nothing_helps) if tour.is_running =>
    "No move from peg {@tip} helps. Another picture follows, unless you paint."
  some(:nothing_helps) => "No move from peg {@tip} helps. Paint, and it may go on."
  some(:spool_short) => "The spool can't pay for the next chord."
  none if studio.is_paused => "Paused at peg {@tip}."
  none => "Choosing the best crossing from each peg."
}

pub view Progress() {
  <section aria-label="Winding">
    <dl class="figures">
      <div><dt>"Chords"</dt><dd>{studio.piece.loom.chord_count().with_commas()}</dd></div>
      <div>
        <dt>"On the spool"</dt><dd>"{(studio.piece.loom.spool / 1000).with_commas()} m"</dd>
      </div>
      <div><dt>"Likeness"</dt><dd>"{studio.piece.loom.cloth.likeness()}%"</dd></div>
    </dl>
    <div class="report">
      <p role="status">{@status}</p>
      if studio.piece.winder.halt == some(:spool_short) {
        <button class="small primary" on.click={studio.top_up()}>
          "Add {studio.top_up_meters} m"
        </button>
      }
    </div>
    <div class="controls">
      <button
        class="icon"
        aria-label={if studio.is_paused { "Wind" } else { "Pause" }}
        on.click={if studio.is_paused { studio.ask_to_wind() } else { studio.set_paused(true) }}
      >
        <Icon name={if studio.is_paused { icons.play } else { icons.pause }}/>
      </button>
      <div class="segmented" role="group" aria-label="Pace">
        for pace in Pace.all {
          <button aria-pressed={studio.pace == pace} on.click={studio.set_pace(pace)}>
            {pace.label}
          </button>
        }
      </div>
      <button
        class="icon"
        aria-label="Unwind"
        data-tip="Take the thread off, and start again"
        on.click={setup.unwind()}
      >
        <Icon name={icons.rotate_ccw}/>
      </button>
      <button
        class="icon"
        aria-label="Show me another"
        data-tip="Show me another"
        on.click={tour.show_next()}
      >
        <Icon name={icons.skip_forward}/>
      </button>
    </div>
  </section>
}
