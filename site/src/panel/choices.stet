// The picture, the frame and the thread.
import uploads
import ../darkroom
import ../dye { Dye }
import ../frame { Shape }
import ../pictures/picture { Picture }
import ../silk { Reel, Thickness }
import ../setup
import ../studio
import ../undo

pub view Pictures() {
  <section>
    <div class="heading">
      <h2>"Picture"</h2>
      <uploads.FileButton
        class="link"
        accept="image/*"
        multiple={false}
        on.files={darkroom.open(value)}
      >
        "Use a photo…"
      </uploads.FileButton>
    </div>
    <div class="chips">
      for picture in Picture.all {
        <button
          aria-pressed={studio.piece.picture == picture}
          on.click={setup.choose_picture(picture)}
        >
          {picture.label}
        </button>
      }
    </div>
  </section>
}

pub view Frames() {
  <section>
    <h2>"Frame"</h2>
    <div class="chips">
      for shape in Shape.all {
        <button aria-pressed={studio.piece.shape == shape} on.click={setup.choose_shape(shape)}>
          {shape.label}
        </button>
      }
    </div>
    <div class="slider">
      <span class="number">{studio.piece.loom.pegs.size.with_noun("peg")}</span>
      <input
        type="range"
        aria-label="Number of pegs"
        min="12"
        max="300"
        step="12"
        value={studio.piece.peg_count}
        on.input={setup.set_peg_count(value)}
        on.change={undo.finish_change()}
        // A drag that ends where it began sends no `change`.
        on.pointerup={undo.finish_change()}
        on.pointercancel={undo.finish_change()}
      />
    </div>
  </section>
}

pub view Threads() {
  <section>
    <div class="heading dyes">
      <h2>"Thread"</h2>
      for dye in Dye.all {
        <button
          class="plain"
          aria-label={dye.label}
          data-tip={dye.label}
          aria-pressed={studio.piece.dye == dye}
          style.background-color={dye.swatch}
          on.click={studio.choose_dye(dye)}
        ></button>
      }
    </div>
    <div class="controls">
      <select
        aria-label="Thickness"
        value={studio.piece.thickness}
        on.change={setup.choose_thickness(value)}
      >
        for thickness in Thickness.all {
          <option value={thickness.name}>{thickness.label}</option>
        }
      </select>
      <select aria-label="Spool" value={studio.piece.reel} on.change={setup.choose_reel(value)}>
        for reel in Reel.all { <option value={reel.name}>{reel.label}</option> }
      </select>
    </div>
  </section>
}
