// The page: it keeps the studio's time, and has the scene drawn in each frame.
import browser
import gpu
import graphics
import shading { vec2 }
import uploads
import widgets/toasts
import widgets/tooltips
import ./captions { KeepingTrouble, PegNumbers, Ticker }
import ./guide
import ./hand
import ./harp
import ./memory
import ./panel/by_hand
import ./panel/panel { Panel }
import ./panel/shelf_sheet { ShelfSheet }
import ./scene/scene { Scene }
import ./shelf
import ./studio
import ./tour
import ./transfer
import ./vault

// Nothing gives a piece a place, or moves it, but a step that's chosen in the guide's panel.
claim never uses studio.set_place except [by_hand.go_to, by_hand.pick_from_list]
claim never uses shelf.move_place except [by_hand.go_to, by_hand.pick_from_list]

// Nothing is written or erased but through the vault, and only Remove erases anything.
claim never uses Storage.set except [vault.write, vault.erase, vault.in_turn]
claim never uses vault.erase except [shelf.remove]

var screen: HTMLCanvasElement? = none
var window_size = vec2(1, 1)
var has_gpu: Bool? = none

// A browser may take its GPU away, as after a long sleep, and then have none for a while.
task find_gpu {
  loop {
    @has_gpu = await gpu.start()
    if @has_gpu == true {
      await gpu.lost()
      @has_gpu = none
    }

    await sleep(2s)
  }
}

task keep_time {
  var last_frame = await Window.next_frame()
  loop {
    now = await Window.next_frame()

    // A hidden tab gets no frames, so the gap is limited.
    seconds = F32(min(now - last_frame, 100.0) / 1000.0)
    studio.advance(seconds)
    tour.advance(seconds)
    harp.listen()
    last_frame = now
  }
}

task draw {
  run while @has_gpu == true and @screen is some(canvas)

  var scene = Scene()
  loop {
    _ = await Window.next_frame()
    graphics.resize_to_display(canvas)
    @window_size = vec2(F32(canvas.client_width), F32(canvas.client_height)).max(vec2(1, 1))
    scene.draw(canvas)
  }
}

view Page() {
  <main class="dark" class.at-shelf={shelf.is_showing}>
    <uploads.DropZone class="wall" on.files={transfer.open_dropped(value)}>
      <canvas
        role="img"
        class.looking={hand.tool == :look}
        aria-label="A frame of pegs, on which one thread is winding a picture."
        on.mount={@screen = element}
        on.pointerdown={hand.press(event)}
        on.pointermove={hand.move(event)}
        on.pointerup={hand.lift(event)}
        on.pointercancel={hand.cancel(event)}
        on.wheel={hand.scroll(event)}
        on.pointerleave={hand.leave()}
      ></canvas>
      if @has_gpu == false {
        <p class="no-gpu">"This page needs WebGPU."</p>
      } else if guide.step() is some(step) {
        <PegNumbers step={step} window={@window_size}/>
      } else {
        <Ticker/>
      }
      if not shelf.is_showing { <KeepingTrouble/> }
    </uploads.DropZone>
    <Panel/>
    if shelf.is_showing { <ShelfSheet/> }
    <tooltips.Tooltips/>
    <toasts.ToastList/>
  </main>
}
