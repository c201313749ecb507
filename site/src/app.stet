// The page: it keeps the studio's time, and has the scene drawn in each frame.
import browser
import gpu
import graphics
import widgets/toasts
import widgets/tooltips
import ./hand
import ./panel/choices { Frames, Pictures, Threads }
import ./panel/progress { Progress }
import ./panel/tools { Tools }
import ./scene/scene { Scene }
import ./studio

var screen: HTMLCanvasElement? = none
var has_gpu: Bool? = none

// A browser may take its GPU away, as after a long sleep, and then have none for a while.
task find_gpu {
  loop {
    @has_gpu = await gpu.start()
    if @has_gpu == true {
      await gpu.lost()
      @has_gpu = none
    }

    await sleep(2s)
  }
}

task keep_time {
  var last_frame = await Window.next_frame()
  loop {
    now = await Window.next_frame()

    // A hidden tab gets no frames, so the gap is limited.
    studio.advance(F32(min(now - last_frame, 100.0) / 1000.0))
    last_frame = now
  }
}

task draw {
  run while @has_gpu == true and @screen is some(canvas)

  var scene = Scene()
  loop {
    _ = await Window.next_frame()
    graphics.resize_to_display(canvas)
    scene.draw(canvas)
  }
}

view Page() {
  <main class="dark">
    <div class="wall">
      <canvas
        role="img"
        class.looking={hand.tool == :look}
        aria-label="A frame of pegs, on which one thread is winding a picture."
        on.mount={@screen = element}
        on.pointerdown={hand.press(event)}
        on.pointermove={hand.move(event)}
        on.pointerup={hand.lift(event)}
        on.pointercancel={hand.cancel(event)}
        on.wheel={hand.scroll(event)}
        on.pointerleave={hand.leave()}
      ></canvas>
      if @has_gpu == false { <p class="no-gpu">"This page needs WebGPU."</p> }
    </div>
    <aside>
      <h1>"One Thread, Many Pegs"</h1>
      <Progress/>
      <Tools/>
      <Pictures/>
      <Frames/>
      <Threads/>
    </aside>
    <tooltips.Tooltips/>
    <toasts.ToastList/>
  </main>
}
