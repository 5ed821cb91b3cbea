// The page: it steps the world 60 times a second, and draws it on each frame.
import browser
import gpu
import graphics
import site
import ./framing
import ./paint/picture
import ./physics { step_seconds }
import ./world { World }

const config = site.Config { wasm: ["site/src/world"] }

var screen: HTMLCanvasElement? = none
var has_gpu: Bool? = none

// A browser may take its GPU away, as after a long sleep, and then have none for a while.
task find_gpu {
  loop {
    @has_gpu = await gpu.start()
    if @has_gpu == true {
      await gpu.lost()
      @has_gpu = none
    }

    await sleep(2s)
  }
}

task play {
  run while @has_gpu == true and @screen is some(canvas)

  var world = World()
  var last_frame = await Window.next_frame(), unspent = step_seconds / 4.0
  loop {
    now = await Window.next_frame()

    // Steps are all the same length. A hidden tab gets no frames, so the gap is limited.
    unspent = min(unspent + (now - last_frame) / 1000.0, 3.25 * step_seconds)
    last_frame = now
    while unspent >= step_seconds {
      world.step(:bursts)
      unspent -= step_seconds
    }

    graphics.resize_to_display(canvas)
    picture.draw(canvas, world.snapshot(), framing.fit(F64(canvas.width), F64(canvas.height)))
  }
}

view Page() {
  <main>
    <canvas
      role="img"
      aria-label="A street in cutaway, with rain pouring into the drains beneath it."
      on.mount={@screen = element}
    ></canvas>
    if @has_gpu == false { <p>"This page needs WebGPU."</p> }
  </main>
}
