// The page: it finds a GPU, and then moves the world on and draws it on each frame.
import browser
import gpu
import graphics
import ./page/labels { PlaceNames }
import ./page/masthead { Masthead }
import ./page/session
import ./page/viewport
import ./picture/map { Backdrop }

var has_gpu: Bool? = none
var map_canvas: HTMLCanvasElement? = none

// A browser may take its GPU away, as after a long sleep, and then have none for a while.
task find_gpu {
  loop {
    @has_gpu = await gpu.start()
    if @has_gpu == true {
      await gpu.lost()
      @has_gpu = none
    }

    await sleep(2s)
  }
}

task play {
  run while @has_gpu == true and @map_canvas is some(canvas)

  backdrop = Backdrop.new()
  var last_frame = await Window.next_frame()
  loop {
    now = await Window.next_frame()

    // A hidden tab gets no frames, so the gap is limited.
    session.advance(F32(min(now - last_frame, 250.0) / 1000.0))
    last_frame = now
    graphics.resize_to_display(canvas)
    viewport.resize(canvas.client_width, canvas.client_height)
    map.draw(canvas, backdrop, session.world, viewport.camera, F32(now / 1000.0 % 3600.0))
  }
}

view Page() {
  <main class="light">
    <Masthead/>
    <div class="map">
      <canvas
        role="img"
        aria-label="A quilted map of the country"
        on.mount={@map_canvas = element}
      ></canvas>
      if @has_gpu == true { <PlaceNames/> }
      if @has_gpu == false {
        <p class="alert warning">"This page needs a browser that has WebGPU."</p>
      }
    </div>
  </main>
}
