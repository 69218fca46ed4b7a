// The page: it finds a GPU, and then moves the world on and draws it on each frame.
import browser
import gpu
import graphics
import widgets/dialog
import widgets/toasts
import ./page/blanket_pane { BlanketPane }
import ./page/books_pane { BooksPane, Score }
import ./page/dispatches { Dispatches }
import ./page/help { Help }
import ./page/labels
import ./page/map_pane { MapPane }
import ./page/masthead { Masthead, Tally }
import ./page/session
import ./page/tools { Hint }
import ./page/twins { Twins }
import ./page/viewport
import ./picture/loom { Loom }
import ./picture/map { Backdrop, Viewpoint }

// The page never starts over unless the visitor has agreed.
claim before session.start_over() { dialog.confirm returned true }

var has_gpu: Bool? = none

// A browser may take its GPU away, as after a long sleep, and then have none for a while.
task find_gpu {
  loop {
    @has_gpu = await gpu.start()
    if @has_gpu == true {
      await gpu.lost()
      @has_gpu = none
    }

    await sleep(2s)
  }
}

task play {
  run while @has_gpu == true
    and map_pane.canvas is some(canvas)
    and blanket_pane.canvas is some(knitting)

  backdrop = Backdrop.new()
  var rows = Loom.new(session.world.blanket)
  var last_frame = await Window.next_frame()
  loop {
    now = await Window.next_frame()

    // A hidden tab gets no frames, so the gap is limited.
    session.advance(F32(min(now - last_frame, 250.0) / 1000.0))
    last_frame = now
    graphics.resize_to_display(canvas)
    graphics.resize_to_display(knitting)
    viewport.resize(canvas.client_width, canvas.client_height)
    map.draw(canvas, backdrop, session.world, session.hand, viewpoint(canvas, knitting, now))
    rows.draw(
      knitting,
      session.world.blanket,
      behind: session.world.needle.rows_behind,
      traced_row: session.world.study()?.row,
    )
  }
}

fn viewpoint(canvas: HTMLCanvasElement, knitting: HTMLCanvasElement, now: F64) -> Viewpoint {
  (map_box, blanket_box) = (canvas.get_bounding_client_rect(), knitting.get_bounding_client_rect())
  Viewpoint {
    camera: viewport.camera,
    needle: viewport.in_country(blanket_box.x - map_box.x + 20.0, blanket_box.y - map_box.y + 8.0),
    names: labels.nameplates,
    // An F32 would soon get too coarse for smooth ripples, so their time starts again each hour.
    seconds: F32(now / 1000.0 % 3600.0),
  }
}

view Page() {
  <main class="light" on.keydown={help.hear(event)}>
    <Masthead/>
    if @has_gpu == false {
      <p class="alert warning">"This page needs a browser that has WebGPU."</p>
    } else {
      <MapPane/>
      <div class="status-line"><Hint/><Tally/></div>
      <Score/>
      <div class="desk"><Twins/><Dispatches key={session.fresh_starts}/></div>
      <BlanketPane/>
    }
    <BooksPane has_gpu={@has_gpu == true}/>
    <Help/>
    <dialog.ConfirmDialog/>
    <toasts.ToastList/>
  </main>
}
