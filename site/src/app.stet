// The page: it passes the viewer's touches to the world, steps it, and draws it on each frame.
import browser
import gpu
import graphics
import extra/gestures
import extra/zoomable/buttons
import widgets/tooltips { Tooltips }
import ./camera
import ./crosshair { Crosshair }
import ./look/scene
import ./pace
import ./panels { Almanac, DeerCard }
import ./report { Report }
import ./tempo { step_seconds }
import ./toolbar { Toolbar }
import ./viewer
import ./world { World }
import ./years { Years }

const most_pixels = 3_000_000

// Figures that changed on every frame couldn't be read.
const report_milliseconds = 250.0

var screen: HTMLCanvasElement? = none
var report: Report? = none

task find_gpu {
  loop {
    is_found = await gpu.start()
    viewer.note_gpu(is_found)
    if is_found {
      await gpu.lost()
      viewer.lose_sight()
    }

    await sleep(2s)
  }
}

// The world is all on the CPU, so it only waits while the GPU is away, and loses nothing.
task play {
  run while @screen is some(canvas)

  var world = World.new(1)
  var last_frame = await Window.next_frame(), next_report = 0.0

  // A pause keeps its own time, since the animals are drawn ahead by what's `unspent`.
  var unspent = 0.0, unspent_in_pause = 0.0
  loop {
    now = await Window.next_frame()

    // A hidden tab gets no frames, so the gap is limited.
    seconds = min((now - last_frame) / 1000.0, 0.1)
    last_frame = now
    if not viewer.sight.has_gpu { continue }

    viewer.pick(world, F32(unspent))
    if pace.is_paused {
      unspent_in_pause = advance(edit world, unspent_in_pause + seconds, now)
    } else {
      unspent = advance(edit world, unspent + seconds * pace.rate, now)
    }

    viewer.look(world.herd, F64(canvas.client_width), F64(canvas.client_height), seconds)
    graphics.resize_to_display(canvas, most_pixels: most_pixels)
    rings = viewer.rings(world.herd, F32(unspent))
    scene.draw(canvas, world, viewer.eye.view(), rings, F32(unspent))
    viewer.see()
    if now >= next_report {
      @report = Report.of(world, viewer.followed)
      next_report = now + report_milliseconds
    }
  }
}

// Takes as many steps as fit in this many seconds, and returns what's left over. The tools still
// work while the world is paused.
fn advance(edit world: World, seconds: F64, now: F64) -> F64 {
  var unspent = seconds
  while unspent >= step_seconds {
    for touch in viewer.take_touches(now) { world.touch(touch) }
    if not pace.is_paused { world.step() }
    unspent -= step_seconds
  }

  unspent
}

view Page() {
  <main class="dark" on.keydown={toolbar.press_key(event)}>
    <canvas
      role="application"
      tabindex="0"
      aria-label="A tundra valley, where reindeer graze and flee from flies onto patches of snow."
      class.is-looking={viewer.tool is none}
      on.mount={@screen = element}
      on.pointerdown={
        crosshair.put_away()
        viewer.press(event)
      }
      on.pointermove={viewer.move(event)}
      on.pointerup={viewer.lift(event)}
      on.pointercancel={viewer.cancel(event)}
      on.pointerleave={viewer.leave()}
      on.contextmenu={event.prevent_default()}
      on.wheel.prevent={viewer.steer(gestures.wheel(event, always_zooms: true))}
      on.keydown={crosshair.press_key(event)}
      on.keyup={crosshair.lift_key(event)}
      on.blur={crosshair.put_away()}
    ></canvas>
    <div on.pointerdown={viewer.press_beside(event)} on.pointerup={viewer.lift_beside(event)}>
      if viewer.sight.notice() is some(notice) {
        <p class="panel notice">{notice}</p>
      } else {
        <div class="overlay">
          if @report is some(report) {
            <Almanac report={report}/>
            <div class="sheets">
              if report.followed is some(deer) { <DeerCard deer={deer}/> }
              if years.is_open { <Years years={report.years}/> }
            </div>
          }
          <Toolbar/>
        </div>
        <Crosshair/>
        <div class="zoom">
          <buttons.Buttons
            can_zoom_in={viewer.eye.zoom.scale < camera.closest}
            can_zoom_out={viewer.eye.zoom.scale > 1.0}
            on.zoom={viewer.magnify(value)}
          />
        </div>
      }
      <Tooltips/>
    </div>
  </main>
}
