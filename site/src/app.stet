// The page: it steps the world, and draws it on each frame.
import browser
import gpu
import graphics
import shading { Camera2d, Vec2 }
import ./field
import ./look/scene
import ./toolbar { Toolbar }
import ./viewer
import ./world { World, step_seconds }

var screen: HTMLCanvasElement? = none
var has_gpu: Bool? = none

// A browser may take its GPU away, as after a long sleep, and then have none for a while.
task find_gpu {
  loop {
    @has_gpu = await gpu.start()
    if @has_gpu == true {
      await gpu.lost()
      @has_gpu = none
    }

    await sleep(2s)
  }
}

task play {
  run while @has_gpu == true and @screen is some(canvas)

  var world = World.new(1)
  var last_frame = await Window.next_frame(), unspent = 0.0
  loop {
    now = await Window.next_frame()

    // A hidden tab gets no frames, so the gap is limited.
    unspent += min((now - last_frame) / 1000.0, 0.1)
    last_frame = now
    while unspent >= step_seconds {
      if viewer.take_touch() is some(touch) { world.touch(touch) }
      world.step()
      unspent -= step_seconds
    }

    graphics.resize_to_display(canvas)
    scene.draw(canvas, world, Camera2d { top_left: Vec2.zero(), size: field.size }, F32(unspent))
  }
}

view Page() {
  <main class="dark">
    <canvas
      role="img"
      aria-label="A tundra valley, where reindeer graze and flee from flies onto patches of snow."
      on.mount={@screen = element}
      on.pointerdown={viewer.press(event)}
      on.pointermove={viewer.move(event)}
      on.pointerup={viewer.lift()}
      on.pointercancel={viewer.lift()}
    ></canvas>
    if @has_gpu == false {
      <p class="panel notice">"This page needs WebGPU."</p>
    } else {
      <Toolbar/>
    }
  </main>
}
