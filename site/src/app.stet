// The page: it steps the world, and draws it on each frame.
import browser
import gpu
import graphics
import shading { Camera2d, Vec2 }
import ./field
import ./look/scene
import ./world { World, step_seconds }

var screen: HTMLCanvasElement? = none
var has_gpu: Bool? = none

// A browser may take its GPU away, as after a long sleep, and then have none for a while.
task find_gpu {
  loop {
    @has_gpu = await gpu.start()
    if @has_gpu == true {
      await gpu.lost()
      @has_gpu = none
    }

    await sleep(2s)
  }
}

task play {
  run while @has_gpu == true and @screen is some(canvas)

  var world = World.new()
  var last_frame = await Window.next_frame(), unspent = 0.0
  loop {
    now = await Window.next_frame()

    // A hidden tab gets no frames, so the gap is limited.
    unspent += min((now - last_frame) / 1000.0, 0.1)
    last_frame = now
    while unspent >= step_seconds {
      world.step()
      unspent -= step_seconds
    }

    graphics.resize_to_display(canvas)
    scene.draw(canvas, world, Camera2d { top_left: Vec2.zero(), size: field.size })
  }
}

view Page() {
  <main>
    <canvas role="img" aria-label="A tundra valley" on.mount={@screen = element}></canvas>
    if @has_gpu == false { <p>"This page needs WebGPU."</p> }
  </main>
}
