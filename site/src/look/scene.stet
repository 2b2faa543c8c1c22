// Draws a frame of the world.
import browser
import graphics { Frame }
import shading { Camera2d }
import ../world { World }
import ./light { Light, develop }
import ./maps { Maps }
import ./terrain

pub fn draw(canvas: HTMLCanvasElement, world: World, camera: Camera2d) {
  var frame = Frame.new(canvas)
  light =
    Light.new(world.season, F32(world.time.floor_mod(3600.0)), camera.size.y / F32(frame.height))
  maps = Maps.new(edit frame, world.ground)
  frame.render_to_screen(shading.black, (edit pass) => {
    pass.camera = camera
    pass.fill(pixel => develop(terrain.color_at(pixel.position_2d(), maps, light, 1)))
  })
}
