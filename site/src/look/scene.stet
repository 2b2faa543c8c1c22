// Draws a frame of the world, from the ground up.
import browser
import graphics { Frame }
import shading { Camera2d }
import ../world { World }
import ./light { Light, develop }
import ./maps { Maps }
import ./sky
import ./terrain

pub fn draw(canvas: HTMLCanvasElement, world: World, camera: Camera2d) {
  var frame = Frame.new(canvas)

  // An F32 is too coarse for a large time, so the ripples start over each hour.
  time = F32(world.time.floor_mod(3600.0))
  ground_maps = Maps.new(edit frame, world.ground)
  air_map = maps.of_air(edit frame, world.air)
  clouds = sky.map_clouds(edit frame, world.air.clouds, air_map, time)
  light = Light.new(world.season, time, camera.size.y / F32(frame.height), clouds)

  picture = frame.render_to_texture(frame.width, frame.height, shading.transparent, (edit pass) => {
    pass.camera = camera
    pass.fill(pixel => {
      at = pixel.position_2d()
      terrain.color_at(at, ground_maps, light, light.sunshine(at))
    })

    pass.fill_with_alpha(:premultiplied, pixel => sky.haze(pixel.position_2d(), light, air_map))
    sky.draw_wind(edit pass, light, air_map)
    if world.season.snowfall > 0 {
      sky.draw_snowfall(edit pass, light, air_map, world.season.snowfall)
    }
  })

  frame.render_to_screen(shading.black, (edit pass) => pass.fill(pixel => {
    vignette = 1.05 - (pixel.uv - 0.5).length_squared() * 0.4
    develop(pixel.sample(picture, pixel.uv).rgb() * vignette)
  }))
}
