// Draws a frame of the world, from the ground up.
import browser
import gpu
import graphics { Frame, RenderPass, Texture }
import shading { Camera2d, Vec2, Vec3, transparent }
import ../deer { Deer }
import ../tap { Tap }
import ../tracks { Print }
import ../world { World }
import ./figure
import ./flies
import ./light { Light, develop }
import ./limbs { Limb, Shadows }
import ./maps { Maps }
import ./marks { Ring }
import ./plants
import ./sky
import ./stones
import ./terrain
import ./traces

// All that the passes of one frame share.
data Scene {
  light: Light,
  ground: Maps,
  air: Texture,
  limbs: gpu.Buffer<Limb>,
  specks: gpu.Buffer<flies.Speck>,
  prints: gpu.Buffer<Print>,
  snowfall: F32,
}

// Frames fall between the world's steps, so the animals are drawn `ahead` by that many seconds.
pub fn draw(canvas: HTMLCanvasElement, world: World, camera: Camera2d, rings: [Ring], ahead: F32) {
  var frame = Frame.new(canvas)
  scene = Scene.new(edit frame, world, camera, ahead)
  shadows = Shadows.new(edit frame, camera, scene.limbs, scene.light)
  picture = frame.render_to_texture(frame.width, frame.height, transparent, (edit pass) => {
    pass.camera = camera
    scene.draw(edit pass, shadows, rings)
  })

  frame.render_to_screen(shading.black, (edit pass) => pass.fill(pixel => {
    vignette = 1.05 - (pixel.uv - 0.5).length_squared() * 0.4
    develop(pixel.sample(picture, pixel.uv).rgb() * vignette)
  }))
}

fn Scene.new(edit frame: Frame, world: World, camera: Camera2d, ahead: F32) -> Scene {
  // An F32 is too coarse for a large time, so the ripples start over each hour.
  time = F32(world.time.floor_mod(3600.0)) + ahead
  air = maps.of_air(edit frame, world.air)
  clouds = sky.map_clouds(edit frame, world.air.clouds, air, time)
  Scene {
    light: Light.new(world.season, time, camera.size.y / F32(frame.height), clouds),
    ground: Maps.new(edit frame, world.ground),
    air,
    limbs: gpu.Buffer.of(solid_things(world, time, ahead)),
    specks: flies.specks(world.swarm, ahead),
    prints: gpu.Buffer.of(world.tracks.prints),
    snowfall: world.season.snowfall,
  }
}

fn solid_things(world: World, time: F32, ahead: F32) -> List<Limb> {
  var all = List<Limb>()
  traces.add_relics(edit all, world.ground)
  in_sight = world.herd.members.filter(deer => {
    world.time - (deer.died_at else world.time) < figure.fading_seconds
  })

  for deer in in_sight.sorted_by(deer => deer.at.y) {
    feet = feet_of(deer, world, ahead)
    if deer.died_at is some(death) {
      seconds_dead = F32(world.time - death) + ahead
      figure.add_remains(edit all, deer, feet, time - seconds_dead, seconds_dead)
    } else {
      figure.add(edit all, deer, feet, time)
    }
  }

  all
}

fn feet_of(deer: Deer, world: World, ahead: F32) -> Vec3 {
  at = deer.at + deer.velocity * ahead
  Vec3.of(at, -world.ground.wading_depth(at))
}

// Where on the map the middle of each living deer's body is drawn.
fn bodies(world: World, ahead: F32) -> List<Vec2> {
  world.herd.living().map(deer => limbs.seen(figure.middle(deer, feet_of(deer, world, ahead))))
}

// The id of the deer that a tap picks.
pub fn pick(tap: Tap, world: World, ahead: F32) -> Int? {
  claim if result is some(id) { world.herd.members[id].is_alive() }

  world.herd.living_ids()[try tap.pick(bodies(world, ahead))]
}

fn Scene.draw(self, edit pass: RenderPass, shadows: Shadows, rings: [Ring]) {
  (light, ground, air) = (@light, @ground, @air)
  pass.fill(pixel => {
    at = pixel.position_2d()
    shadow = shadows.at(at)
    terrain.color_at(at, ground, light, light.sunshine(at) * (1 - shadow * 0.9))
      * (1 - shadow * 0.12)
  })

  traces.draw_prints(edit pass, @prints, ground)
  plants.draw(edit pass, ground, air, shadows, light)
  stones.draw(edit pass, ground, light)
  flies.draw_perched(edit pass, @specks, light)
  marks.draw(edit pass, rings.filter(ring => not ring.is_on_top), light)
  limbs.draw(edit pass, @limbs, light)
  flies.draw_flying(edit pass, @specks, light)
  pass.fill_with_alpha(:premultiplied, pixel => sky.haze(pixel.position_2d(), light, air))
  sky.draw_wind(edit pass, light, air)
  if @snowfall > 0 { sky.draw_snowfall(edit pass, light, air, @snowfall) }
  marks.draw(edit pass, rings.filter(ring => ring.is_on_top), light)
}
