// The part of the valley that the window shows. At a scale of 1, the map just covers the window.
import shading { Camera2d, Vec2, vec2 }
import extra/gestures { Motion }
import extra/zoomable/zoom { Extent, Zoom }
import ./field

pub const closest = 5.0

// `width` and `height` are the window's, in the units that pointer events use.
pub type Camera {
  pub readonly zoom: Zoom = Zoom.new(),
  pub readonly width: F64 = 1600.0,
  pub readonly height: F64 = 1000.0,
}

pub fn Camera.new() -> Camera { Camera {} }

pub fn Camera.resize(edit self, width: F64, height: F64) {
  (@width, @height) = (max(width, 1.0), max(height, 1.0))
  @stay_on_map()
}

// Any motion ends with the map covering the window, even one that goes nowhere.
fn Camera.stay_on_map(edit self) { @magnify(1.0) }

fn Camera.pixels_per_meter(self) -> F64 { max(@width / field.width, @height / field.height) }
fn Camera.across(self) -> Extent { Extent.new(@width, field.width * @pixels_per_meter()) }
fn Camera.down(self) -> Extent { Extent.new(@height, field.height * @pixels_per_meter()) }

// The place on the map that's under a pixel of the window.
pub fn Camera.place_at(self, x: F64, y: F64) -> Vec2 {
  across = zoom.point_at(x, @zoom.x, @zoom.scale, @across())
  down = zoom.point_at(y, @zoom.y, @zoom.scale, @down())
  vec2(F32(across), F32(down)) * field.size
}

pub fn Camera.view(self) -> Camera2d {
  top_left = @place_at(0.0, 0.0)
  Camera2d { top_left, size: @place_at(@width, @height) - top_left }
}

pub fn Camera.move(edit self, motion: Motion) { @zoom.follow(motion, @across(), @down(), closest) }

pub fn Camera.magnify(edit self, scale: F64) {
  @move(Motion { x: @width / 2.0, y: @height / 2.0, scale })
}

// Goes a share of the way toward having a place in the middle of the window.
pub fn Camera.approach(edit self, place: Vec2, share: F64) {
  goal = (place / field.size).to_f64()
  @zoom = Zoom.new(
    @zoom.scale,
    @zoom.x + (goal.x - @zoom.x) * share,
    @zoom.y + (goal.y - @zoom.y) * share,
  )
  @stay_on_map()
}

test "whatever the window and the gestures, the view is on the map and isn't stretched" (
  width: u8,
  height: u8,
  x: i8,
  y: i8,
  scale: u8,
) {
  var camera = Camera.new()
  camera.resize(200.0 + F64(width) * 9.0, 200.0 + F64(height) * 9.0)
  camera.magnify(F64(scale) / 20.0)
  camera.approach(vec2(F32(x), F32(y)) * 3, 1.0)
  view = camera.view()
  expect (field.inside(view.top_left, 0) - view.top_left).length() < 0.01
  expect (field.inside(view.top_left + view.size, 0) - view.top_left - view.size).length() < 0.01
  expect F64(view.size.x / view.size.y).is_near(camera.width / camera.height, 0.001)
}

test "what's under a gesture stays under it, as the map is zoomed and dragged" {
  var camera = Camera.new()
  camera.resize(each(800.0, 360.0), 500.0)
  held = camera.place_at(200.0, 150.0)
  camera.move(Motion { x: 200.0, y: 150.0, scale: 4.0 })
  camera.move(Motion { x: 170.0, y: 190.0, dx: -30.0, dy: 40.0 })
  expect (camera.place_at(170.0, 190.0) - held).length() < 0.01
  expect (camera.view().size.y - 25).abs() < 0.01
}

test "the wheel zooms about the pointer, wherever that is" (x: u8, y: u8) {
  var camera = Camera.new()
  camera.resize(765.0, 510.0)
  event = PointerEvent { x: F64(x) * 3.0, y: F64(y) * 2.0, dy: -100.0 }
  held = camera.place_at(event.x, event.y)
  camera.move(gestures.wheel(event, always_zooms: true))
  expect camera.zoom.scale > 1.0 and (camera.place_at(event.x, event.y) - held).length() < 0.01
}
