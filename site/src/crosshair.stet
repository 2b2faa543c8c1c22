// The keyboard's pointer. It gives the viewer the events that a mouse would, so it can do as much.
import icons { Icon }
import extra/gestures
import ./viewer

const stride = 20.0

// No browser gives this id to a pointer of its own.
const pointer_id = -2

pub var is_shown = false

// How many pixels it is to the right of the window's middle, and below it.
var offset = (0.0, 0.0)

live middle = (viewer.eye.width / 2.0, viewer.eye.height / 2.0)

live pointer = PointerEvent {
  id: pointer_id,
  x: (@middle.0 + @offset.0).clamp(0.0, viewer.eye.width),
  y: (@middle.1 + @offset.1).clamp(0.0, viewer.eye.height),
}

pub fn press_key(event: KeyEvent) {
  if event.ctrl or event.alt or event.meta { return }
  match event.key {
    "ArrowLeft" => move_by(-stride, 0.0)
    "ArrowRight" => move_by(stride, 0.0)
    "ArrowUp" => move_by(0.0, -stride)
    "ArrowDown" => move_by(0.0, stride)
    " " | "Enter" => if not event.repeat { viewer.press(@pointer) }
    else => {
      zoom = gestures.key(event, viewer.eye.width, viewer.eye.height) else return
      viewer.magnify(zoom.scale)
    }
  }

  @is_shown = true
  event.prevent_default()
}

fn move_by(right: F64, down: F64) {
  @offset = (@pointer.x + right - @middle.0, @pointer.y + down - @middle.1)
  viewer.move(@pointer)
}

// The Tab that brought the focus here is let go here.
pub fn lift_key(event: KeyEvent) {
  if event.key == "Tab" { @is_shown = true }
  if event.key is " " | "Enter" { viewer.lift(@pointer) }
}

// A key that's let go elsewhere is never reported, so this lets go of it now.
pub fn put_away() {
  if not @is_shown { return }
  @is_shown = false
  viewer.cancel(@pointer)
  viewer.leave()
}

pub view Crosshair() {
  if @is_shown {
    <div class="crosshair" style.left="{@pointer.x}px" style.top="{@pointer.y}px">
      <Icon name={icons.crosshair}/>
    </div>
  }
}
