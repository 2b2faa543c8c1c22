// The row of tools along the bottom of the window, and the keys that do the same.
import icons { Drawing, Icon }
import widgets/shortcuts { Command, Listener }
import ./crosshair
import ./pace
import ./touch { Tool }
import ./viewer
import ./years

table Control | label: Str     | keys: Str | icon: Drawing {
  snow        | "Snow"         | "1"       | icons.snowflake
  breeze      | "Breeze"       | "2"       | icons.wind
  sun         | "Sun"          | "3"       | icons.sun
  follow      | "Follow"       | "4"       | icons.binoculars
  years       | "Years"        | "y"       | icons.book_open
  pause       | "Pause"        | "p"       | icons.pause
  hurry       | "Fast forward" | "f"       | icons.fast_forward
}

table hint(tool: Tool?) -> Str {
  some(:snow)   => "Drag to paint snow. Flies can't cross a broad band of it."
  some(:breeze) => "Drag to raise a breeze. It scatters flies, and carries scent and cold."
  some(:sun)    => "Hold to part the clouds. Sunlight wakes flies and melts snow."
  none          => "Tap a deer to see what it's weighing. Drag to look around."
}

pub live commands =
  Control.all.map(control => Command { id: control, label: control.label, keys: control.keys })

var listener = Listener()

fn run(control: Control) {
  if control is :pause | :hurry and not viewer.sight.can_change_pace { return }
  match control {
    :snow => viewer.choose(:snow)
    :breeze => viewer.choose(:breeze)
    :sun => viewer.choose(:sun)
    :follow => viewer.choose(none)
    :years => years.toggle()
    :pause => pace.toggle_pause()
    :hurry => pace.toggle_hurry()
  }
}

fn is_on(control: Control) -> Bool {
  match control {
    :snow => viewer.tool == :snow
    :breeze => viewer.tool == :breeze
    :sun => viewer.tool == :sun
    :follow => viewer.tool is none
    :years => years.is_open
    :pause => pace.is_paused
    :hurry => pace.is_hurried
  }
}

pub fn press_key(event: KeyEvent) {
  if @listener.press(event, @commands) is some(control) and not event.repeat { run(control) }
}

pub view Toolbar() {
  <footer class="toolbar">
    if crosshair.is_shown {
      <p class="hint">"Arrows aim, and + and − zoom. Press Space to tap, or hold it to drag."</p>
    }
    <p class="hint">{hint(viewer.tool)}</p>
    <div class="panel row" role="group" aria-label="Tools">
      for control in Control.all {
        if control == :years { <hr/> }
        <button
          class="ghost"
          aria-label={control.label}
          aria-pressed={is_on(control)}
          data-tip={control.label}
          data-tip-keys={control.keys.upper_ascii()}
          data-tip-side="top"
          on.click={run(control)}
        >
          <Icon name={control.icon}/>
          if control is not :pause | :hurry { <span class="wide-only">{control.label}</span> }
        </button>
      }
    </div>
  </footer>
}
