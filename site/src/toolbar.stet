// The row of tools along the bottom of the window.
import icons { Drawing, Icon }
import ./touch { Tool }
import ./viewer

table label(tool: Tool) -> Str {
  :snow   => "Snow"
  :breeze => "Breeze"
  :sun    => "Sun"
}

table hint(tool: Tool) -> Str {
  :snow   => "Drag to paint snow. Flies can't cross it."
  :breeze => "Drag to raise a breeze. It scatters flies, and carries scent and cold."
  :sun    => "Hold to part the clouds. Sunlight wakes flies and melts snow."
}

table icon(tool: Tool) -> Drawing {
  :snow   => icons.snowflake
  :breeze => icons.wind
  :sun    => icons.sun
}

pub view Toolbar() {
  <footer class="toolbar">
    <p class="hint">{hint(viewer.tool)}</p>
    <div class="panel row" role="group" aria-label="Tools">
      for tool in Tool.all {
        <button class="ghost" aria-pressed={viewer.tool == tool} on.click={viewer.choose(tool)}>
          <Icon name={icon(tool)}/>
          <span>{label(tool)}</span>
        </button>
      }
    </div>
  </footer>
}
