// How fast the world runs.

pub var is_paused = false
pub var is_hurried = false

pub fn toggle_pause() { @is_paused = not @is_paused }

pub fn toggle_hurry() { (@is_hurried, @is_paused) = (not @is_hurried, false) }

// The world's seconds for each of the viewer's, unless it's paused.
pub live rate = if @is_hurried { 4.0 } else { 1.0 }
