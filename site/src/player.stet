// Which sound is switched on: a drive, the live engine or neither.
import widgets/toasts
import ./speaker

pub type Mode = silent | driving | revving

pub var mode = Mode.silent

// Starts a mode, or falls silent if it's already on. It returns true if the mode has been started.
pub fn toggle(wanted: Mode) -> Bool {
  if @mode == wanted {
    stop()
  } else if speaker.wake() {
    @mode = wanted
  } else {
    toasts.show("This browser can't play sound.", kind: :error)
  }

  @mode == wanted
}

pub fn stop() { @mode = :silent }

task fall_silent_when_hidden {
  loop {
    await Window.wait_for(["visibilitychange"])
    if not Window.is_visible() { stop() }
  }
}
