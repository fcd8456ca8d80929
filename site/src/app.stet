// A page on which to invent an engine, and hear it race past.
import widgets/shortcuts { Command }
import widgets/toasts
import widgets/tooltips
import ./drive
import ./garage
import ./live_engine
import ./planner
import ./sharing
import ./speaker { AudioClock, BrowserAudioClock }
import ./views/controls { Controls }
import ./views/cruising { Cruising }
import ./views/editor { Editor }
import ./views/rhythm { Rhythm }
import ./views/shelf { Shelf }
import ./views/stage { Stage }
import ./views/tape { Tape }
import ./workshop

with AudioClock = BrowserAudioClock {}

// No recorded sample above half of full scale is handed to the browser, whatever a handler does.
claim before speaker.fill_channel(_, _, samples, _) {
  every sample in samples { sample.abs() <= 0.5 }
}

// The workshop's engine is only edited, or replaced by the two functions that must look after it.
claim never uses workshop.load except [
  workshop.change,
  workshop.adjust,
  garage.replace_engine,
  sharing.bring_in,
]

type Shortcut = drive | run_live | blip | undo | redo

const commands = [
  Command { id: Shortcut.drive, label: "Drive past", keys: "d" },
  Command { id: Shortcut.run_live, label: "Run it live", keys: "r" },
  Command { id: Shortcut.blip, label: "Blip", keys: "b" },
  Command { id: Shortcut.undo, label: "Undo", keys: "mod+z" },
  Command { id: Shortcut.redo, label: "Redo", keys: "mod+shift+z" },
]

var keyboard = shortcuts.Listener()

fn press(key: KeyEvent) {
  shortcut = @keyboard.press(key, commands) else return
  match shortcut {
    :drive => if not key.repeat { drive.toggle() }
    :run_live => if not key.repeat { live_engine.toggle() }
    :blip => live_engine.blip()
    :undo => workshop.step_back()
    :redo => workshop.step_forward()
  }
}

view Page() {
  <main class="dark" on.keydown={press(event)}>
    <header>
      <h1>"An Engine Going By"</h1>
      <p>"Invent an engine, shut your eyes, and hear it race past."</p>
      <a href="#workshop">"Build your own ↓"</a>
    </header>
    <Shelf/>
    <Stage/>
    <Controls/>
    if planner.plan.run != :flat_out { <Cruising/> }
    <Tape/>
    <div class="workbench">
      <Editor/>
      <Rhythm/>
    </div>
    <footer class="wide-only">
      for command in commands key command.id {
        <span><shortcuts.KeyCaps keys={command.keys}/>" {command.label.lower_ascii()}"</span>
      }
    </footer>
    <toasts.ToastList/>
    <tooltips.Tooltips/>
  </main>
}
