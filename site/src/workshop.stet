// The engine that's being worked on. It's kept in the browser, and every change can be undone.
import storage
import extra/undo
import ./classics { Classic }
import ./engine { Engine }

var history = undo.History<Engine>.new()
var last_control: Text? = none

// Undo mustn't erase what's been done in another tab.
live saved =
  storage.slot("engine", Classic.cross_plane.engine(), on.outside_change: @history.clear())

pub live engine = @saved.value
pub live classic = Classic.all.first_where(classic => classic.engine() == @engine)
pub live can_undo = @history.can_undo()
pub live can_redo = @history.can_redo()

// What makes the sound follows this, so that a new name doesn't touch it.
pub live unnamed = Engine { ..@engine, name: "" }

pub fn load(next: Engine) {
  @last_control = none
  if next == @engine { return }
  @history.record(@engine)
  @saved.set(next)
}

pub fn change(apply: fn(edit Engine)) {
  var next = copy @engine
  apply(edit next)
  load(next)
}

// For a drag or some typing. Changes that come from one control without a pause are undone
// together.
pub fn adjust(control: Str, apply: fn(edit Engine)) {
  var next = copy @engine
  apply(edit next)
  if next == @engine { return }
  if @last_control == control { @saved.set(next) } else { load(next) }
  remember_for_a_moment(control)
}

action remember_for_a_moment(control: Text) {
  restart if running

  @last_control = control
  await sleep(1s)
  @last_control = none
}

pub fn step_back() {
  var shown = copy @engine
  if @history.undo(edit shown) { @saved.set(shown) }
  @last_control = none
}

pub fn step_forward() {
  var shown = copy @engine
  if @history.redo(edit shown) { @saved.set(shown) }
}
