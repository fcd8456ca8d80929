// The engine that's being worked on. It's kept in the browser, and every change can be undone.
import storage
import extra/undo
import ./classics { Classic }
import ./engine { Engine }

var history = undo.History<Engine>.new()

// Undo mustn't erase what's been done in another tab.
live saved =
  storage.slot("engine", Classic.cross_plane.engine(), on.outside_change: @history.clear())

pub live engine = @saved.value
pub live classic = Classic.all.first_where(classic => classic.engine() == @engine)
pub live can_undo = @history.can_undo()
pub live can_redo = @history.can_redo()

pub fn load(next: Engine) {
  if next == @engine { return }
  @history.record(@engine)
  @saved.set(next)
}

pub fn step_back() {
  var shown = copy @engine
  if @history.undo(edit shown) { @saved.set(shown) }
}

pub fn step_forward() {
  var shown = copy @engine
  if @history.redo(edit shown) { @saved.set(shown) }
}
