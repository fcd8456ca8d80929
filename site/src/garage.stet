// The engines that someone has kept, and those that they've left behind.
import storage
import widgets/toasts
import ./classics { Classic, is_dreamed_up }
import ./engine { Engine }
import ./planner
import ./row { Row }
import ./words
import ./workshop

const garage_key = "garage"
const not_kept_key = "not-kept"

// A slot holds its text as it is, since one damaged engine would make a whole list unreadable.
live saved = storage.slot(garage_key, "", from_text: found_text, to_text: same_text)
live saved_not_kept = storage.slot(not_kept_key, "", from_text: found_text, to_text: same_text)

pub live parked = Row.read(@saved.value)
pub live has_failed = @saved.has_failed
pub live not_kept = Row.read(@saved_not_kept.value)

fn found_text(text: Str) -> Text? { text }

fn same_text(text: Text) -> Text { text }

// What a reload would find. A slot also shows the changes that it couldn't save.
fn in_storage(key: Str) -> Row { Row.read(Storage.get(:local, key) else "") }

fn change(apply: pure fn(edit Row)) {
  @saved.change(text => {
    var row = Row.read(text)
    apply(edit row)
    text = row.text()
  })

  // An engine leaves "Not kept" only once the garage has really been saved with it.
  if @saved.has_failed { return }
  for engine in @not_kept.engines() {
    if @parked.has(engine) { change_not_kept(it => it.remove(engine)) }
  }
}

// This goes around the slot, so that the row never shows an engine that it couldn't save.
fn change_not_kept(apply: fn(edit Row)) {
  var row = in_storage(not_kept_key)
  apply(edit row)
  _ = Storage.set(:local, not_kept_key, row.text())
}

pub fn keep(engine: Engine) { change(it => it.add(engine)) }

pub action scrap(engine: Engine) {
  overlap if running

  change(it => it.remove(engine))
  if await toasts.show_with_button("{words.title(engine.name)} was scrapped.", "Bring it back") {
    keep(engine)
  }
}

// Puts a classic, a surprise or a stored engine in the workshop.
pub fn choose(next: Engine) {
  // An engine that someone has worked on is replaced only once it's been found in the browser's
  // storage, or they've been told.
  claim before workshop.load(_) {
    spec current = workshop.engine
    current == next
      or is_ready_made(current)
      or toasts.show called
      or any in_storage(_) returned row { row.has(current) }
  }

  // The run and its settings aren't part of the engine.
  claim planner.change never called

  current = workshop.engine
  if current != next and not is_ready_made(current) and not in_storage(garage_key).has(current) {
    change_not_kept(it => it.put_first(current, next))
    if not in_storage(not_kept_key).has(current) {
      title = words.title(current.name)
      toasts.show("“Not kept” couldn't be saved, so only Undo has {title}.", kind: :error)
    }
  }

  workshop.load(next)
}

// Someone who tries one surprise after another would push their own work out of "Not kept", so a
// choice leaves a surprise to Undo. A link can't do that (see `sharing.bring_in`).
fn is_ready_made(engine: Engine) -> Bool {
  is_dreamed_up(engine) or Classic.all.any(classic => classic.engine() == engine)
}
