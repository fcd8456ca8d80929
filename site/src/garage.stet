// The engines that someone has kept, and those that they've left behind.
import storage
import widgets/toasts
import ./classics { Classic, is_dreamed_up }
import ./engine { Engine }
import ./planner
import ./row { Row }
import ./words
import ./workshop

const kept_key = "garage"
const not_kept_key = "not-kept"

// A slot holds its text as it is, since one damaged engine would make a whole list unreadable.
live kept_slot = storage.slot(kept_key, "", from_text: found_text, to_text: same_text)

live not_kept_slot =
  storage.slot(not_kept_key, "", from_text: found_text, to_text: same_text, shows_notice: false)

pub live kept = Row.read(@kept_slot.value)
pub live not_kept = Row.read(@not_kept_slot.value)

fn found_text(text: Str) -> Text? { text }

fn same_text(text: Text) -> Text { text }

// What a reload would find. A slot also shows the changes that it couldn't save.
fn in_storage(key: Str) -> Row {
  text = text_in_storage(key)

  // A large garage is slow to read, so the same text isn't read again.
  if text == @kept_slot.value { @kept } else { Row.read(text) }
}

fn text_in_storage(key: Str) -> Text { Storage.get(:local, key) else "" }

// Changes either row, and returns whether that was saved.
fn save(slot: storage.slot<Text>, apply: pure fn(edit Row)) -> Bool {
  slot.change(text => {
    var row = Row.read(text)
    apply(edit row)
    text = row.text()
  })

  not slot.has_failed
}

fn change_kept(apply: pure fn(edit Row)) -> ignorable Bool {
  // An engine leaves "Not kept" only once the garage has really been saved with it.
  if not save(@kept_slot, apply) { return false }
  for engine in @not_kept.engines() {
    if @kept.has(engine) { change_not_kept(it => it.remove(engine)) }
  }

  true
}

// This row never shows an engine that it couldn't save, so a change that fails is taken back.
fn change_not_kept(apply: pure fn(edit Row)) {
  if not save(@not_kept_slot, apply) { @not_kept_slot.set(text_in_storage(not_kept_key)) }
}

// Returns whether the garage was saved.
pub fn keep(engine: Engine) -> ignorable Bool { change_kept(it => it.add(engine)) }

pub action scrap(engine: Engine) {
  overlap if running

  change_kept(it => it.remove(engine))
  if await toasts.show_with_button("{words.title(engine.name)} was scrapped.", "Bring it back") {
    keep(engine)
  }
}

// Puts a classic, a surprise or a stored engine in the workshop.
pub fn choose(next: Engine) {
  // The run and its settings aren't part of the engine.
  claim never uses planner.change
  claim never uses workshop.load except [replace_engine]

  current = workshop.engine
  if would_be_lost(current, next) { change_not_kept(it => it.put_first(current, next)) }
  replace_engine(next)
}

// This is a step of its own because a claim can't see across a slot's `change`.
fn replace_engine(next: Engine) {
  // An engine that someone has worked on is replaced only once it's been found in the browser's
  // storage, or they've been told.
  claim before workshop.load(_) {
    spec current = workshop.engine
    current == next
      or is_ready_made(current)
      or toasts.show called
      or any in_storage(_) returned row { row.has(current) }
  }

  current = workshop.engine
  if not in_storage(not_kept_key).has(current) and would_be_lost(current, next) {
    title = words.title(current.name)
    toasts.show("“Not kept” couldn't be saved, so only Undo has {title}.", kind: :error)
  }

  workshop.load(next)
}

// Whether a choice would lose the current engine, but for "Not kept".
fn would_be_lost(current: Engine, next: Engine) -> Bool {
  current != next and not is_ready_made(current) and not in_storage(kept_key).has(current)
}

// Someone who tries one surprise after another would push their own work out of "Not kept", so a
// choice leaves a surprise to Undo. A link can't do that (see `sharing.bring_in`).
fn is_ready_made(engine: Engine) -> Bool {
  is_dreamed_up(engine) or Classic.all.any(classic => classic.engine() == engine)
}
