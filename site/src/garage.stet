// The engines that someone has kept or left behind, and those that come and go by a link.
import browser
import router
import storage
import widgets/toasts
import ./classics { Classic, is_dreamed_up }
import ./engine { Engine }
import ./link
import ./plan { Plan }
import ./planner
import ./row { Row }
import ./words
import ./workshop

const garage_key = "garage"
const not_kept_key = "not-kept"

// A slot holds its text as it is, since one damaged engine would make a whole list unreadable.
live saved = storage.slot(garage_key, "", from_text: found_text, to_text: same_text)
live saved_not_kept = storage.slot(not_kept_key, "", from_text: found_text, to_text: same_text)

pub live parked = Row.read(@saved.value)
pub live not_kept = Row.read(@saved_not_kept.value)

fn found_text(text: Str) -> Text? { text }

fn same_text(text: Text) -> Text { text }

// What a reload would find. A slot also shows the changes that it couldn't save.
fn in_storage(key: Str) -> Row { Row.read(Storage.get(:local, key) else "") }

fn change(apply: pure fn(edit Row)) {
  @saved.change(text => {
    var row = Row.read(text)
    apply(edit row)
    text = row.text()
  })

  // An engine leaves "Not kept" only once the garage has really been saved with it.
  if @saved.has_failed { return }
  for engine in @not_kept.engines() {
    if @parked.has(engine) { change_not_kept(it => it.remove(engine)) }
  }
}

// This goes around the slot, so that the row never shows an engine that it couldn't save.
fn change_not_kept(apply: fn(edit Row)) {
  var row = in_storage(not_kept_key)
  apply(edit row)
  _ = Storage.set(:local, not_kept_key, row.text())
}

pub fn keep(engine: Engine) { change(it => it.add(engine)) }

pub action scrap(engine: Engine) {
  overlap if running

  change(it => it.remove(engine))
  if await toasts.show_with_button("{words.title(engine.name)} was scrapped.", "Bring it back") {
    keep(engine)
  }
}

// Puts a classic, a surprise or a stored engine in the workshop.
pub fn choose(next: Engine) {
  // An engine that someone has worked on is replaced only once it's been found in the browser's
  // storage, or they've been told.
  claim before workshop.load(_) {
    spec current = workshop.engine
    current == next
      or is_ready_made(current)
      or toasts.show called
      or any in_storage(_) returned row { row.has(current) }
  }

  // The run and its settings aren't part of the engine.
  claim planner.change never called

  current = workshop.engine
  if current != next and not is_ready_made(current) and not in_storage(garage_key).has(current) {
    change_not_kept(it => it.put_first(current, next))
    if not in_storage(not_kept_key).has(current) {
      title = words.title(current.name)
      toasts.show("“Not kept” couldn't be saved, so only Undo has {title}.", kind: :error)
    }
  }

  workshop.load(next)
}

fn is_ready_made(engine: Engine) -> Bool {
  is_dreamed_up(engine) or Classic.all.any(classic => classic.engine() == engine)
}

pub action copy_link() {
  skip if running

  query = link.query(workshop.engine, planner.plan)
  address = "{window.location.origin}{window.location.pathname}?{query}"
  if await Clipboard.write(address) {
    toasts.show("A link to this engine and its run has been copied.", kind: :success)
  } else {
    toasts.show("This browser wouldn't copy the link.", kind: :error)
  }
}

// Undo can't be trusted with the engine that a link replaces, since its steps end with the tab, or
// with the next link.
fn bring_in(arriving: Engine, planned: Plan) {
  current = workshop.engine
  if current != arriving and workshop.classic is none and not @parked.has(current) {
    title = words.title(current.name)
    keep(current)
    if @saved.has_failed {
      return toasts.show(
        "Your garage has no room for {title}, so the link wasn't opened.",
        kind: :error,
      )
    }

    toasts.show("{title} has been moved to your garage.")
  }

  workshop.load(arriving)
  planner.change(it => it = planned)
}

task open_link {
  if router.query("engine") is none and router.query("run") is none { return }
  match (link.decode(router.query("engine") else ""), link.read_plan(name => router.query(name))) {
    (some(engine), some(planned)) => bring_in(engine, planned)
    (none, _) => toasts.show("That link's engine couldn't be read.", kind: :error)
    (_, none) => toasts.show("That link's settings couldn't be read.", kind: :error)
  }

  // Otherwise a reload would bring the link's engine back, in place of any work on it.
  router.replace("?")
}
