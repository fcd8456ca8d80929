// The engines that someone has kept, and those that come and go by a link.
import browser
import router
import storage
import widgets/toasts
import ./engine { Engine }
import ./link
import ./row { Row }
import ./words
import ./workshop

// The slot holds the text as it is, since one damaged engine would make a whole list unreadable.
live saved = storage.slot("garage", "", from_text: found_text, to_text: same_text)

pub live parked = Row.read(@saved.value)

fn found_text(text: Str) -> Text? { text }

fn same_text(text: Text) -> Text { text }

fn change(apply: pure fn(edit Row)) {
  @saved.change(text => {
    var row = Row.read(text)
    apply(edit row)
    text = row.text()
  })
}

pub fn keep(engine: Engine) { change(it => it.add(engine)) }

pub action scrap(engine: Engine) {
  overlap if running

  change(it => it.remove(engine))
  if await toasts.show_with_button("{words.title(engine.name)} was scrapped.", "Bring it back") {
    keep(engine)
  }
}

pub fn choose(next: Engine) { workshop.load(next) }

pub action copy_link() {
  skip if running

  address =
    "{window.location.origin}{window.location.pathname}?engine={link.encode(workshop.engine)}"
  if await Clipboard.write(address) {
    toasts.show("A link to this engine has been copied.", kind: :success)
  } else {
    toasts.show("This browser wouldn't copy the link.", kind: :error)
  }
}

// Undo can't be trusted with the engine that a link replaces, since its steps end with the tab, or
// with the next link.
fn bring_in(arriving: Engine) {
  current = workshop.engine
  if current != arriving and workshop.classic is none and not @parked.has(current) {
    title = words.title(current.name)
    keep(current)
    if @saved.has_failed {
      return toasts.show(
        "Your garage has no room for {title}, so the link wasn't opened.",
        kind: :error,
      )
    }

    toasts.show("{title} has been moved to your garage.")
  }

  workshop.load(arriving)
}

task open_link {
  text = router.query("engine") else return
  if link.decode(text) is some(engine) {
    bring_in(engine)
  } else {
    toasts.show("That link's engine couldn't be read.", kind: :error)
  }

  // Otherwise a reload would bring the link's engine back, in place of any work on it.
  router.replace("?")
}
