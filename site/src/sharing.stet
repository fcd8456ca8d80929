// Engines that come and go by a link.
import browser
import router
import widgets/toasts
import ./engine { Engine }
import ./garage
import ./link
import ./plan { Plan }
import ./planner
import ./words
import ./workshop

pub action copy_link() {
  skip if running

  query = link.query(workshop.engine, planner.plan)
  address = "{window.location.origin}{window.location.pathname}?{query}"
  if await Clipboard.write(address) {
    toasts.show("A link to this engine and its run has been copied.", kind: :success)
  } else {
    toasts.show("This browser wouldn't copy the link.", kind: :error)
  }
}

// A link loads the page afresh, so Undo can't be trusted with the engine that it replaces. That's
// why this saves even an unchanged surprise, where `garage.choose` doesn't. Only a classic can be
// had again at the press of a button.
fn bring_in(arriving: Engine, planned: Plan) {
  current = workshop.engine
  if current != arriving and workshop.classic is none and not garage.kept.has(current) {
    title = words.title(current.name)
    if not garage.keep(current) {
      return toasts.show(
        "Your garage has no room for {title}, so the link wasn't opened.",
        kind: :error,
      )
    }

    toasts.show("{title} has been moved to your garage.")
  }

  workshop.load(arriving)
  planner.change(it => it = planned)
}

task open_link {
  if router.query("engine") is none and router.query("run") is none { return }
  match (link.decode(router.query("engine") else ""), link.read_plan(name => router.query(name))) {
    (some(engine), some(planned)) => bring_in(engine, planned)
    (none, _) => toasts.show("That link's engine couldn't be read.", kind: :error)
    (_, none) => toasts.show("That link's settings couldn't be read.", kind: :error)
  }

  // Otherwise a reload would bring the link's engine back, in place of any work on it.
  router.replace("?")
}
