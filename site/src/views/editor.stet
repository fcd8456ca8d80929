// The workshop, where the engine is named and built.
import icons { Icon }
import widgets/tabs
import ../engine { Name, longest_name }
import ../garage
import ../sharing
import ../workshop
import ./cylinders { Cylinders }
import ./gears { Gears }
import ./pipes { Pipes }

table Part  | title: Str {
  cylinders | "Cylinders"
  pipes     | "Pipes"
  gears     | "Gears"
}

pub view Editor() {
  var part = Part.cylinders

  <section class="panel" id="workshop" aria-label="The workshop">
    <header>
      <h2>"The workshop"</h2>
      <Tools/>
    </header>
    <tabs.Tabs
      id="parts"
      aria-label="Parts of the engine"
      items={Part.all}
      selected={@part}
      on.select={@part = value}
    >
      view label(item) { {item.title} }
    </tabs.Tabs>
    <tabs.Panel id="parts">
      match @part {
        :cylinders => <Cylinders/>
        :pipes => <Pipes/>
        :gears => <Gears/>
      }
    </tabs.Panel>
    <Keeping/>
  </section>
}

view Tools() {
  fn rename(text: Text) {
    name = Name.of(text) else return
    workshop.adjust("name", it => it.name = copy name)
  }

  <div class="tools">
    <input
      aria-label="Name"
      placeholder="Name your engine"
      maxlength={longest_name}
      value="{workshop.engine.name}"
      on.input={rename(value)}
    />
    <button
      class="icon ghost"
      aria-label="Undo"
      data-tip="Undo"
      disabled={not workshop.can_undo}
      on.click={workshop.step_back()}
    >
      <Icon name={icons.undo_2}/>
    </button>
    <button
      class="icon ghost"
      aria-label="Redo"
      data-tip="Redo"
      disabled={not workshop.can_redo}
      on.click={workshop.step_forward()}
    >
      <Icon name={icons.redo_2}/>
    </button>
  </div>
}

view Keeping() {
  live is_kept = garage.kept.has(workshop.engine)

  <footer>
    <p class="hint">"Run it live to hear each change as you make it."</p>
    <button disabled={@is_kept} on.click={garage.keep(workshop.engine)}>
      <Icon name={icons.warehouse}/>
      if @is_kept { "In your garage" } else { "Keep it" }
    </button>
    <button on.click={sharing.copy_link()}><Icon name={icons.link}/>"Copy link"</button>
  </footer>
}
