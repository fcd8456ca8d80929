// The panel that shows the drawing of the rhythm, and saves it.
import browser
import icons { Icon }
import ../words
import ../workshop
import ./poster { Poster }

pub view Rhythm() {
  <section class="panel" aria-label="The rhythm">
    <header>
      <h2>"The rhythm"</h2>
      <button on.click={save()}><Icon name={icons.download}/>"Save drawing"</button>
    </header>
    <Poster engine={workshop.engine}/>
  </section>
}

fn save() {
  svg = XMLSerializer().serialize_to_string(document.element("svg#poster"))
  name = "{words.file_stem(workshop.engine.name)}.svg"
  Files.download(Files.from_bytes(name, "image/svg+xml", svg))
}
