// A page on which to invent an engine, and hear it race past.
import widgets/toasts
import ./views/controls { Controls }
import ./views/editor { Editor }
import ./views/rhythm { Rhythm }
import ./views/shelf { Shelf }
import ./views/stage { Stage }
import ./views/tape { Tape }

view Page() {
  <main class="dark">
    <header>
      <h1>"An Engine Going By"</h1>
      <p>"Invent an engine, shut your eyes, and hear it race past."</p>
      <a href="#workshop">"Build your own ↓"</a>
    </header>
    <Shelf/>
    <Stage/>
    <Controls/>
    <Tape/>
    <div class="workbench">
      <Editor/>
      <Rhythm/>
    </div>
    <toasts.ToastList/>
  </main>
}
