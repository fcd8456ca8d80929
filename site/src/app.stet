// A page on which to invent an engine, and hear it race past.
import ./driver { Car }
import ./views/roadside { Roadside }
import ./views/shelf { Shelf }
import ./workshop

view Page() {
  <main class="dark">
    <header>
      <h1>"An Engine Going By"</h1>
      <p>"Invent an engine, shut your eyes, and hear it race past."</p>
    </header>
    <Shelf/>
    <Roadside engine={workshop.engine} car={Car { rpm: 900 }} time={0.0} listener_along={100.0}/>
  </main>
}
