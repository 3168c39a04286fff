import ./art/fabrics { Fabrics }
import ./game
import ./views/stage { Stage }
import ./views/watching { Introduction, Watching }

view Page() {
  <main>
    <Fabrics/>
    <header>
      <h1>"Eleven Layers " <span>"at the Gate"</span></h1>
    </header>
    <Stage/>
    <section class="panel">
      match game.round.phase {
        :ready => <Introduction/>
        :turning | :showing => <Watching/>
        else => <h2>"What comes off first?"</h2>
      }
    </section>
  </main>
}
