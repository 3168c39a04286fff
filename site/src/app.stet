import widgets/dialog
import ./art/fabrics { Fabrics }
import ./game
import ./rules/goes { Go }
import ./rules/playback { Playback }
import ./rules/round { Round }
import ./saves
import ./views/arranging { Arranging, Undressing }
import ./views/boarding { Boarding }
import ./views/clues { ClueBoard }
import ./views/queue { Queue }
import ./views/stage { Stage }
import ./views/stuck { Stuck }
import ./views/watching { Introduction, Watching }

// No command gets past the clock's rules.
claim never uses Round.apply except [Playback.play, Playback.tick]

// No command gets past the rule about who may skip the turn.
claim never uses Playback.play except [Go.play]

// A round is resumed only from its saved record.
claim never uses Round.resume except [Go.read_record]

// Only a press or a move makes a round the one played last.
claim never uses saves.mark_played except [
  game.play,
  game.take_photo,
  game.toggle_pause,
  game.call_up,
]

// A round is given up only if the player agrees.
claim before Go.give_up(_, _) { dialog.confirm returned true }

view Page() {
  // These classes are how style.css tells which screen is showing.
  <main
    class.under-way={game.round.phase.is_in_progress()}
    class.introducing={game.round.phase == :ready}
    class.glimpsing={game.round.phase == :showing}
    class.arranging={game.round.phase == :arranging}
    class.with-clues={game.round.phase == :arranging and game.clues.count() > 0}
    class.boarded={game.round.phase == :boarded}
  >
    <Fabrics/>
    <header>
      <h1>"Eleven Layers " <span>"at the Gate"</span></h1>
      <Queue/>
    </header>
    <Stage/>
    if game.round.phase == :arranging { <ClueBoard/> }
    <section class="panel">
      match game.round.phase {
        :ready => <Introduction/>
        :turning | :showing => <Watching/>
        :arranging => <Arranging/>
        :undressing => <Undressing/>
        :tangled | :rewinding | :replay => {
          if game.round.tangle() is some(tangle) { <Stuck tangle={tangle}/> }
        }
        :boarded => <Boarding/>
      }
    </section>
    <dialog.ConfirmDialog/>
  </main>
}
