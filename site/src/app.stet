// Born on the Turtle. The turtle is on one side, and the screen for this phase on the other.
import browser
import widgets/dialog

import ./animation
import ./rules/game { Record }
import ./rules/laws { Subject }
import ./rules/lot { Lot }
import ./save
import ./session
import ./sight
import ./staging
import ./views/book { Book }
import ./views/drafting { Drafting }
import ./views/guide { Guide }
import ./views/living { Living }
import ./views/reckoning { Diving, Reckoning }
import ./views/scene_canvas { SceneCanvas }
import ./views/sealed { Sealed }
import ./views/start_over
import ./views/undo { Undo }

// Chance comes in at two places, and who you are is drawn at just one of them.
claim never uses Random except [lot.new_seed, lot.draw_lot]
claim never uses lot.draw_lot except [session.draw]

// The only way to be rid of a lot is to play it.
claim never uses Lot.into_move except [session.play_lot]

// No handler puts a draw in the record unless the lot fell on that newborn in the same press.
claim before Record.add(_, move, _) {
  if move is :draw(who) { Lot.into_move returned move and Random.below returned who }
}

// The laws that are sealed are those of the draft.
claim before Record.add(_, move, _) {
  if move is :seal(laws) { session.draft returned some(laws) }
}

// A lot is taken back only in the press that played it, and so before it has been shown. The only
// reason is that it couldn't be saved.
claim before Record.take_back(_, move) {
  Lot.into_move returned move
    and session.play(move) returned true
    and session.could_be_drawn_again returned true
}

// Moves are undone only by the handler for "Undo".
claim never uses Record.undo except [session.undo]

// The game is saved by `save.change`, and only for these reasons.
claim never uses save.change except [
  session.amend,
  session.play,
  session.take_back,
  session.undo,
  session.start_over,
]

claim never uses save.remove_earlier_versions_save except [session.start_over]

// Nothing goes around those two to the browser's storage. The compiler can't tell a read of a
// storage event from a write, so the function that reads one has to be let through as well.
claim never uses Storage.set except [
  save.change,
  save.remove_earlier_versions_save,
  save.read_event,
]

// A game is thrown away only after the player has said yes.
claim before session.start_over(_) { dialog.confirm returned true }

live ticked_laws = Subject.all.filter_map(subject => session.ticked_on(subject))
live scene = staging.scene_for(session.game, session.shown, @ticked_laws, animation.is_playing)

view Page() {
  var is_guide_open = false

  <div class="game light" class.finished={session.shown is :finished}>
    <div class="scene">
      <SceneCanvas scene={@scene}/>
      <header>
        <h1>"Born on the Turtle"</h1>
        <button on.click={@is_guide_open = true}>"How it works"</button>
        if session.has_begun {
          <button on.click={start_over.ask()}>"Start over"</button>
        }
      </header>
    </div>
    <main>
      if save.has_failed or save.is_draw_refused { <Unsaved/> }

      // It's outside the screen so that quick presses all count. A life has its own.
      if session.shown is not :living(_) { <Undo/> }
      <Screen key={session.game.era}/>
    </main>
    if @is_guide_open { <Guide on.close={@is_guide_open = false}/> }
    <dialog.ConfirmDialog/>
  </div>
}

view Unsaved() {
  <p
    class="alert warning unsaved"
    role="alert"
    on.mount={ResizeObserver(_ => sight.measure_bars()).observe(element)}
  >
    "This game isn’t being saved. The browser’s storage is full or blocked, or another tab has "
    "gone ahead. Any move that hasn’t been saved is lost if you reload or leave."
  </p>
}

view Screen() {
  game = session.game

  match session.shown {
    :drafting => {
      // Another tab may found a new city, and that forgets a held draft as a new generation does.
      old_laws = game.past.last().map(life => life.generation.laws)
      <Drafting key={game.newborns} era={game.era} newborns={game.newborns} old_laws={old_laws}/>
    }
    :sealed(laws) => <Sealed era={game.era} laws={laws} newborns={game.newborns}/>
    :living(life) if not life.generation.is_over() => <Living life={life}/>
    :living(life) if animation.is_playing => <Diving life={life}/>
    :living(life) => <Reckoning life={life}/>
    :finished => <Book lives={game.past}/>
  }
}
