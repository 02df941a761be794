import ./rules/laws { Subject }
import ./rules/lot
import ./session
import ./staging
import ./views/drafting { Drafting }
import ./views/living { Living }
import ./views/reckoning { Diving, Reckoning }
import ./views/sealed { Sealed }
import ./views/stage { Stage }

// Chance comes in at two places, and who you are is drawn at just one of them.
claim never uses Random except [lot.new_seed, lot.draw_lot]

view Page() {
  game = session.game
  drafted = Subject.all.filter_map(subject => session.drafted(subject))

  <div id="top" class="game light">
    <div class="stage">
      <Stage scene={staging.scene_for(game, session.shown, drafted, session.hold.running)}/>
      <h1>"Born on the Turtle"</h1>
    </div>
    <main>
      match session.shown {
        :drafting => <Drafting era={game.era} newborns={game.newborns}/>
        :sealed(sealed) => <Sealed era={game.era} laws={sealed}/>
        :living(life) if life.generation.is_over() and session.hold.running => <Diving life={life}/>
        :living(life) if life.generation.is_over() => <Reckoning life={life}/>
        :living(life) => <Living life={life}/>
        :finished => {}
      }
    </main>
  </div>
}
