import ./paint/scene { Scene }
import ./rules/laws { Subject }
import ./session
import ./views/drafting { Drafting }
import ./views/sealed { Sealed }
import ./views/stage { Stage }

view Page() {
  game = session.game
  laws = Subject.all.filter_map(subject => if game.laws() is some(sealed) {
    sealed.on(subject)
  } else {
    session.drafted(subject)
  })

  <div class="game light">
    <div class="stage">
      <Stage scene={Scene { era: game.era, hour: :night, laws }}/>
      <h1>"Born on the Turtle"</h1>
    </div>
    <main>
      match game.phase {
        :drafting => <Drafting era={game.era} newborns={game.newborns}/>
        :sealed(sealed) => <Sealed era={game.era} laws={sealed}/>
        else => {}
      }
    </main>
  </div>
}
