// The last screen: five biographies, each beside the people it might have been.
import ../rules/life { Life }
import ../rules/outcome { Outcome }
import ../words/means { book_average }
import ./biographies { Biography, Gallery }
import ./parts { Figure, LawTags, start_reading }
import ./portraits { Legend }
import ./register { Register }
import ./start_over
import ./totals { LawAndLuck }

pub view Book(lives: [Life]) {
  live everyone = lives.flat_map(life => outcome.outcomes(life.generation))
  live yours = lives.map(life => outcome.outcomes(life.generation)[life.you])

  <header class="preface" on.mount={start_reading()}>
    <h2 id="heading" tabindex="-1">"Your five lives"</h2>
    <p class="lead">
      "{@everyone.size} people lived under your laws, and you were five of them. Would you have "
      "sealed the same laws if the lot had fallen on any of the other faces?"
    </p>
    <dl class="figures">
      <Figure label="your average fortune" value={book_average(fortunes(@yours))}/>
      <Figure label="everyone’s average" value={book_average(fortunes(@everyone))}/>
      <Figure label="of your lives drowned" value="{drowned(@yours)} of {@yours.size}"/>
      <Figure label="of everyone drowned" value="{drowned(@everyone)} of {@everyone.size}"/>
    </dl>
  </header>
  for life in lives key life.generation.era { <Chapter life={life}/> }
  <Register lives={lives}/>
  <footer class="actions">
    <button on.click={Window.print()}>"Print"</button>
    <button class="primary" on.click={start_over.ask()}>"Found a new city"</button>
  </footer>
}

view Chapter(life: Life) {
  live all = outcome.outcomes(life.generation)

  era = life.generation.era

  <article class="chapter">
    <div>
      <p class="eyebrow">"Generation {Int(era) + 1} · {era.title}"</p>
      <h3>{life.citizen().birth.name()}</h3>
      <Biography who={life.you} all={@all} era={era}/>
    </div>
    <div>
      <LawTags laws={life.generation.laws}/>
      <Gallery you={life.you} all={@all} era={era}/>
      <Legend/>
      <LawAndLuck lived={life.generation}/>
    </div>
  </article>
}

fn fortunes(all: [Outcome]) -> List<Int> { all.map(ended => ended.fortune()) }

fn drowned(all: [Outcome]) -> Int { all.count(ended => ended.fate == :drowned) }
