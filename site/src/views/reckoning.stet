// The screen after the dive, which tells your life and shows everyone else's.
import ../rules/life { Life }
import ../rules/outcome
import ../session
import ./biographies { Biography, Gallery }
import ./hindsight { Hindsight }
import ./parts { Heading }
import ./portraits { Legend }
import ./totals { LawAndLuck }

pub view Diving(life: Life) {
  <Heading era={life.generation.era} title="The turtle dives"/>
  <p class="lead">"The gulls lift off the roofs, and the sea comes up the ladders…"</p>
}

pub view Reckoning(life: Life) {
  live all = outcome.outcomes(life.generation)

  era = life.generation.era
  yours = @all[life.you]
  ending = if yours.fate == :drowned { "drowned" } else { "lived" }

  <Heading era={era} title="{yours.citizen.birth.name()} {ending}"/>
  <Biography who={life.you} all={@all} era={era}/>
  <section class="others">
    <h3>"Who you might have been"</h3>
    <p class="omen">"From the most fortunate to the least. Pick a face to read that life."</p>
    <Gallery you={life.you} all={@all} era={era}/>
    <Legend/>
    <LawAndLuck lived={life.generation}/>
  </section>
  <Hindsight life={life}/>
  <footer class="actions">
    <button class="link" on.click={Window.scroll_to("hindsight")}>"Judge your laws ↓"</button>
    <button class="primary" on.click={session.go_on()}>
      if era == :deep { "Read your five lives" } else { "Next generation" }
    </button>
  </footer>
}
