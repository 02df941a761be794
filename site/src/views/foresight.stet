// The forecast in full, below the ballot.
import ../rules/forecast { Forecast }
import ../rules/generation { Cohort }
import ../rules/rehearsals { rehearsal_count }
import ./prospects { Births }

pub view Foresight(newborns: Cohort, forecast: Forecast?) {
  <section class="foresight" aria-busy={forecast is none}>
    <h3>"The forecast"</h3>
    <p class="omen">
      "These are estimates, for people who follow instinct. They come from {rehearsal_count} "
      "rehearsals of this generation under your draft, each with its luck dealt afresh."
    </p>
    <h4>"If you are born…"</h4>
    <Births newborns={newborns} forecast={forecast}/>
  </section>
}
