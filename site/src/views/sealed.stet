// The screen between the sealing of the laws and the draw.
import ../rules/city { Era, cohort_size }
import ../rules/laws { Laws, Subject }
import ../session
import ../words/statutes
import ./parts { Heading }

pub view Sealed(era: Era, laws: Laws) {
  <Heading era={era} title="The laws are sealed"/>
  <div class="charter">
    <ol>
      for subject in Subject.all {
        law = laws.on(subject)
        <li><strong>"{law.title}."</strong> " {statutes.fine_print(law, era)}"</li>
      }
    </ol>
    <span class="wax" aria-hidden="true">"Sealed"</span>
  </div>
  <p class="lead">
    "Nobody knows yet who you are, not even this page. Each of the {cohort_size} cradles has one "
    "chance in {cohort_size} of being yours."
  </p>
  <footer class="actions">
    <p role="status">
      if session.hold.running { "The lot is falling…" } else { "There’s only one draw." }
    </p>
    <button class="primary" disabled={session.hold.running} on.click={session.draw()}>
      "Draw the lot"
    </button>
  </footer>
}
