// The screen between the sealing of the laws and the draw.
import ../rules/city { Era }
import ../rules/laws { Laws, Subject }
import ../words/statutes
import ./parts { Heading }

pub view Sealed(era: Era, laws: Laws) {
  <Heading era={era} title="The laws are sealed"/>
  <div class="charter">
    <ol>
      for subject in Subject.all {
        law = laws.on(subject)
        <li><strong>"{law.title}."</strong> " {statutes.fine_print(law, era)}"</li>
      }
    </ol>
    <span class="wax" aria-hidden="true">"Sealed"</span>
  </div>
}
