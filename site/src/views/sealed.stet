// The screen between the sealing of the laws and the draw.
import ../animation
import ../paint/portrait { Sitter }
import ../rules/city { Era }
import ../rules/laws { Laws, Subject }
import ../rules/people { Citizen, Newborn }
import ../save
import ../session
import ../words/statutes
import ./parts { Heading }
import ./portraits { Legend, Portrait }

pub view Sealed(era: Era, laws: Laws, newborns: [Newborn]) {
  <Heading era={era} title="The laws are sealed"/>
  <div class="charter">
    <ol>
      for subject in Subject.all {
        law = laws.on(subject)
        <li><strong>"{law.title}."</strong> " {statutes.fine_print(law, era)}"</li>
      }
    </ol>
    <span class="wax" aria-hidden="true">"Sealed"</span>
  </div>
  <section>
    <h3>"One of these will be you"</h3>
    <p class="omen">"Each has one chance in {newborns.size}."</p>
    <ul class="gallery unborn" class.drawing={animation.is_playing}>
      for birth in newborns key birth.family_name {
        <li>
          <Portrait sitter={Sitter { citizen: Citizen(birth), is_young: true }}/>
          <span>{birth.given_name}</span>
        </li>
      }
    </ul>
    <Legend shows_fates={false}/>
  </section>
  <footer class="actions">
    <p role="status">
      if animation.is_playing {
        "The lot is falling…"
      } else if save.is_draw_refused {
        "The lot can’t be drawn until the game can be saved."
      } else {
        "There’s only one draw."
      }
    </p>
    <button class="primary" disabled={animation.is_playing} on.click={session.draw()}>
      "Draw the lot"
    </button>
  </footer>
}
