// The screen on which the player makes each of a life's choices.
import icons { Icon }

import ../paint/portrait { Sitter }
import ../rules/choices { Stage }
import ../rules/generation { Offer }
import ../rules/life { Life }
import ../rules/outcome
import ../session
import ../words/biography
import ../words/options
import ./parts { Figure, Heading, LawTags }
import ./portraits { Portrait }
import ./undo { Undo }

pub view Living(life: Life) {
  now = life.generation

  <Heading era={now.era} title="You are {life.citizen().birth.name()}"/>
  <Identity life={life}/>
  <section class="turn" aria-labelledby="question">
    <header>
      <Undo/>
      <h3 id="question" tabindex="-1">"At {now.stage.age}. {options.question(now.stage)}"</h3>
    </header>
    if options.place_in_line(now) is some(place) { <p class="omen line">{place}</p> }
    if options.warning(now) is some(warning) { <p class="omen">{warning}</p> }
    <ul class="offers">
      for offer in now.offers(life.you) key offer.choice {
        <li><Option life={life} offer={offer}/></li>
      }
    </ul>
  </section>
  <footer class="actions">
    <LawTags laws={now.laws}/>
    <p>"Choice {Int(now.stage) + 1} of {Stage.all.size}"</p>
  </footer>
}

view Identity(life: Life) {
  citizen = life.citizen()

  <div class="identity">
    <Portrait sitter={Sitter { citizen, is_young: life.generation.stage is :youth | :settling }}/>
    <div>
      <p>"You were {biography.origins(citizen.birth)}"</p>
      <p class="wish">
        "You wish {biography.wish_of(citizen.birth)}."
        if outcome.has_wish(citizen) { " It has come true." }
      </p>
    </div>
  </div>
  <dl class="figures">
    <Figure label={if citizen.pearls == 1 { "pearl" } else { "pearls" }} value="{citizen.pearls}"/>
    <Figure label="trade" value={citizen.trade?.title else "none yet"}/>
    <Figure label="home" value={citizen.street().title}/>
  </dl>
}

view Option(life: Life, offer: Offer) {
  (citizen, choice) = (life.citizen(), offer.choice)

  <button class="offer" disabled={offer.bar is not none} on.click={session.choose(choice)}>
    <strong>{options.title(choice)}</strong>
    if options.grants_wish(citizen, choice) {
      <span class="granted"><Icon name={icons.sparkles}/>"your wish, +{outcome.wish_fortune}"</span>
    }
    if offer.bar is some(bar) {
      <small class="bar">
        <Icon name={if bar is :law(_, _) { icons.scale } else { icons.anchor }}/>
        <span><b>"Barred by {options.cause(bar)}."</b> " {options.explanation(bar, citizen)}"</span>
      </small>
    } else {
      <small class="effects">{options.effects(life.generation, citizen, choice).join(" · ")}</small>
    }
  </button>
}
