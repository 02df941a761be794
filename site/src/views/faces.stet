// The forecast for each of the newborns.
import widgets/dialog

import ../paint/portrait { Sitter }
import ../rules/city { Household }
import ../rules/forecast { Forecast, Opening }
import ../rules/generation { Cohort }
import ../rules/people { Citizen, Newborn }
import ../rules/rehearsals { rehearsal_count }
import ../words/biography
import ../words/estimates { Odds, pending }
import ../words/means { Mean }
import ../words/options
import ../words/phrases { capitalized }
import ./parts { Change, Figure }
import ./portraits { Portrait }

pub view Faces(newborns: Cohort, forecast: Forecast?, held: Forecast?) {
  var opened: Household? = none

  <ul class="gallery faces">
    for who, birth in newborns key birth.family_name {
      <Face
        birth={birth}
        fortune={forecast.map(found => estimates.fortune(found.prospects[who]))}
        held={held.map(found => estimates.fortune(found.prospects[who]))}
        on.pick={@opened = who}
      />
    }
  </ul>
  if @opened is some(who) {
    birth = newborns[who]
    <dialog.Dialog class="prospects" aria-label={birth.name()} on.close={@opened = none}>
      <p class="eyebrow">"You might be"</p>
      <h2 tabindex="-1" autofocus>{birth.name()}</h2>
      <p>"{capitalized(biography.origins(birth))}"</p>
      if forecast is some(found) {
        <Chances who={who} forecast={found}/>
      } else {
        <p>"Rehearsing…"</p>
      }
      <footer><button on.click={@opened = none}>"Close"</button></footer>
    </dialog.Dialog>
  }
}

view Face(birth: Newborn, fortune: Mean?, held: Mean?, on.pick) {
  shown = fortune?.text() else pending
  change = if (fortune, held) is (some(now), some(before)) {
    ", change {now.change_from(before)}"
  } else {
    ""
  }

  <li>
    <button
      class="plain"
      aria-label="{birth.name()}, average fortune {shown}{change}"
      on.click={on.pick()}
    >
      <Portrait sitter={Sitter { citizen: Citizen(birth), is_young: true }}/>
      <span>{birth.given_name}</span>
      <b>{shown}</b>
      <Change mean={fortune} held={held}/>
    </button>
  </li>
}

view Chances(who: Household, forecast: Forecast) {
  prospects = forecast.prospects[who]

  <dl class="figures">
    <Figure label="average fortune" value={estimates.fortune(prospects).text()}/>
    for odds in Odds.all {
      <Figure label={odds.label} value={odds.chance(prospects)}/>
    }
  </dl>
  <h3>"How often each was open"</h3>
  <ul class="openings">
    for opening in forecast.openings[who] key opening.choice { <Door opening={opening}/> }
  </ul>
}

view Door(opening: Opening) {
  <li>
    <span>{capitalized(biography.goal(opening.choice))}</span>
    <b>{estimates.chance(opening.times, rehearsal_count)}</b>
    if opening.bar is some(bar) {
      barred = if opening.times == 0 { "Barred" } else { "Otherwise barred" }
      <small>"{barred} by {options.cause(bar)}."</small>
    }
  </li>
}
