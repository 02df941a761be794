// The screen on which the laws are picked.
import ../rehearsing { rehearsed }
import ../rules/city { Era }
import ../rules/forecast { Forecast }
import ../rules/generation { Cohort }
import ../rules/laws { Laws, Subject }
import ../rules/people { Newborn }
import ../rules/rehearsals { Proposal }
import ../session
import ../words/phrases { listed }
import ../words/statutes
import ./foresight { Foresight, JumpToForecast }
import ./parts { Figure, Heading }
import ./totals { ForecastTotals }

pub view Drafting(era: Era, newborns: Cohort, old_laws: Laws?) {
  live unsettled = Subject.all.filter(subject => session.ticked_on(subject) is none)
  live draft = session.draft()
  live draft_rehearsal = rehearsed(@draft.map(laws => Proposal(laws, era, newborns)))

  var last_held: Laws? = none
  live held = @last_held else old_laws
  live held_rehearsal = rehearsed(@held.map(laws => Proposal(laws, era, newborns)))
  live baseline: Forecast? = if @held == @draft { none } else { @held_rehearsal.forecast }

  <Heading era={era} title={if era == :founding { "Write the laws" } else { "Amend the laws" }}/>
  if era == :founding {
    <p class="lead">
      "A city rides on a turtle, and once in a generation she dives. Tonight {newborns.size} "
      "children are born. Settle three laws, and then a lot will decide "
      <em>"which of them is you."</em>
    </p>
  }
  <p class="omen">{statutes.omen(era)}</p>
  <Census era={era} newborns={newborns}/>
  for subject in Subject.all { <Ballot subject={subject} era={era}/> }
  <footer class="actions outlook">
    <div class="totals" aria-live="polite">
      if @draft is none {
        <p>"The forecast needs all three laws."</p>
      } else {
        <ForecastTotals forecast={@draft_rehearsal.forecast} held={@baseline}/>
      }
    </div>
    <Hold draft={@draft} held={edit @last_held}/>
    <p class="held" aria-live="polite">
      if @draft is some(laws) { {caption(laws, @held)} }
    </p>
    <p role="status">
      if @unsettled.is_empty() {
        "They’re final once the lot is drawn."
      } else {
        "Still to settle: {listed(@unsettled.map(subject => subject.title.lower_ascii()))}."
      }
    </p>
    <button class="primary" disabled={not @unsettled.is_empty()} on.click={session.seal()}>
      "Seal the laws"
    </button>
    if @draft is not none { <JumpToForecast/> }
  </footer>

  // This is shown above the footer, but follows it so that Tab goes from the ballot to the seal.
  if @draft is not none {
    <Foresight newborns={newborns} forecast={@draft_rehearsal.forecast} held={@baseline}/>
  }
}

view Hold(draft: Laws?, edit held: Laws?) {
  claim never uses Storage
  claim never uses Random

  <button class="hold" disabled={draft is none} on.click={@held = draft}>"Hold to compare"</button>
}

// Says what the totals are, and what they're set against.
fn caption(draft: Laws, held: Laws?) -> Text {
  laws = held else return "A forecast for this draft."
  if laws == draft {
    return "A forecast for the held laws. Tick others to compare."
  }

  "Against {listed(Subject.all.map(subject => Text(laws.on(subject).title)))}."
}

view Census(era: Era, newborns: [Newborn]) {
  below = newborns.count(birth => era.floods(birth.street))
  penniless = newborns.count(birth => birth.inheritance == 0)
  frail = newborns.count(birth => birth.is_frail)

  <dl class="figures" aria-label="Your chances at birth">
    <Figure label="born below the flood" value="{below} in {newborns.size}"/>
    <Figure label="inherit nothing" value="{penniless} in {newborns.size}"/>
    <Figure label="have weak lungs" value="{frail} in {newborns.size}"/>
  </dl>
}

view Ballot(subject: Subject, era: Era) {
  live picked = session.ticked_on(subject)

  <fieldset class="ballot">
    <legend><strong>{subject.title}</strong> " {subject.question}"</legend>
    for law in subject.laws() {
      <label>
        <input
          type="radio"
          name={subject.name}
          aria-label={law.title}
          checked={@picked == law}
          on.change={session.amend(law)}
        />
        <strong>{law.title}</strong>
        <small>{statutes.motto(law)}</small>
      </label>
    }
    <p class="fine-print" aria-live="polite">
      if @picked is some(law) { {statutes.fine_print(law, era)} }
    </p>
  </fieldset>
}
