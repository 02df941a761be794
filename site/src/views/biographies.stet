// A finished life, and the portraits of everyone who was born alongside it.
import widgets/dialog

import ../paint/portrait { Sitter }
import ../rules/city { Era, Household }
import ../rules/outcome { Ledger, Outcome }
import ../words/biography
import ./portraits { Portrait }

pub view Biography(who: Household, all: [Outcome], era: Era) {
  ended = all[who]

  <div class="biography">
    <Portrait sitter={Sitter.of(ended)}/>
    for i, paragraph in biography.tell(ended, all, era) key i { <p>{paragraph}</p> }
    <Accounts ledger={ended.ledger}/>
  </div>
}

view Accounts(ledger: Ledger) {
  <dl class="ledger" aria-label="Where this life’s fortune came from">
    <div><dt>"work"</dt><dd>"{ledger.work}"</dd></div>
    <div><dt>"home"</dt><dd>"{ledger.home}"</dd></div>
    <div><dt>"best years"</dt><dd>"{ledger.prime}"</dd></div>
    <div><dt>"wish"</dt><dd>"{ledger.wish}"</dd></div>
    <div><dt>"the dive"</dt><dd>"{ledger.dive}"</dd></div>
    <div><dt>"savings"</dt><dd>"{ledger.savings}"</dd></div>
    <div class="total"><dt>"fortune"</dt><dd>"{ledger.total()}"</dd></div>
  </dl>
}

pub view Gallery(you: Household, all: [Outcome], era: Era) {
  var opened: Household? = none

  <ol class="gallery">
    for ended in outcome.ranked(all) key ended.who {
      <li class.you={ended.who == you} class.drowned={ended.fate == :drowned}>
        <button class="plain" aria-label={label(ended, you)} on.click={@opened = ended.who}>
          <Portrait sitter={Sitter.of(ended)}/>
          <b>"{ended.fortune()}"</b>
          <span>
            if ended.who == you { "You" } else { {ended.citizen.birth.given_name} }
          </span>
        </button>
      </li>
    }
  </ol>
  if @opened is some(who) {
    name = all[who].citizen.birth.name()
    <dialog.Dialog aria-label={name} on.close={@opened = none}>
      <p class="eyebrow">
        if who == you { "You were" } else { "You might have been" }
      </p>
      <h2 tabindex="-1" autofocus>{name}</h2>
      <Biography who={who} all={all} era={era}/>
      <footer><button on.click={@opened = none}>"Close"</button></footer>
    </dialog.Dialog>
  }
}

fn label(ended: Outcome, you: Household) -> Text {
  whose = if ended.who == you { " (you)" } else { "" }
  fate = if ended.fate == :drowned { ", drowned" } else { "" }
  "{ended.citizen.birth.name()}{whose}, fortune {ended.fortune()}{fate}"
}
