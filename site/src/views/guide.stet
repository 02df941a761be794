// The dialog that explains the game.
import widgets/dialog

import ../rules/city { cohort_size }
import ../rules/outcome
import ../rules/rehearsals { rehearsal_count }

pub view Guide(on.close) {
  <dialog.Dialog class="guide" aria-label="How it works" on.close={on.close()}>
    <h2 tabindex="-1" autofocus>"How it works"</h2>
    <p>
      "The philosopher John Rawls asked what laws we’d choose if we didn’t know who we would be. "
      "Here you find out, five times over."
    </p>
    <ul>
      <li>
        "The draw comes after the laws are sealed. Each newborn has one chance in {cohort_size}."
      </li>
      <li>"You stand in the same lines, under the same laws, as everybody else."</li>
      <li>"Whatever is barred to you names the law or the circumstance that bars it."</li>
      <li>
        "Each household’s next child starts where the last left off, with half of the savings."
      </li>
    </ul>
    <p>
      "To see who someone on the turtle is, point at them or tap them. Or tab to the picture, and "
      "use the left and right arrow keys."
    </p>
    <p>
      "“Undo” takes back your last move, and each further press goes one more back. The draw and "
      "the dive are final, so it stops at those."
    </p>
    <h3>"Fortune"</h3>
    <p>"Fortune is the city’s rough measure of how well a life went. It adds up:"</p>
    <ul>
      <li>"the esteem of a trade, and {outcome.gift_fortune} more if it suits your gift"</li>
      <li>"the comfort of a home, and the joy of your best years"</li>
      <li>"{outcome.wish_fortune} if your wish comes true"</li>
      <li>
        "{outcome.old_age_fortune} for living through the dive, and {outcome.rescue_fortune} for "
        "saving someone"
      </li>
      <li>
        "1 for every {outcome.pearls_per_fortune} pearls that you have in old age, up to "
        "{outcome.most_from_savings}"
      </li>
    </ul>
    <h3>"The dive"</h3>
    <p>
      "Those who stay below the flood seal their doors and hope. Deep water and weak lungs make it "
      "likelier that they go under, and pearl divers fare a little better. Whoever goes under "
      "drowns, unless a rescuer pulls them out. Each rescuer who stays afloat pulls one person "
      "out. A flooded house costs half of its owner’s pearls."
    </p>
    <p>
      "When rescuers are too few, a lot decides who is saved, and everyone in the water has the "
      "same chance. When there are rescuers to spare, a lot decides which of them make a rescue."
    </p>
    <h3>"The forecast"</h3>
    <p>
      "Once all three laws are ticked, this generation is rehearsed {rehearsal_count} times under "
      "them. Each rehearsal has the same newborns, and deals their luck afresh: places in line, "
      "rolls in the dive and rescue lots. Every draft meets the same deals, and none of them tells "
      "you anything of the real luck, or of who you’ll be. “Full forecast”, beside the totals, "
      "goes to the rest of it, below the ballot."
    </p>
    <p>
      "The figures are estimates, for people who follow their instinct for comfort, safety and "
      "their own wish. The worst-off quarter are the {outcome.quarter} least fortunate in each "
      "rehearsal. The rescued don’t count as drowned, and 0% and 100% mean in no rehearsal "
      "and in all."
    </p>
    <p>
      "Press “Hold to compare” and tick other laws, to see who gains and who pays. Until you do, "
      "the last generation’s laws are held. After the dive, the forecast stands beside what "
      "happened. The gap between them comes from luck, and from your own choices."
    </p>
    <footer><button on.click={on.close()}>"Close"</button></footer>
  </dialog.Dialog>
}
