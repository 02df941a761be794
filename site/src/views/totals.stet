// How a screen gets a forecast, and shows its three totals.
import worker

import ../rules/forecast { Forecast }
import ../rules/generation { Generation }
import ../rules/outcome
import ../rules/rehearsals { Proposal }
import ../words/estimates { Mean, Total }
import ./parts { Totals }

// Stands in for a figure that's still being worked out, so that nothing moves when it comes.
pub const pending = "…"

// Rehearses in a worker, so that no press waits for it.
pub helper rehearsed(proposal: Proposal?) {
  var answered: Proposal? = none
  var answer: Forecast? = none

  // It's none from the moment that the proposal changes until its own forecast comes.
  pub live forecast: Forecast? = if @answered == proposal { @answer } else { none }

  task rehearse {
    restart on proposal

    // This starts a worker even with nothing to rehearse, so that it's ready for the third tick. If
    // its script can't be loaded, the page does the work itself.
    asked = proposal
    @answer = (await worker.run(() => forecast_of(asked))) else forecast_of(asked)
    @answered = asked
  }
}

fn forecast_of(proposal: Proposal?) -> Forecast? { Forecast(try proposal) }

// Here and in the other views of a forecast, `held` is one to show the changes from.
pub view Estimates(forecast: Forecast?, held: Forecast? = none) {
  <dl class="estimates" aria-label="Forecast totals" aria-busy={forecast is none}>
    for total in Total.all {
      mean = forecast.map(found => total.mean(found))
      <div>
        <dt>{total.label}</dt>
        <dd>
          <b>{mean?.text() else pending}</b>
          <Change
            mean={mean}
            held={held.map(found => total.mean(found))}
            is_harm={total == :drowned}
          />
        </dd>
      </div>
    }
  </dl>
}

pub view Change(mean: Mean?, held: Mean?, is_harm: Bool = false) {
  (some(now), some(before)) = (mean, held) else return
  gain = if is_harm { before.tenths - now.tenths } else { now.tenths - before.tenths }

  " "
  <small class="change" class.better={gain > 0} class.worse={gain < 0}>
    {now.change_from(before)}
  </small>
}

// A generation's real totals, and those that its laws were forecast to bring.
pub view LawAndLuck(lived: Generation) {
  live newborns = lived.citizens.map(citizen => citizen.birth)
  live sealed = rehearsed(Proposal(lived.laws, lived.era, @newborns))

  <div class="law-and-luck">
    <p><b>"What happened"</b></p>
    <Totals tally={outcome.tally(outcome.outcomes(lived))}/>
    <p><b>"What was forecast"</b> " (estimates, for people who follow instinct)"</p>
    <Estimates forecast={@sealed.forecast}/>
  </div>
}
