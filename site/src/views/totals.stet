// How a screen gets a forecast, and shows its three totals.
import worker

import ../rules/forecast { Forecast }
import ../rules/rehearsals { Proposal }
import ../words/estimates { Total }

// Stands in for a figure that's still being worked out, so that nothing moves when it comes.
pub const pending = "…"

// Rehearses in a worker, so that no press waits for it.
pub helper rehearsed(proposal: Proposal?) {
  var answered: Proposal? = none
  var answer: Forecast? = none

  // It's none from the moment that the proposal changes until its own forecast comes.
  pub live forecast: Forecast? = if @answered == proposal { @answer } else { none }

  task rehearse {
    restart on proposal

    // This starts a worker even with nothing to rehearse, so that it's ready for the third tick. If
    // its script can't be loaded, the page does the work itself.
    asked = proposal
    @answer = (await worker.run(() => forecast_of(asked))) else forecast_of(asked)
    @answered = asked
  }
}

fn forecast_of(proposal: Proposal?) -> Forecast? { Forecast(try proposal) }

pub view Estimates(forecast: Forecast?) {
  <dl class="estimates" aria-label="Forecast totals" aria-busy={forecast is none}>
    for total in Total.all {
      <div>
        <dt>{total.label}</dt>
        <dd>{forecast.map(found => total.mean(found).text()) else pending}</dd>
      </div>
    }
  </dl>
}
