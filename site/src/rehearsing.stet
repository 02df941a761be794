// How a screen gets a forecast.
import worker

import ./rules/forecast { Forecast }
import ./rules/rehearsals { Proposal }

// Rehearses in a worker, so that no press waits for it.
pub helper rehearsed(proposal: Proposal?) {
  var answered: Proposal? = none
  var answer: Forecast? = none

  // It's none from the moment that the proposal changes until its own forecast comes.
  pub live forecast: Forecast? = if @answered == proposal { @answer } else { none }

  task rehearse {
    restart on proposal

    // This starts a worker even with nothing to rehearse, so that it's ready for the third tick. If
    // its script can't be loaded, the page does the work itself.
    asked = proposal
    @answer = (await worker.run(() => forecast_of(asked))) else forecast_of(asked)
    @answered = asked
  }
}

fn forecast_of(proposal: Proposal?) -> Forecast? { Forecast(try proposal) }
