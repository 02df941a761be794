// A generation's three totals: as they came out, as they were forecast, and the two together.
import ../rehearsing { rehearsed }
import ../rules/forecast { Forecast }
import ../rules/generation { Generation }
import ../rules/outcome { Tally }
import ../rules/rehearsals { Proposal }
import ../words/estimates { pending }
import ../words/totals { Total }
import ./parts { Change, Figure }

pub view RealTotals(tally: Tally) {
  <dl class="figures">
    for total in Total.all {
      <Figure label={total.real_label} value={total.real(tally)}/>
    }
  </dl>
}

// Here and in the other views of a forecast, `held` is one to show the changes from.
pub view ForecastTotals(forecast: Forecast?, held: Forecast? = none) {
  <dl class="estimates" aria-label="Forecast totals" aria-busy={forecast is none}>
    for total in Total.all {
      mean = forecast.map(found => total.estimate(found))
      <div>
        <dt>{total.forecast_label}</dt>
        <dd>
          <b>{mean?.text() else pending}</b>
          <Change
            mean={mean}
            held={held.map(found => total.estimate(found))}
            is_harm={total == :drowned}
          />
        </dd>
      </div>
    }
  </dl>
}

// A generation's real totals, and those that its laws were forecast to bring.
pub view LawAndLuck(lived: Generation) {
  live newborns = lived.citizens.map(citizen => citizen.birth)
  live sealed = rehearsed(Proposal(lived.laws, lived.era, @newborns))

  <div class="law-and-luck">
    <p><b>"What happened"</b></p>
    <RealTotals tally={outcome.tally(outcome.outcomes(lived))}/>
    <p><b>"What was forecast"</b> " (estimates, for people who follow instinct)"</p>
    <ForecastTotals forecast={@sealed.forecast}/>
  </div>
}
