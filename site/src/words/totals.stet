// The three totals that sum up a generation, whether it was lived or is only forecast.
import ../rules/city { cohort_size }
import ../rules/forecast { Forecast }
import ../rules/outcome { Tally, quarter }
import ../rules/rehearsals { rehearsal_count }
import ./means { Mean }

pub table Total | real_label: Str             | forecast_label: Str {
  average       | "average fortune"           | "average fortune"
  worst_off     | "for the worst-off quarter" | "worst-off quarter"
  drowned       | "drowned"                   | "drowned"
}

// One generation's drowned are a count, and have no decimal.
pub fn Total.real(self, tally: Tally) -> Text {
  if self == :drowned { "{tally.drowned}" } else { @mean(tally, 1).text() }
}

pub fn Total.estimate(self, forecast: Forecast) -> Mean { @mean(forecast.tally, rehearsal_count) }

// The tally is summed over this many generations.
fn Total.mean(self, tally: Tally, generations: Int) -> Mean {
  match self {
    :average => Mean(tally.fortune, generations * cohort_size)
    :worst_off => Mean(tally.worst_off_fortune, generations * quarter)
    :drowned => Mean(tally.drowned, generations)
  }
}
