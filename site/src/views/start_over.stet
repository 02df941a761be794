// The question that's asked before a city is forgotten.
import widgets/dialog

import ../session

pub action ask() {
  skip if running

  city = session.seed
  detail = "This city and the lives that you’ve led in it will be forgotten."
  if await dialog.confirm(
    "Found a new city?",
    detail: detail,
    accept: "Forget them",
    is_destructive: true,
  ) {
    session.start_over(city)
  }
}
