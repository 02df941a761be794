// The forecast in full, below the ballot.
import browser

import ../paint/brush
import ../paint/spread { Plot, drowned_color, lived_color, paint_spread }
import ../rules/forecast { Forecast }
import ../rules/generation { Cohort }
import ../rules/rehearsals { rehearsal_count }
import ../words/estimates
import ./faces { Faces }
import ./portraits { Legend }
import ./prospects { ProspectsTable }

pub view Foresight(newborns: Cohort, forecast: Forecast?, held: Forecast?) {
  // Looking and picking can't touch the save or the draw, here or in any view below.
  claim never uses Storage
  claim never uses Random

  <section class="foresight" aria-busy={forecast is none}>
    <h3 id="forecast" tabindex="-1">"The forecast"</h3>
    <p class="omen">
      "These are estimates, for people who follow instinct. They come from {rehearsal_count} "
      "rehearsals of this generation under your draft, each with its luck dealt afresh."
    </p>
    <h4>"Your chance of each fortune"</h4>
    <Spread forecast={forecast}/>
    <h4>"If you are born…"</h4>
    <ProspectsTable newborns={newborns} forecast={forecast} held={held}/>
    <h4>"Each child’s average fortune"</h4>
    <p class="omen note">"Pick a face to see their chances, and what stands in their way."</p>
    <Faces newborns={newborns} forecast={forecast} held={held}/>
    <Legend shows_fates={false}/>
  </section>
}

pub view JumpToForecast() {
  claim never uses Storage
  claim never uses Random

  fn jump() {
    Window.focus("forecast")
    Window.scroll_to("forecast")
  }

  <button class="link jump" on.click={jump()}>"↓ Full forecast"</button>
}

view Spread(forecast: Forecast?) {
  task paint {
    restart on forecast

    await next_draw()
    await brush.keep_painted(document.element("canvas#spread"), (pen, width, height) => {
      if forecast is some(found) {
        paint_spread(pen, Plot(found.spread, width, height), found.spread)
      }
    })
  }

  <canvas
    id="spread"
    role="img"
    aria-label={forecast.map(found => estimates.describe(found.spread)) else "Rehearsing…"}
  ></canvas>
  <p class="legend">
    <span><i style.background-color={lived_color}></i>"lived, above the water"</span>
    <span><i style.background-color={drowned_color}></i>"drowned, below it"</span>
  </p>
}
