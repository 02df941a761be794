// How the sealed laws compare with all the others that could have been.
import browser

import ../paint/brush { Point }
import ../paint/chart { Chart, paint_chart }
import ../rules/life { Life }
import ../rules/trials { Measure, Trial }
import ../words/phrases { ordinal }
import ./parts { LawTags }
import ./totals { RealTotals }

pub view Hindsight(life: Life) {
  live all = trials.in_order(trials.all_trials(life), life.generation.laws)
  live yours = trials.trial(life, life.generation.laws)
  var picked: Trial? = none
  live shown = @picked else @yours
  live position = @all.find(@shown) else 0

  fn step(dots: Int) { @picked = @all.get(@position + dots) else @shown }

  fn pick_at(event: PointerEvent) {
    at = Point { x: event.x, y: event.y }
    nearest = Chart(@all, event.width, event.height).nearest(@all, at) else return
    tied = trials.tied_with(@all, nearest)
    @picked = if tied.find(@shown) is some(turn) { tied[(turn + 1) % tied.size] } else { tied[0] }
  }

  task paint {
    restart on @shown

    await next_draw()
    await brush.keep_painted(document.element("canvas#chart"), (pen, width, height) => {
      paint_chart(pen, Chart(@all, width, height), @all, @yours.laws, @shown.laws)
    })
  }

  <section id="hindsight" class="hindsight">
    <h3>"The laws you might have written"</h3>
    <p class="verdict">
      "Of the {@all.size} possible sets of laws, yours come "
      <b>{ordinal(trials.rank(@all, @yours, :average))}</b>
      " for the average life, and "
      <b>{ordinal(trials.rank(@all, @yours, :worst_off))}</b>
      " for the worst-off quarter."
    </p>
    <canvas
      id="chart"
      role="slider"
      tabindex="0"
      aria-label="Every set of laws, from the worst on average to the best"
      aria-valuemin="1"
      aria-valuemax={@all.size}
      aria-valuenow={@position + 1}
      on.keydown.left.prevent={step(-1)}
      on.keydown.right.prevent={step(1)}
      on.click={pick_at(event)}
    ></canvas>
    <div class="segmented" role="group" aria-label="Laws to compare">
      <button aria-pressed={@picked is none} on.click={@picked = none}>"Yours"</button>
      for measure in Measure.all {
        best = trials.best(@all, measure)
        <button aria-pressed={@picked == best} on.click={@picked = best}>{title(measure)}</button>
      }
    </div>
    <Comparison
      trial={@shown}
      tied={trials.tied_with(@all, @shown)}
      name={life.citizen().birth.given_name}
    />
    <p class="omen note">
      "Pick any dot. Each replays the same newborns with the same luck, and lets "
      "{life.citizen().birth.given_name} choose without you, so it may differ from the life you led."
    </p>
  </section>
}

table title(measure: Measure) -> Str {
  :average   => "Best on average"
  :worst_off => "Best for the worst off"
}

view Comparison(trial: Trial, tied: [Trial], name: Str) {
  ending = if trial.your_fate == :drowned { "drowned" } else { "lived" }

  <div class="comparison" aria-live="polite">
    <LawTags laws={trial.laws}/>
    <p class="omen note sharing">
      if tied.size > 1 and tied.find(trial) is some(turn) {
        "{turn + 1} of {tied.size} sets of laws on this dot"
      }
    </p>
    <RealTotals tally={trial.tally}/>
    <p>"Under these, {name} would have {ending}, with a fortune of {trial.your_fortune}."</p>
  </div>
}
