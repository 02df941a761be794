// Small pieces that several screens share.
import ../animation
import ../rules/city { Era }
import ../rules/laws { Laws, Subject }
import ../rules/outcome { Tally }
import ../sight

// A new screen starts with the focus on its heading.
pub fn start_reading() {
  Window.focus("heading")
  sight.show_screen(animation.is_playing)
}

pub view Heading(era: Era, title: Str) {
  <hgroup on.mount={start_reading()}>
    <p class="eyebrow">"Generation {Int(era) + 1} of {Era.all.size} · {era.title}"</p>
    <h2 id="heading" tabindex="-1">{title}</h2>
  </hgroup>
}

pub view Figure(label: Str, value: Str) {
  <div><dt>{label}</dt><dd>{value}</dd></div>
}

pub view LawTags(laws: Laws) {
  <ul class="law-tags" aria-label="Laws">
    for subject in Subject.all { <li>{laws.on(subject).title}</li> }
  </ul>
}

pub view Totals(tally: Tally) {
  <dl class="figures">
    <Figure label="average fortune" value={tally.average().to_fixed(1)}/>
    <Figure label="for the worst-off quarter" value={tally.worst_off().to_fixed(1)}/>
    <Figure label="drowned" value="{tally.drowned}"/>
  </dl>
}
