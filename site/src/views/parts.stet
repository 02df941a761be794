// Small pieces that several screens share.
import ../rules/city { Era }
import ../rules/laws { Laws, Subject }

// A new screen starts at the top of the page, with the focus on its heading.
pub fn start_reading() {
  Window.focus("heading")
  Window.scroll_to("top")
}

pub view Heading(era: Era, title: Str) {
  <hgroup on.mount={start_reading()}>
    <p class="eyebrow">"Generation {Int(era) + 1} of {Era.all.size} · {era.title}"</p>
    <h2 id="heading" tabindex="-1">{title}</h2>
  </hgroup>
}

pub view Figure(label: Str, value: Str) {
  <div><dt>{label}</dt><dd>{value}</dd></div>
}

pub view LawTags(laws: Laws) {
  <ul class="law-tags" aria-label="Your laws">
    for subject in Subject.all { <li>{laws.on(subject).title}</li> }
  </ul>
}
