// Small pieces that several screens share.
import ../animation
import ../rules/city { Era }
import ../rules/laws { Laws, Subject }
import ../sight
import ../words/means { Mean }

// A new screen starts with the focus on its heading.
pub fn start_reading() {
  Window.focus("heading")
  sight.show_screen(animation.is_playing)
}

pub view Heading(era: Era, title: Str) {
  <hgroup on.mount={start_reading()}>
    <p class="eyebrow">"Generation {Int(era) + 1} of {Era.all.size} · {era.title}"</p>
    <h2 id="heading" tabindex="-1">{title}</h2>
  </hgroup>
}

pub view Figure(label: Str, value: Str) {
  <div><dt>{label}</dt><dd>{value}</dd></div>
}

pub view LawTags(laws: Laws) {
  <ul class="law-tags" aria-label="Laws">
    for subject in Subject.all { <li>{laws.on(subject).title}</li> }
  </ul>
}

// How far a forecast's mean is from that of the held draft. It shows nothing until both have come.
pub view Change(mean: Mean?, held: Mean?, is_harm: Bool = false) {
  (some(now), some(before)) = (mean, held) else return
  gain = if is_harm { before.tenths - now.tenths } else { now.tenths - before.tenths }

  " "
  <small class="change" class.better={gain > 0} class.worse={gain < 0}>
    {now.change_from(before)}
  </small>
}
