// The game that's being played, and what each press does to it. save.stet keeps it in the browser.
import ./animation
import ./rules/choices { Choice }
import ./rules/game { Move, Phase, Record }
import ./rules/laws { Law, Laws, Subject }
import ./rules/lot { Lot }
import ./save
import ./sight

pub live game = save.record.replay()
pub live seed = save.record.seed
pub live has_begun = not save.record.moves.is_empty()

// The phase that the words are about, which lags behind the game's while the lot is falling.
pub live shown: Phase = match @game.phase {
  :living(life) if animation.is_playing and not life.generation.is_over() =>
    :sealed(life.generation.laws)
  phase => phase
}

// While the words lag behind, the last move may be one that another tab has made unseen.
pub live can_undo = @game.can_undo() and @shown == @game.phase

// The old laws stand until they're amended.
pub fn ticked_on(subject: Subject) -> Law? {
  if save.record.amendments.first_where(law => law.subject == subject) is some(law) { return law }
  @game.past.last().map(life => life.generation.laws.on(subject))
}

pub fn draft() -> Laws? {
  Laws {
    work: try ticked_on(:work),
    housing: try ticked_on(:housing),
    shell: try ticked_on(:shell),
  }
}

pub fn amend(law: Law) {
  seen = save.record
  save.change(it => it.amend(law, seen))
}

pub fn seal() {
  laws = draft() else return
  _ = play(:seal(laws))
}

pub fn draw() {
  fallen = lot.draw_lot(@game) else return
  play_lot(take fallen)
}

// A lot that a reload could draw again is taken back before anyone sees it.
fn play_lot(take fallen: Lot) {
  claim play(:draw(fallen.who)) called

  move = fallen.into_move()
  if not play(move) { return }
  if could_be_drawn_again() { take_back(move) } else { animation.play_draw() }
  sight.show_screen(animation.is_playing)
}

fn could_be_drawn_again() -> Bool {
  claim if result { save.has_failed }

  save.has_failed and save.has_saved_city()
}

fn take_back(move: Move) {
  save.change(it => it.take_back(move))
  save.note_refused_draw()
}

pub fn choose(choice: Choice) {
  claim play(:choose(choice)) called

  if not play(:choose(choice)) { return }
  if choice is :plan(_) { animation.play_dive() } else { sight.show_question() }
}

pub fn go_on() { _ = play(:go_on) }

fn play(move: Move) -> Bool {
  claim any Record.add(_, added, _) returned _ { added == move }

  seen = save.record
  save.change(it => it.add(move, seen))
}

pub fn undo() {
  claim never uses Random

  seen = save.record
  if not save.change(it => it.undo(seen)) { return }
  save.forget_refused_draw()

  // Any other screen is a new one, and takes the focus by itself.
  if @game.phase is :living(life) and not life.generation.is_over() { sight.show_question() }
}

// Another tab may have founded a new city since the question was asked, and that one is kept.
pub fn start_over(forgotten_seed: Int) {
  animation.stop()
  new_seed = lot.new_seed()
  save.change(it => if it.seed == forgotten_seed { it = Record(new_seed) })
  if not save.has_failed { save.remove_earlier_versions_save() }
}
