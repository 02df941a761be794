// The game that's being played, which is saved in the browser after every tick and move.
import browser
import json
import storage

import ./animation
import ./rules/choices { Choice }
import ./rules/game { Move, Phase, Record }
import ./rules/laws { Law, Laws, Subject }
import ./rules/lot { Lot }
import ./sight

const save_key = "turtle"

// Every save takes the room of the longest game. So a game that has been saved once never needs
// more, and whether a lot can be saved doesn't depend on how many digits it has.
const save_size = 1500

// The text of the last save that this tab made or heard of, and the game to show while there's no
// save. So clearing the site's data changes nothing that's shown.
var last_text = Storage.get(:unsent, save_key)
var last_known = read_save(@last_text) else Record(lot.new_seed())

// Of the areas that last, only :unsent keeps its latest saves when the browser is killed.
live record = storage.slot(
  save_key,
  @last_known,
  to_text: padded,
  area: :unsent,
  shows_notice: false,
  on.outside_change: follow(),
)

// The slot misses another tab's save if this one has unsaved moves, or was frozen until after the
// save was cleared.
task hear_saves { window.on_storage(event => remember(save_in(event))) }

pub live game = @record.value.replay()
pub live seed = @record.value.seed
pub live has_begun = not @record.value.moves.is_empty()

// While the words lag behind, the last move may be one that another tab has made unseen.
pub live can_undo = @game.can_undo() and @shown == @game.phase

// The game as it stood when a lot was last taken back for want of a save. It's forgotten at an
// undo, here or in another tab, since the game could then come back to it.
var refused: Record? = none
pub live is_draw_refused = @refused == @record.value
pub live is_unsaved = @record.has_failed or @is_draw_refused

// The phase that the words are about, which lags behind the game's while the lot is falling.
pub live shown: Phase = match @game.phase {
  :living(life) if animation.is_playing and not life.generation.is_over() =>
    :sealed(life.generation.laws)
  phase => phase
}

// The old laws stand until they're amended.
pub fn drafted(subject: Subject) -> Law? {
  if @record.value.amendments.first_where(law => law.subject == subject) is some(law) { return law }
  @game.past.last().map(life => life.generation.laws.on(subject))
}

pub fn draft() -> Laws? {
  Laws { work: try drafted(:work), housing: try drafted(:housing), shell: try drafted(:shell) }
}

pub fn amend(law: Law) {
  seen = @record.value
  change(it => it.amend(law, seen))
}

pub fn seal() {
  laws = draft() else return
  _ = play(:seal(laws))
}

pub fn draw() {
  fallen = lot.draw_lot(@game) else return
  play_lot(take fallen)
}

// A lot that a reload could draw again is taken back before anyone sees it.
fn play_lot(take fallen: Lot) {
  claim play(:draw(fallen.who)) called

  move = fallen.into_move()
  if not play(move) { return }
  if could_be_drawn_again() { take_back(move) } else { animation.play_draw() }
  sight.show_screen(animation.is_playing)
}

fn take_back(move: Move) {
  change(it => it.take_back(move))
  @refused = @record.value
}

// If this city was never saved, no other tab has it, and a reload doesn't come back to it.
fn could_be_drawn_again() -> Bool {
  claim if result { @record.has_failed }

  @record.has_failed and read_save(@last_text)?.seed == @record.value.seed
}

pub fn choose(choice: Choice) {
  claim play(:choose(choice)) called

  if not play(:choose(choice)) { return }
  if choice is :plan(_) { animation.play_dive() } else { sight.show_question() }
}

pub fn go_on() { _ = play(:go_on) }

pub fn undo() {
  claim never uses Random

  seen = @record.value
  if not change(it => it.undo(seen)) { return }
  @refused = none

  // Any other screen is a new one, and takes the focus by itself.
  if @game.phase is :living(life) and not life.generation.is_over() { sight.show_question() }
}

// Another tab may have founded a new city since the question was asked, and that one is kept.
pub fn start_over(forgotten_seed: Int) {
  animation.stop()
  new_seed = lot.new_seed()
  change(it => if it.seed == forgotten_seed { it = Record(new_seed) })
  if not @record.has_failed { _ = Storage.set(:local, save_key, none) }
}

fn play(move: Move) -> Bool {
  claim any Record.add(_, added, _) returned _ { added == move }

  seen = @record.value
  change(it => it.add(move, seen))
}

// A save that was cleared is put back first, just as it was. So unsaved moves can follow it, and a
// tab that another has gone ahead of still can't save over that.
fn change<R: Owned>(make_change: pure fn(edit Record) -> R) -> R {
  if Storage.get(:unsent, save_key) is none and @last_text is some(text) {
    _ = Storage.set(:unsent, save_key, text)
  }

  answer = @record.change(make_change)
  remember(Storage.get(:unsent, save_key))
  answer
}

fn follow() {
  @refused = none
  remember(@record.found.map(padded))
}

fn remember(text: Text?) {
  saved = text else return
  @last_known = json.try_decode<Record>(saved) else return
  @last_text = text
}

// Stet puts the area's name before the key.
fn save_in(event: StorageEvent) -> Text? {
  if (try event.key).ends_with("/{save_key}") { event.new_value } else { none }
}

// Earlier versions saved the game in :local.
fn read_save(unsent: Text?) -> Record? {
  json.try_decode<Record>(unsent else try Storage.get(:local, save_key))
}

fn padded(saved: Record) -> Text { json.encode(saved).pad_end(save_size) }
