// Keeps the game in the browser's storage, where every tab shares it.
//
// Clearing the site's data must change nothing in an open page. So each tab remembers the last save
// that it made or heard of. While there's no save the tab shows that one, and puts it back just
// before the next change.
import browser
import json
import storage

import ./rules/game { Record }
import ./rules/lot

const save_key = "turtle"

// Every save takes the room of the longest game. So a game that has been saved once never needs
// more, and whether a lot can be saved doesn't depend on how many digits it has.
const save_size = 1500

// Of the areas that last, only :unsent keeps its latest saves when the browser is killed.
var last_save = Storage.get(:unsent, save_key)

// The game that the page opened with, which stands in until there's a last save that can be read.
var first_game = saved_game() else Record(lot.new_seed())

live slot = storage.slot(
  save_key,
  decoded(@last_save) else @first_game,
  to_text: padded,
  area: :unsent,
  shows_notice: false,
  on.outside_change: follow_other_tab(),
)

// The game in this tab, with any moves that couldn't be saved.
pub live record = @slot.value
pub live has_failed = @slot.has_failed

// Changes the newest saved game, and saves that.
pub fn change<R: Owned>(make_change: pure fn(edit Record) -> R) -> R {
  // A save that was cleared goes back just as it was. So unsaved moves can follow it, and a tab
  // that another has gone ahead of still can't save over it.
  if Storage.get(:unsent, save_key) is none and @last_save is some(text) {
    _ = Storage.set(:unsent, save_key, text)
  }

  answer = @slot.change(make_change)
  remember(Storage.get(:unsent, save_key))
  answer
}

fn follow_other_tab() {
  forget_refused_draw()
  remember(@slot.found.map(padded))
}

// The slot misses another tab's save if this one has unsaved moves, or was frozen until after the
// save was cleared. The browser's event still has its text.
task hear_other_tabs { window.on_storage(event => remember(read_event(event))) }

// Stet puts the area's name before the key.
fn read_event(event: StorageEvent) -> Text? {
  if (try event.key).ends_with("/{save_key}") { event.new_value } else { none }
}

// A save that's gone, or can't be read, leaves the last one in place.
fn remember(text: Text?) {
  if decoded(text) is not none { @last_save = text }
}

// If this city was never saved, no other tab has it, and a reload doesn't come back to it.
pub fn has_saved_city() -> Bool { saved_game()?.seed == @record.seed }

// Earlier versions saved the game in :local.
fn saved_game() -> Record? { decoded(@last_save else try Storage.get(:local, save_key)) }

pub fn remove_earlier_versions_save() { _ = Storage.set(:local, save_key, none) }

// The game as it stood when a lot was last taken back for want of a save. It's forgotten at an
// undo, here or in another tab, since the game could then come back to it.
var refused: Record? = none
pub live is_draw_refused = @refused == @record

pub fn note_refused_draw() { @refused = @record }

pub fn forget_refused_draw() { @refused = none }

fn decoded(text: Text?) -> Record? { json.try_decode<Record>(try text) }

fn padded(saved: Record) -> Text { json.encode(saved).pad_end(save_size) }
