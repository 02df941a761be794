// The game that's being played, which is saved in the browser after every move.
import storage

import ./rules/game { Move, Record }
import ./rules/laws { Law, Laws, Subject }
import ./rules/lot

var first_seed = lot.new_seed()
live record = storage.slot("turtle", Record { seed: @first_seed })
pub live game = @record.value.replay()

// The laws that have been ticked since the last were sealed.
var amendments = Map<Subject, Law>()

// The old laws stand until they're amended.
pub fn drafted(subject: Subject) -> Law? {
  if @amendments.get(subject) is some(law) { return law }
  @game.past.last().map(life => life.generation.laws.on(subject))
}

pub fn draft() -> Laws? {
  Laws { work: try drafted(:work), housing: try drafted(:housing), shell: try drafted(:shell) }
}

pub fn amend(law: Law) { @amendments[law.subject] = law }

pub fn seal() {
  laws = draft() else return
  if play(:seal(laws)) { @amendments = Map() }
}

fn play(move: Move) -> Bool { @record.change(it => it.add(move)) }
