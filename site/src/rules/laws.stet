// The twelve laws that a lawmaker can pick from, four on each of three subjects.
import json { Json }

pub table Subject | title: Str   | question: Str {
  work            | "Work"       | "Who may join a guild?"
  housing         | "Housing"    | "Who lives on which street?"
  shell           | "High shell" | "Who gets a place above the flood?"
}

// Where there aren't places for all, a law also settles who chooses first.
pub type Precedence = by_lot | richest_first | neediest_first

pub table Law | subject: Subject | title: Str      | precedence: Precedence {
  bloodlines  | :work            | "Bloodlines"    | :by_lot
  fees        | :work            | "Guild Fees"    | :richest_first
  exams       | :work            | "Examinations"  | :by_lot
  purse       | :work            | "Common Purse"  | :by_lot
  hearths     | :housing         | "Old Hearths"   | :by_lot
  market      | :housing         | "Open Market"   | :richest_first
  rooms       | :housing         | "Rooms by Lot"  | :by_lot
  stilts      | :housing         | "Stilt Levy"    | :richest_first
  tickets     | :shell           | "Paid Places"   | :richest_first
  guilds      | :shell           | "Guilds Only"   | :by_lot
  urn         | :shell           | "Places by Lot" | :by_lot
  need        | :shell           | "Weakest First" | :neediest_first
}

// One law on each subject.
pub data Laws { work: Law, housing: Law, shell: Law }
  where work.subject == :work and housing.subject == :housing and shell.subject == :shell

pub Laws is Json

pub fn Subject.laws(self) -> List<Law> { Law.all.filter(law => law.subject == self) }

pub fn Laws.on(self, subject: Subject) -> Law {
  claim result.subject == subject

  match subject {
    :work => @work
    :housing => @housing
    :shell => @shell
  }
}

pub fn Laws.has(self, law: Law) -> Bool { @on(law.subject) == law }

// Every set of laws that could be sealed.
pub fn all_laws() -> List<Laws> {
  var found = List<Laws>()
  for work in Subject.work.laws() {
    for housing in Subject.housing.laws() {
      for shell in Subject.shell.laws() { found.push(Laws { work, housing, shell }) }
    }
  }

  found
}

expect Set.of(all_laws()).size == 64
