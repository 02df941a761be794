// One generation living under one set of laws. At each stage of life everybody lines up, and they
// choose one at a time. Nothing here knows which of them is the player.
import random

import ./bars { Bar, find_bar }
import ./choices { Choice, Stage }
import ./city { Era, Household, Pearls, cohort_size }
import ./laws { Law, Laws, Precedence }
import ./people { Citizen, Newborn }
import ./wages

pub type Cohort = List<Newborn> where it.size == cohort_size

pub data Offer { choice: Choice, bar: Bar? }

// What someone was offered when their turn came, and what they took.
pub data Decision { who: Household, offers: List<Offer>, choice: Choice }

pub type Generation {
  pub readonly laws: Laws,
  pub readonly era: Era,
  pub readonly citizens: List<Citizen>,
  pub readonly stage: Stage,
  // Those who have yet to choose at this stage, front first. It's empty once the turtle has dived.
  pub readonly line: List<Household>,
  pub readonly decisions: List<Decision>,
}
  claim @citizens.size == cohort_size
  // No guild, street or high shell ever holds more people than the laws allow.
  claim every choice: Choice {
    if choice.places(@laws, @era) is some(places) { takers(@citizens, choice) <= places }
  }

fn takers(citizens: [Citizen], choice: Choice) -> Size {
  citizens.count(citizen => choice.is_taken_by(citizen))
}

pub fn Generation.new(laws: Laws, era: Era, newborns: Cohort) -> Generation {
  claim result.laws == laws and result.era == era
  claim result.citizens.map(citizen => citizen.birth) == newborns

  citizens = newborns.map(birth => Citizen(birth))
  line = line_up(citizens, laws, :youth)
  Generation { laws, era, citizens, stage: :youth, line, decisions: [] }
}

pub fn Generation.chooser(self) -> Household? { @line.first() }

pub fn Generation.is_over(self) -> Bool { @line.is_empty() }

pub fn Generation.taken(self, choice: Choice) -> Size { takers(@citizens, choice) }

pub fn Generation.bar(self, who: Household, choice: Choice) -> Bar? {
  // Whoever asks is judged by their own circumstances, and by the places that have really gone.
  spec gone = @citizens.count(citizen => choice.is_taken_by(citizen))
  claim result == find_bar(@laws, @era, @citizens[who], choice, gone)

  find_bar(@laws, @era, @citizens[who], choice, @taken(choice))
}

pub fn Generation.offers(self, who: Household) -> List<Offer> {
  claim result.map(offer => offer.choice) == @stage.choices()
  claim every offer in result { offer.bar == @bar(who, offer.choice) }
  claim any offer in result { offer.bar is none }

  @stage.choices().map(choice => Offer { choice, bar: @bar(who, choice) })
}

pub fn Generation.is_open(self, choice: Choice) -> Bool {
  claim result == (not @is_over() and choice.stage() == @stage and @bar(@line[0], choice) is none)

  @chooser() is some(who) and choice.stage() == @stage and @bar(who, choice) is none
}

// Makes a choice for whoever is at the front of the line. Returns false if it isn't open to them.
pub fn Generation.choose(edit self, choice: Choice) -> Bool {
  claim result == old @is_open(choice)
  claim if result and old @chooser() is some(who) { choice.is_taken_by(@citizens[who]) }
  claim if not result { identical(self, old self) }
  claim @laws == old @laws and @era == old @era

  // Nobody's choice is made for them, and nobody becomes someone else.
  claim every who: Household {
    old @chooser() == who or has_same_choices(@citizens[who], old @citizens[who])
  }

  claim every who: Household { @citizens[who].birth == old @citizens[who].birth }

  who = @chooser() else return false
  if not @is_open(choice) { return false }

  @decisions.push(Decision { who, offers: @offers(who), choice })
  @citizens[who] = after_choosing(@citizens[who], choice, @laws, @era)
  _ = @line.remove(0)
  if @line.is_empty() { @end_stage() }
  true
}

pub spec fn has_same_choices(one: Citizen, other: Citizen) -> Bool {
  (one.trade, one.home, one.pursuit, one.plan)
    == (other.trade, other.home, other.pursuit, other.plan)
}

fn after_choosing(citizen: Citizen, choice: Choice, laws: Laws, era: Era) -> Citizen {
  proved require choice.price(laws, citizen) <= citizen.pearls

  left = citizen.pearls - choice.price(laws, citizen)
  Citizen { ..choice.made_by(citizen), pearls: left + wages.earnings(choice, laws, era, citizen) }
}

fn Generation.end_stage(edit self) {
  if @stage == :youth {
    share = wages.common_share(@citizens, @laws, @era)
    @citizens = @citizens.map(citizen => Citizen { ..citizen, pearls: citizen.pearls + share })
  }

  @stage = @stage.next else return
  @line = line_up(@citizens, @laws, @stage)
}

pub fn precedence(laws: Laws, stage: Stage) -> Precedence {
  if stage.subject is some(subject) { laws.on(subject).precedence } else { :by_lot }
}

// Everybody, in the order that the stage's law gives. Ties are settled by lot.
fn line_up(citizens: [Citizen], laws: Laws, stage: Stage) -> List<Household> {
  require citizens.size == cohort_size
  claim result.size == cohort_size

  var line = List<Household>()
  for who in 0..cohort_size { line.push(who) }
  order = precedence(laws, stage)
  line.sort_by(
    who => (rank(citizens[who], order), lot(citizens[who], stage), citizens[who].birth.tie_lot)
  )
  line
}

// Those of lower rank go first.
fn rank(citizen: Citizen, order: Precedence) -> (Int, Int) {
  match order {
    :by_lot => (0, 0)
    :richest_first => (-citizen.pearls, 0)
    :neediest_first => (if citizen.birth.is_frail { 0 } else { 1 }, citizen.street().level)
  }
}

fn lot(citizen: Citizen, stage: Stage) -> u64 {
  var rng = random.stream(citizen.birth.lots, Int(stage))
  rng.next()
}
