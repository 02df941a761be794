// One generation living under one set of laws. At each stage of life everybody lines up, and they
// choose one at a time. Nothing here knows which of them is the player.
import ./bars { Bar, find_bar }
import ./charter
import ./choices { Choice, Stage }
import ./city { Era, Household, Pearls, cohort_size }
import ./laws { Laws }
import ./lines { line_up }
import ./people { Citizen, Newborn }
import ./wages

pub type Cohort = List<Newborn> where it.size == cohort_size

pub data Offer { choice: Choice, bar: Bar? }

// What someone was offered when their turn came, and what they took.
pub data Decision { who: Household, offers: List<Offer>, choice: Choice }

pub type Generation {
  pub readonly laws: Laws,
  pub readonly era: Era,
  pub readonly citizens: List<Citizen>,
  pub readonly stage: Stage,
  // Those who have yet to choose at this stage, front first. It's empty once the turtle has dived.
  pub readonly line: List<Household>,
  pub readonly decisions: List<Decision>,
}
  claim @citizens.size == cohort_size
  // No guild, street or high shell ever holds more people than the laws allow.
  claim every choice: Choice {
    if charter.places(choice, @laws, @era) is some(places) { takers(@citizens, choice) <= places }
  }
  // Everyone gets one turn at each stage. The line holds just those who haven't had it, in the
  // law's order, and the turtle dives only after the last.
  claim lines.is_in_order(@line, @citizens, @laws, @stage)
  claim every who: Household {
    choices_made(@citizens[who], Int(@stage) + (if @line.has(who) { 0 } else { 1 }))
  }
  claim @stage == :dive or not @line.is_empty()

// Whether they've made the first `count` choices of a life, and none of the rest.
pub spec fn choices_made(citizen: Citizen, count: Int) -> Bool {
  (citizen.trade is not none) == (count >= 1)
    and (citizen.home is not none) == (count >= 2)
    and (citizen.pursuit is not none) == (count >= 3)
    and (citizen.plan is not none) == (count >= 4)
}

fn takers(citizens: [Citizen], choice: Choice) -> Size {
  citizens.count(citizen => choice.is_taken_by(citizen))
}

pub fn Generation.new(laws: Laws, era: Era, newborns: Cohort) -> Generation {
  claim result.laws == laws and result.era == era
  claim result.citizens.map(citizen => citizen.birth) == newborns
  claim every citizen in result.citizens { citizen.pearls == citizen.birth.inheritance }
  claim result.stage == :youth and result.line.size == cohort_size

  citizens = newborns.map(birth => Citizen(birth))
  line = line_up(citizens, laws, :youth)
  Generation { laws, era, citizens, stage: :youth, line, decisions: [] }
}

pub fn Generation.chooser(self) -> Household? { @line.first() }

pub fn Generation.is_over(self) -> Bool { @line.is_empty() }

pub fn Generation.taken(self, choice: Choice) -> Size { takers(@citizens, choice) }

pub fn Generation.bar(self, who: Household, choice: Choice) -> Bar? {
  // Whoever asks is judged by their own circumstances, and by the places that have really gone.
  spec gone = @citizens.count(citizen => choice.is_taken_by(citizen))
  claim result == find_bar(@laws, @era, @citizens[who], choice, gone)

  find_bar(@laws, @era, @citizens[who], choice, @taken(choice))
}

pub fn Generation.offers(self, who: Household) -> List<Offer> {
  claim result.map(offer => offer.choice) == @stage.choices()
  claim every offer in result { offer.bar == @bar(who, offer.choice) }
  claim any offer in result { offer.bar is none }

  @stage.choices().map(choice => Offer { choice, bar: @bar(who, choice) })
}

pub fn Generation.is_open(self, choice: Choice) -> Bool {
  claim result == (not @is_over() and choice.stage() == @stage and @bar(@line[0], choice) is none)

  @chooser() is some(who) and choice.stage() == @stage and @bar(who, choice) is none
}

// Makes a choice for whoever is at the front of the line. Returns false if it isn't open to them.
pub fn Generation.choose(edit self, choice: Choice) -> Bool {
  claim result == old @is_open(choice)
  claim if result and old @chooser() is some(who) { choice.is_taken_by(@citizens[who]) }
  claim if not result { identical(self, old self) }
  claim @laws == old @laws and @era == old @era

  // The chooser's other choices stand, nobody's choice is made for them, and nobody becomes someone
  // else.
  claim if result and old @chooser() is some(who) {
    has_same_choices(@citizens[who], choice.made_by(old @citizens[who]))
  }

  claim every who: Household {
    old @chooser() == who or has_same_choices(@citizens[who], old @citizens[who])
  }

  claim every who: Household { @citizens[who].birth == old @citizens[who].birth }

  // The chooser pays the price and gets the pay. Nobody's pearls change in any other way, except
  // that the Common Purse is shared out once the last has found work.
  claim every who: Household {
    was = old @citizens[who]
    gain = if result and old @chooser() == who { charter.gain(choice, @laws, @era, was) } else { 0 }
    @citizens[who].pearls == was.pearls + gain + @share_since(old self)
  }

  claim if old @stage != :youth {
    @stage != :youth and @purse_share() == (old self).purse_share()
  }

  who = @chooser() else return false
  if not @is_open(choice) { return false }

  @decisions.push(Decision { who, offers: @offers(who), choice })
  @citizens[who] = after_choosing(@citizens[who], choice, @laws, @era)
  _ = @line.remove(0)
  if @line.is_empty() and @stage.next is some(next) {
    if @stage == :youth { @citizens = share_the_purse(@citizens, @laws, @era) }
    @stage = next
    @line = line_up(@citizens, @laws, next)
  }

  true
}

pub spec fn Generation.purse_share(self) -> Int { charter.purse_share(@citizens, @laws, @era) }

// What each has had from the Common Purse since an earlier turn.
pub spec fn Generation.share_since(self, earlier: Generation) -> Int {
  if earlier.stage == :youth and @stage != :youth { @purse_share() } else { 0 }
}

pub spec fn has_same_choices(one: Citizen, other: Citizen) -> Bool {
  (one.trade, one.home, one.pursuit, one.plan)
    == (other.trade, other.home, other.pursuit, other.plan)
}

fn after_choosing(citizen: Citizen, choice: Choice, laws: Laws, era: Era) -> Citizen {
  proved require choice.price(laws, citizen) <= citizen.pearls

  left = citizen.pearls - choice.price(laws, citizen)
  Citizen { ..choice.made_by(citizen), pearls: left + wages.earnings(choice, laws, era, citizen) }
}

fn share_the_purse(citizens: [Citizen], laws: Laws, era: Era) -> List<Citizen> {
  share = wages.common_share(citizens, laws, era)
  citizens.map(citizen => Citizen { ..citizen, pearls: citizen.pearls + share })
}
