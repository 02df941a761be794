// What work pays, and how the Common Purse shares it out.
import ./charter
import ./choices { Choice }
import ./city { Era, Pearls, Trade, cohort_size }
import ./laws { Laws }
import ./people { Citizen }

pub const gift_bonus = 2
pub const family_bonus = 2
pub const training_bonus = 4
pub const toil_pay = 4

fn wage(trade: Trade, laws: Laws, era: Era, citizen: Citizen) -> Pearls {
  var pay = trade.wage
  if trade != :scraper { pay += era.boom }
  if trade == citizen.birth.gift.trade { pay += gift_bonus }
  if laws.work == :bloodlines and trade == citizen.birth.family_trade { pay += family_bonus }
  if laws.work == :fees and trade != :scraper { pay += training_bonus }
  pay
}

// The part of a wage that goes into the Common Purse.
fn pooled(pay: Pearls, laws: Laws) -> Pearls {
  if laws.work == :purse { pay - pay / 3 } else { 0 }
}

// What a choice puts straight into someone's own pocket.
pub fn earnings(choice: Choice, laws: Laws, era: Era, citizen: Citizen) -> Pearls {
  claim result == charter.pay(choice, laws, era, citizen.birth)

  match choice {
    :trade(trade) => {
      pay = wage(trade, laws, era, citizen)
      pay - pooled(pay, laws)
    }
    :pursuit(:toil) => toil_pay
    else => 0
  }
}

// What everyone draws from the Common Purse once all have found work. Its keepers take a tenth, and
// whatever won't divide into whole pearls.
pub fn common_share(citizens: [Citizen], laws: Laws, era: Era) -> Pearls {
  claim result == charter.purse_share(citizens, laws, era)

  // The purse never pays out more than it took in, and under any other law it pays nothing.
  spec paid_in = citizens.sum(citizen => charter.paid_in(citizen, laws, era))
  claim result * cohort_size <= paid_in
  claim if laws.work != :purse { result == 0 }

  // It keeps no more than a tenth, rounded up, and the odd pearls that its fine print states.
  claim paid_in - result * cohort_size <= (paid_in + 9) / 10 + charter.odd_pearls()

  var pool = 0
  for citizen in citizens {
    if citizen.trade is some(trade) { pool += pooled(wage(trade, laws, era, citizen), laws) }
  }

  pool * 9 / 10 / cohort_size
}
