// People and laws for the tests.
import ./city { cohort_size }
import ./generation { Cohort, Generation }
import ./laws { Laws }
import ./people { Newborn }

pub const by_birth = Laws { work: :bloodlines, housing: :hearths, shell: :guilds }
pub const by_lot = Laws { work: :purse, housing: :rooms, shell: :urn }
pub const by_wealth = Laws { work: :fees, housing: :market, shell: :tickets }

pub fn leave_alone(_who: Int, edit _birth: Newborn) {}

// Newborns of the Rim who differ only in their lots, and in what `change` does to each.
pub fn cohort(change: fn(Int, edit Newborn) = leave_alone) -> Cohort {
  var newborns = List<Newborn>()
  for who in 0..cohort_size {
    var birth = Newborn { given_name: "Child", family_name: "{who}", lots: who, roll: 5 }
    change(who, edit birth)
    newborns.push(birth)
  }

  newborns
}

// Everyone left in line at this stage takes the option that nothing bars.
pub fn finish_stage(edit generation: Generation) {
  for _ in 0..generation.line.size { expect generation.choose(generation.stage.fallback) }
}
