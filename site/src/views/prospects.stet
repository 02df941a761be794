// The forecast's table of what each kind of birth can expect.
import fields
import extra/data_table

import ../rules/city { Household, Street }
import ../rules/forecast { Forecast }
import ../rules/generation { Cohort }
import ../rules/people { Newborn }
import ../words/estimates { Odds, pending }
import ./parts { Change }

pub data Birth { born: Text, members: List<Household> }
pub Birth is fields.Fields

// From the Crown down, and then weak lungs.
fn births_of(newborns: Cohort) -> List<Birth> {
  streets = Street.all.reversed().map(street => {
    birth_of(street.title, newborns, child => child.street == street)
  })

  all = streets + [birth_of("weak lungs", newborns, child => child.is_frail)]
  all.filter(birth => not birth.members.is_empty())
}

fn birth_of(born: Str, newborns: Cohort, is_member: fn(Newborn) -> Bool) -> Birth {
  var members = List<Household>()
  for who, child in newborns {
    if is_member(child) { members.push(who) }
  }

  Birth { born, members }
}

pub view Births(newborns: Cohort, forecast: Forecast?, held: Forecast?) {
  live columns = [
    data_table.column("born", "Born", sortable: false),
    figure_column("count", "How many"),
    figure_column("fortune", "Fortune"),
  ] + Odds.all.map(odds => figure_column(odds.name, odds.heading))
  live table = data_table.table(births_of(newborns), birth => birth.born, @columns)

  <data_table.Table table={@table} label="If you are born…" class="births" cards={false}>
    view cell(birth, field) {
      match (field, forecast?.among(birth.members)) {
        ("born", _) => "{birth.born}"
        ("count", _) => "{birth.members.size}"
        (_, none) => "{pending}"
        (_, some(prospects)) if Odds.from_name(field) is some(odds) => "{odds.chance(prospects)}"
        (_, some(prospects)) => {
          fortune = estimates.fortune(prospects)
          <span>{fortune.text()}</span>
          <Change
            mean={fortune}
            held={held.map(found => estimates.fortune(found.among(birth.members)))}
          />
        }
      }
    }
  </data_table.Table>
}

fn figure_column(field: Str, label: Str) -> data_table.Column {
  data_table.column(field, label, numeric: true, has_data: false)
}
