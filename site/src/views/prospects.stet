// The forecast's table of what each kind of birth can expect.
import fields
import extra/data_table

import ../rules/city { Household, Street }
import ../rules/forecast { Forecast }
import ../rules/generation { Cohort }
import ../rules/people { Newborn }
import ../words/estimates { Odds, pending }
import ./parts { Change }

// Newborns who have something in common, and share a row.
pub data Group { born: Text, members: List<Household> }
pub Group is fields.Fields

// From the Crown down, and then weak lungs.
fn groups_of(newborns: Cohort) -> List<Group> {
  streets = Street.all.reversed().map(street => {
    group_of(street.title, newborns, child => child.street == street)
  })

  all = streets + [group_of("weak lungs", newborns, child => child.is_frail)]
  all.filter(group => not group.members.is_empty())
}

fn group_of(born: Str, newborns: Cohort, is_member: fn(Newborn) -> Bool) -> Group {
  var members = List<Household>()
  for who, child in newborns {
    if is_member(child) { members.push(who) }
  }

  Group { born, members }
}

pub view ProspectsTable(newborns: Cohort, forecast: Forecast?, held: Forecast?) {
  live columns = [
    data_table.column("born", "Born", sortable: false),
    figure_column("count", "How many"),
    figure_column("fortune", "Fortune"),
  ] + Odds.all.map(odds => figure_column(odds.name, odds.heading))
  live table = data_table.table(groups_of(newborns), group => group.born, @columns)

  <data_table.Table table={@table} label="If you are born…" class="births" cards={false}>
    view cell(group, field) {
      match (field, forecast?.among(group.members)) {
        ("born", _) => "{group.born}"
        ("count", _) => "{group.members.size}"
        (_, none) => "{pending}"
        (_, some(prospects)) if Odds.from_name(field) is some(odds) => "{odds.chance(prospects)}"
        (_, some(prospects)) => {
          fortune = estimates.fortune(prospects)
          <span>{fortune.text()}</span>
          <Change
            mean={fortune}
            held={held.map(found => estimates.fortune(found.among(group.members)))}
          />
        }
      }
    }
  </data_table.Table>
}

fn figure_column(field: Str, label: Str) -> data_table.Column {
  data_table.column(field, label, numeric: true, has_data: false)
}
