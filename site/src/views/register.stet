// Everyone who lived in the city, in a table to sort and filter.
import fields
import extra/data_table { DataTable }

import ../rules/life { Life }
import ../rules/outcome { Outcome }

pub data Entry {
  name: Text,
  generation: Int,
  born: Text,
  inherited: Int,
  trade: Text,
  home: Text,
  fate: Text,
  fortune: Int,
}

pub Entry is fields.Fields

pub view Register(lives: [Life]) {
  live entries =
    lives.flat_map(life => outcome.outcomes(life.generation).map(ended => entry(life, ended)))
  live columns = [
    data_table.column("name", "Name"),
    data_table.column("generation", "Generation", filter: true, numeric: true),
    data_table.column("born", "Born on", filter: true),
    data_table.column("inherited", "Inherited", numeric: true),
    data_table.column("trade", "Trade", filter: true),
    data_table.column("home", "Lived on"),
    data_table.column("fate", "Fate", filter: true),
    data_table.column("fortune", "Fortune", numeric: true),
  ]
  live table = data_table.table(@entries, row => "{row.generation} {row.name}", @columns)

  <details class="register">
    <summary>"The city register: how much did birth decide?"</summary>
    <DataTable table={@table} label="The city register"/>
  </details>
}

fn entry(life: Life, ended: Outcome) -> Entry {
  (citizen, birth) = (ended.citizen, ended.citizen.birth)
  Entry {
    name: if ended.who == life.you { "{birth.name()} (you)" } else { birth.name() },
    generation: Int(life.generation.era) + 1,
    born: birth.street.title,
    inherited: birth.inheritance,
    trade: citizen.trade?.title else "",
    home: citizen.street().title,
    fate: match ended.fate {
      :lived => "lived"
      :rescued(_) => "rescued"
      :drowned => "drowned"
    },
    fortune: ended.fortune(),
  }
}
