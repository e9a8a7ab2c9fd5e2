// Every reading of a locked set, grouped by variant or in the order that they were taken.
import fields
import extra/data_table { DataTable }
import widgets/tabs
import ../../share/set_details { Figure, Plan }
import ../../src/results { Group }
import ./figures

table Arrangement | label: Str {
  by_variant      | "By variant"
  as_tested       | "In testing order"
}

pub view Readings(plan: Plan, groups: [Group], places: Int) {
  var arrangement = Arrangement.by_variant

  <tabs.Tabs
    id="readings"
    aria-label="Arrangement"
    items={Arrangement.all}
    selected={@arrangement}
    on.select={@arrangement = value}
  >
    view label(choice) { {choice.label} }
  </tabs.Tabs>
  <tabs.Panel id="readings">
    match @arrangement {
      :by_variant => <ul class="tiles">
        for group in groups {
          <GroupCard group={group} unit={plan.unit} places={places}/>
        }
      </ul>
      :as_tested => <AsTested groups={groups} unit={plan.unit} places={places}/>
    }
  </tabs.Panel>
}

view GroupCard(group: Group, unit: Str, places: Int) {
  <li class="card group">
    <h3>{group.description.name}</h3>
    <ol>
      for part in group.parts {
        <li>
          <span class="muted">"Round {part.round}"</span>
          <span class="code">{part.code}</span>
          <span class="value">
            {figures.with_unit(figures.written(part.reading.value, places), unit)}
          </span>
          if not part.reading.note.is_blank() { <small>{part.reading.note}</small> }
        </li>
      }
    </ol>
  </li>
}

pub data ReadingRow { place: Int, round: Int, code: Text, variant: Text, value: Figure, note: Text }

pub ReadingRow is fields.Fields

pub fn rows_as_tested(groups: [Group]) -> List<ReadingRow> {
  rows = groups.flat_map(group => {
    group.parts.map(part => ReadingRow {
      place: part.place,
      round: part.round,
      code: part.code,
      variant: group.description.name,
      value: part.reading.value,
      note: part.reading.note,
    })
  })

  rows.sorted_by(row => row.place)
}

view AsTested(groups: [Group], unit: Str, places: Int) {
  live columns = [
    data_table.column("code", "Code"),
    data_table.column("variant", "Variant", filter: true),
    data_table.column("place", "Order"),
    data_table.column("round", "Round"),
    data_table.column("value", if unit.is_blank() { "Reading" } else { "Reading ({unit})" }),
    data_table.column("note", "Note", cell_class: "wrap"),
  ]
  live table = data_table.table(rows_as_tested(groups), row => row.code, @columns)

  <DataTable table={@table} label="Readings">
    view cell(row, field) {
      match field {
        "code" => <span class="code">{row.code}</span>
        "value" => "{figures.written(row.value, places)}"
        else => "{@table.cell_text(row, field)}"
      }
    }
  </DataTable>
}
