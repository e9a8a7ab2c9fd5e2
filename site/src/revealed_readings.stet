// Every reading of a locked set, grouped by variant or in the order that they were taken.
import fields
import extra/data_table { DataTable }
import widgets/tabs
import ../../share/set_details { Figure, Plan, Reading }
import ../../src/results { Group, TestedPart }
import ./figures

table Arrangement | label: Str {
  by_variant      | "By variant"
  as_tested       | "In testing order"
}

pub view Readings(plan: Plan, groups: [Group], places: Int) {
  var arrangement = Arrangement.by_variant

  <tabs.Tabs
    id="readings"
    aria-label="Arrangement"
    items={Arrangement.all}
    selected={@arrangement}
    on.select={@arrangement = value}
  >
    view label(choice) { {choice.label} }
  </tabs.Tabs>
  <tabs.Panel id="readings">
    match @arrangement {
      :by_variant => <ul class="tiles">
        for group in groups {
          <GroupCard group={group} unit={plan.unit} places={places}/>
        }
      </ul>
      :as_tested => <AsTested groups={groups} unit={plan.unit} places={places}/>
    }
  </tabs.Panel>
}

view GroupCard(group: Group, unit: Str, places: Int) {
  <li class="card group">
    <h3>{group.description.name}</h3>
    <ol>
      for part in group.parts {
        <li>
          <ReadingLine
            round={part.round}
            code={part.code}
            reading={part.reading}
            unit={unit}
            places={places}
          />
          if not part.replaces.is_empty() {
            <small class="replaces">"Replaces {earlier_codes(part)}"</small>
          }
        </li>
      }
    </ol>
  </li>
}

view ReadingLine(round: Int, code: Str, reading: Reading, unit: Str, places: Int) {
  // The places were chosen for the readings that count, and one that's set aside may need more.
  live needed = max(places, figures.places_for([reading.value]))

  <span class="muted">"Round {round}"</span>
  <span class="code">{code}</span>
  <span class="value">{figures.with_unit(reading.value, @needed, unit)}</span>
  if not reading.note.is_blank() { <small>{reading.note}</small> }
}

fn earlier_codes(part: TestedPart) -> Text { part.replaces.map(it => it.code).join(" ") }

fn has_set_aside(group: Group) -> Bool {
  group.parts.any(part => part.replaces.any(it => it.reading is not none))
}

pub view SetAside(groups: [Group], unit: Str, places: Int) {
  if groups.any(has_set_aside) {
    <section class="set-aside">
      <h2>"Set aside"</h2>
      <p class="muted">
        "These readings are of parts that were replaced. They're in no plot or statistic."
      </p>
      <ul class="tiles">
        for group in groups if has_set_aside(group) {
          <li class="card group">
            <h3>{group.description.name}</h3>
            <ol>
              for part in group.parts {
                for replaced in part.replaces {
                  reading = replaced.reading else continue
                  <li>
                    <ReadingLine
                      round={part.round}
                      code={replaced.code}
                      reading={reading}
                      unit={unit}
                      places={places}
                    />
                  </li>
                }
              }
            </ol>
          </li>
        }
      </ul>
    </section>
  }
}

pub data ReadingRow {
  place: Int,
  round: Int,
  code: Text,
  variant: Text,
  value: Figure,
  note: Text,
  replaces: Text,
}

pub ReadingRow is fields.Fields

pub fn rows_as_tested(groups: [Group]) -> List<ReadingRow> {
  rows = groups.flat_map(group => {
    group.parts.map(part => ReadingRow {
      place: part.place,
      round: part.round,
      code: part.code,
      variant: group.description.name,
      value: part.reading.value,
      note: part.reading.note,
      replaces: earlier_codes(part),
    })
  })

  rows.sorted_by(row => row.place)
}

view AsTested(groups: [Group], unit: Str, places: Int) {
  live rows = rows_as_tested(groups)
  live columns = [
    data_table.column("code", "Code"),
    data_table.column("variant", "Variant", filter: true),
    data_table.column("place", "Order"),
    data_table.column("round", "Round"),
    data_table.column("value", if unit.is_blank() { "Reading" } else { "Reading ({unit})" }),
    data_table.column("note", "Note", cell_class: "wrap"),
    data_table.column("replaces", "Replaces", hidden: @rows.all(row => row.replaces.is_empty())),
  ]
  live table = data_table.table(@rows, row => row.code, @columns)

  <DataTable table={@table} label="Readings">
    view cell(row, field) {
      match field {
        "code" => <span class="code">{row.code}</span>
        "replaces" => <span class="code">{row.replaces}</span>
        "value" => "{figures.written(row.value, places)}"
        else => "{@table.cell_text(row, field)}"
      }
    }
  </DataTable>
}
