// A locked set's results: how the variants compare, and then every reading.
import fields
import icons { Icon }
import locale
import extra/data_table
import ../../share/set_details { Plan }
import ../../src/results { Group }
import ./dot_plot { DotPlot }
import ./figures
import ./revealed_readings { Readings }
import ./set_parts { measurement_text }
import ./spreadsheet
import ./statistics

pub view Revealed(plan: Plan, groups: [Group]) {
  live places =
    figures.places_for(groups.flat_map(group => group.parts.map(it => it.reading.value)))

  <section class="comparison">
    <header>
      <h2>{measurement_text(plan)}</h2>
      <button class="screen-only" on.click={spreadsheet.download(plan, groups)}>
        <Icon name={icons.download}/>
        "Download CSV"
      </button>
    </header>
    <DotPlot groups={groups} unit={plan.unit} places={@places}/>
    <Comparison groups={groups} places={@places}/>
  </section>
  <section class="readings">
    <h2>"Every reading"</h2>
    <Readings plan={plan} groups={groups} places={@places}/>
  </section>
}

data VariantRow {
  name: Text,
  specification: Text,
  mean: F64,
  deviation: F64?,
  lowest: F64,
  highest: F64,
}

VariantRow is fields.Fields

fn variant_row(group: Group) -> VariantRow {
  statistics.Statistics { mean, deviation, lowest, highest } =
    statistics.of(statistics.values_of(group))
  (name, specification) = (group.description.name, group.description.specification)
  VariantRow { name, specification, mean, deviation, lowest, highest }
}

// A mean and a deviation get one more decimal place than the readings have.
view Comparison(groups: [Group], places: Int) {
  live columns = [
    data_table.column("name", "Variant", cell_class: "wrap"),
    data_table.column("specification", "Specification", cell_class: "wrap"),
    data_table.column("mean", "Mean"),
    data_table.column("deviation", "Std. deviation"),
    data_table.column("lowest", "Lowest"),
    data_table.column("highest", "Highest"),
  ]
  live table = data_table.table(groups.map(variant_row), row => row.name, @columns)

  <data_table.Table table={@table} label="Variants">
    view cell(row, field) {
      match field {
        "mean" => <strong>{locale.number(row.mean, decimals: places + 1)}</strong>
        "deviation" => "{row.deviation.map(it => locale.number(it, decimals: places + 1)) else "–"}"
        "lowest" => "{locale.number(row.lowest, decimals: places)}"
        "highest" => "{locale.number(row.highest, decimals: places)}"
        else => "{@table.cell_text(row, field)}"
      }
    }
  </data_table.Table>
}
