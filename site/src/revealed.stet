// A locked set's results: how the variants compare, and then every reading.
import fields
import icons { Icon }
import locale
import extra/data_table
import ../../share/set_details { Figure, Plan }
import ../../src/results { Group }
import ./dot_plot { DotPlot }
import ./figures
import ./revealed_readings { Readings, SetAside }
import ./set_parts { measurement_text }
import ./spreadsheet
import ./statistics
import ./statistics { Statistic }

pub view Revealed(plan: Plan, groups: [Group], has_warning: Bool) {
  live places = figures.places_for(groups.flat_map(statistics.values_of))

  <section class="comparison">
    <header>
      <h2>{measurement_text(plan)}</h2>
      <button class="screen-only" on.click={spreadsheet.download(plan, groups, has_warning)}>
        <Icon name={icons.download}/>
        "Download CSV"
      </button>
    </header>
    <DotPlot groups={groups} unit={plan.unit} places={@places}/>
    <Comparison groups={groups} places={@places}/>
  </section>
  <section class="readings">
    <h2>"Every reading"</h2>
    <Readings plan={plan} groups={groups} places={@places}/>
  </section>
  <SetAside groups={groups} unit={plan.unit} places={@places}/>
}

data VariantRow {
  name: Text,
  specification: Text,
  mean: Statistic,
  deviation: Statistic?,
  lowest: Figure,
  highest: Figure,
  replacements: Int,
}

VariantRow is fields.Fields

fn variant_row(group: Group, places: Int) -> VariantRow {
  values = statistics.values_of(group)
  VariantRow {
    name: group.description.name,
    specification: group.description.specification,
    mean: statistics.mean(values, places: places + 1),
    deviation: statistics.deviation(values, places + 1),
    lowest: values.min() else panic("a variant has a part in each round"),
    highest: values.max() else panic("a variant has a part in each round"),
    replacements: group.parts.sum(part => part.replaces.size),
  }
}

// A mean and a deviation get one more decimal place than the readings have.
view Comparison(groups: [Group], places: Int) {
  live columns = [
    data_table.column("name", "Variant", cell_class: "wrap"),
    data_table.column("specification", "Specification", cell_class: "wrap"),
    data_table.column("mean", "Mean"),
    data_table.column("deviation", "Std. deviation"),
    data_table.column("lowest", "Lowest"),
    data_table.column("highest", "Highest"),
    data_table.column("replacements", "Replacements"),
  ]
  live table =
    data_table.table(groups.map(group => variant_row(group, places)), row => row.name, @columns)

  <data_table.Table table={@table} label="Variants">
    view cell(row, field) {
      match field {
        "mean" => <strong>{locale.number(row.mean, decimals: places + 1)}</strong>
        "deviation" => "{row.deviation.map(it => locale.number(it, decimals: places + 1)) else "–"}"
        "lowest" => "{figures.written(row.lowest, places)}"
        "highest" => "{figures.written(row.highest, places)}"
        else => "{@table.cell_text(row, field)}"
      }
    }
  </data_table.Table>
}
