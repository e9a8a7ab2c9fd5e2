// The record of a set's replacements, which everyone who may see the set can read.
import fields
import locale
import extra/data_table
import ../../share/set_details { Reading }
import ../../share/turns { TurnName }
import ../../src/replacements { ShownReplacement }
import ../../src/sets { Summary }
import ./figures

pub fn caption_of(replacement: ShownReplacement) -> Text {
  TurnName { round: replacement.round, part: replacement.part }.caption()
}

// For someone who has searched for a code that's no longer in use.
pub view ReplacedNotice(code: Str, replacements: [ShownReplacement]) {
  first = replacements.first_where(it => it.old_code == code) else return
  latest = replacements.last_where(it => it.place == first.place) else return

  <p class="alert warning note replaced">"{code} was replaced. {latest.code} now has its turn."</p>
}

data Row {
  caption: Text,
  old_code: Text,
  code: Text,
  reason: Text,
  asked: Text,
  delivered: Text,
  set_aside: Text,
}

Row is fields.Fields

fn row_for(replacement: ShownReplacement, summary: Summary) -> Row {
  Row {
    caption: caption_of(replacement),
    old_code: replacement.old_code,
    code: replacement.code,
    reason: replacement.reason,
    asked: locale.date_time(replacement.asked_at),
    delivered: match replacement.delivery {
      some(made) => "{made.person}, {locale.date_time(made.at)}"
      none => if summary.stage is :canceled { "Never delivered" } else { "Waiting" }
    },
    set_aside: replacement.set_aside.map(it => reading_text(it, summary.plan.unit)) else "",
  }
}

fn reading_text(reading: Reading, unit: Str) -> Text {
  value = figures.with_unit(reading.value, figures.places_for([reading.value]), unit)
  if reading.note.is_blank() { value } else { "{value} ({reading.note})" }
}

// No column sorts, so that the record always reads oldest first.
pub view ReplacementRecord(summary: Summary, replacements: [ShownReplacement]) {
  live columns = [
    data_table.column("caption", "Turn", sortable: false),
    data_table.column("old_code", "Old code", sortable: false),
    data_table.column("code", "New code", sortable: false),
    data_table.column("reason", "Reason", sortable: false, cell_class: "wrap"),
    data_table.column("asked", "Asked for", sortable: false, cell_class: "wrap"),
    data_table.column("delivered", "Delivered", sortable: false, cell_class: "wrap"),
    data_table.column(
      "set_aside",
      "Reading set aside",
      sortable: false,
      hidden: replacements.all(it => it.set_aside is none),
      cell_class: "wrap",
    ),
  ]
  live rows = replacements.map(it => row_for(it, summary))
  live table = data_table.table(@rows, row => row.code, @columns)

  <section class="replacements">
    <h2>"Replacements"</h2>
    <data_table.Table table={@table} label="Replacements">
      view cell(row, field) {
        match field {
          "old_code" | "code" => <span class="code">{@table.cell_text(row, field)}</span>
          else => "{@table.cell_text(row, field)}"
        }
      }
    </data_table.Table>
    <data_table.Footer table={@table}/>
  </section>
}
