// A locked set's readings, as a file for a spreadsheet or a statistics package.
import browser
import csv
import ../../share/set_details { Plan }
import ../../src/results { Group }
import ./revealed_readings { rows_as_tested }
import ./set_parts { measurement_text }

// Excel needs this mark to read the file as UTF-8.
const byte_order_mark = "\u{feff}"

pub fn download(plan: Plan, groups: [Group], has_warning: Bool) {
  // It's in every row, so that it outlasts a filter, or a merge with other sets' files.
  warning = if has_warning { "May not have been blind" } else { "" }

  // As :words, a name or a note such as 3-4 isn't taken for a date or a number.
  var sheet = csv.Writer.for_people(',', columns: [
    :general, :general, :general, :words, :general, :words, :general, :general,
  ])
  sheet.write_row([
    "Order",
    "Round",
    "Code",
    "Variant",
    measurement_text(plan),
    "Note",
    "Replaces",
    "Warning",
  ])
  for row in rows_as_tested(groups) {
    value = row.value.text().without_trailing_zeros()
    sheet.write_row([
      "{row.place}",
      "{row.round}",
      row.code,
      row.variant,
      value,
      row.note,
      row.replaces,
      warning,
    ])
  }

  Files.download(File(["{byte_order_mark}{sheet.take_text()}"], "{plan.title}.csv"))
}
