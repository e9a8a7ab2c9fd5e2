// The workshop's list. Everyone reads it, and technicians and managers keep it.
import fields
import icons { Icon }
import extra/data_table { Column, DataTable }
import ../../src/account
import ../../src/catalog { ListedVariant }
import ../../src/supply
import ./layout { Shell }
import ./variant_dialogs { EditVariantDialog, NewVariantDialog }

data Row {
  id: Text,
  name: Text,
  kind: Text,
  specification: Text,
  status: Text,
  supplied: Int,
  is_retired: Bool,
}

Row is fields.Fields

fn row_for(variant: ListedVariant, supplied: Int) -> Row {
  Row {
    id: variant.id,
    name: variant.description.name,
    kind: variant.kind.singular,
    specification: variant.description.specification,
    status: if variant.is_retired { "Retired" } else { "Available" },
    supplied,
    is_retired: variant.is_retired,
  }
}

fn columns_for(may_keep: Bool, has_counts: Bool) -> List<Column> {
  var columns: List<Column> = [
    // With one more column, a long name would push the buttons out of sight.
    data_table.column("name", "Variant", cell_class: if has_counts { "wrap" } else { none }),
    data_table.column("kind", "Kind", filter: true),
    data_table.column("specification", "Specification", cell_class: "wrap"),
    data_table.column("status", "Status", filter: true),
  ]

  // A search for "40" is after a specification, and not a variant that has had 40 parts.
  if has_counts {
    columns.push(data_table.column("supplied", "Supplied", searchable: false))
  }

  if may_keep {
    columns.push(data_table.actions_column("Changes", width: 170))
  }

  columns
}

view CatalogScreen() at "/workshop-list" in Shell {
  live me = await Server.account.me()
  live variants = await Server.catalog.list()
  live counts = await Server.supply.counts()
  live may_keep = @me.duties.has(:keep_list)
  live columns = columns_for(@may_keep, has_counts: @counts is not none)
  live rows = @variants.map(it => row_for(it, @counts?.get(it.id) else 0))
  live table = data_table.table(@rows, row => row.id, @columns)
  var is_adding = false
  var edited_id: Text? = none

  <title>"Workshop list"</title>
  <header>
    <hgroup>
      <h1>"Workshop list"</h1>
      <p>"The look-alike springs and dampers that researchers can order."</p>
    </hgroup>
    if @may_keep {
      <button class="primary" on.click={@is_adding = true}>
        <Icon name={icons.plus}/>
        "Add a variant"
      </button>
    }
  </header>
  <DataTable table={@table} label="Variants" empty="The workshop hasn't listed any parts yet.">
    view cell(row, field) {
      match field {
        "status" => <span class="status" class.success={not row.is_retired}>{row.status}</span>
        "actions" => <RowButtons row={row} on.edit={@edited_id = row.id}/>
        else => "{@table.cell_text(row, field)}"
      }
    }
  </DataTable>
  if @counts is not none {
    <p class="muted">
      "Supplied counts the parts that the workshop has handed over. To keep sets blind, a "
      "replacement only counts once its set is locked, unless you may see that set's key."
    </p>
  }
  if @variants.first_where(it => it.id == @edited_id) is some(variant) {
    <EditVariantDialog variant={variant} key={variant.id} on.close={@edited_id = none}/>
  }
  if @is_adding { <NewVariantDialog on.close={@is_adding = false}/> }
}

view RowButtons(row: Row, on.edit) {
  live verb = if row.is_retired { "Restore" } else { "Retire" }

  <button class="ghost small" aria-label="Edit {row.name}" on.click={on.edit()}>"Edit"</button>
  <button
    class="ghost small"
    aria-label="{@verb} {row.name}"
    on.click={await Server.catalog.set_retired(row.id, not row.is_retired)}
  >
    {@verb}
  </button>
}
