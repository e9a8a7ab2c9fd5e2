// The workshop's list. Everyone reads it, and technicians and managers keep it.
import fields
import icons { Icon }
import extra/data_table { DataTable }
import ../../src/account
import ../../src/catalog { ListedVariant }
import ./layout { Shell }
import ./variant_dialogs { NewVariantDialog }

data Row { id: Text, name: Text, kind: Text, specification: Text }

Row is fields.Fields

fn row_for(variant: ListedVariant) -> Row {
  Row {
    id: variant.id,
    name: variant.description.name,
    kind: variant.kind.singular,
    specification: variant.description.specification,
  }
}

view CatalogScreen() at "/" in Shell {
  live me = await Server.account.me()
  live variants = await Server.catalog.list()
  live may_keep = @me.duties.has(:keep_list)
  live columns = [
    data_table.column("name", "Variant"),
    data_table.column("kind", "Kind", filter: true),
    data_table.column("specification", "Specification", cell_class: "wrap"),
  ]
  live table = data_table.table(@variants.map(row_for), row => row.id, @columns)
  var is_adding = false

  <title>"Workshop list"</title>
  <header>
    <hgroup>
      <h1>"Workshop list"</h1>
      <p>"The look-alike springs and dampers that researchers can order."</p>
    </hgroup>
    if @may_keep {
      <button class="primary" on.click={@is_adding = true}>
        <Icon name={icons.plus}/>
        "Add a variant"
      </button>
    }
  </header>
  <DataTable table={@table} label="Variants" empty="The workshop hasn't listed any parts yet."/>
  if @is_adding { <NewVariantDialog on.close={@is_adding = false}/> }
}
