// Every component's charge, as a table to sort.
import fields
import extra/data_table { Query }
import ../figures
import ../on_show
import ../rules/parts { Id }
import ../rules/phone { max_components }
import ../selection
import ../workbench

data Row {
  id: Id,
  name: Text,
  supply: Text,
  load: F64,
  conversion: F64,
  idle: F64,
  cost: F64,
  markup: F64,
  share: F64,
}

Row is fields.Fields

const columns = [
  data_table.column("name", "Component"),
  data_table.column("supply", "Supply"),
  data_table.column("load", "Load"),
  data_table.column("conversion", "Conversion"),
  data_table.column("idle", "Idle"),
  data_table.column("cost", "Cost"),
  data_table.column("markup", "Markup"),
  data_table.column("share", "Share"),
]

// A component that's off and isn't leaking has no charge, and so no row.
fn rows() -> List<Row> {
  var found = List<Row>()
  for index, component in workbench.phone.components {
    if not on_show.ledger.has_load(index) { continue }
    spending = on_show.ledger.charge(index)
    found.push(Row {
      id: component.id,
      name: component.name,
      supply: workbench.phone.name_of(component.supply),
      load: spending.used,
      conversion: spending.conversion,
      idle: spending.idle,
      cost: spending.total(),
      markup: spending.markup(),
      share: spending.total() / on_show.ledger.battery_power(),
    })
  }

  found
}

pub view Charges() {
  var query = Query { page_size: max_components }
  live table = data_table.table(
    rows(),
    row => "{row.id}",
    columns,
    @query,
    default_sort: "-cost",
    on.query: @query = value,
  )

  <section class="sheet" id="charges">
    <header>
      <h2>"Who pays {on_show.during}"</h2>
      <p class="hint">
        "A regulator's losses are shared among the components below it, by the power that each takes through it."
      </p>
    </header>
    <data_table.Table table={@table} label="Charges" empty="Nothing is awake." cards={false}>
      view cell(row, field) {
        match field {
          "name" => <button class="link" on.click={selection.select(:part(row.id))}>
            {row.name}
          </button>
          "supply" => "{row.supply}"
          "load" => "{figures.power(row.load)}"
          "conversion" => "{figures.power(row.conversion)}"
          "idle" => "{figures.power(row.idle)}"
          "cost" => <b>{figures.power(row.cost)}</b>
          "markup" => "{figures.multiple(row.markup)}"
          else => "{figures.percent(row.share)}"
        }
      }
    </data_table.Table>
  </section>
}
