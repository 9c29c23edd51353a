// Every animal on the yard, in a table whose search and filters are kept in the address.
import fields
import time
import extra/data_table { DataTable, Query }
import ../../src/herd { ListedAnimal }
import ./shell { Shell }
import ../../src/account

data HerdRow { id: Text, tag: Text, pen: Text, arrived_on: time.Date }

HerdRow is fields.Fields

fn HerdRow.new(animal: ListedAnimal) -> HerdRow {
  HerdRow { id: animal.id, tag: animal.tag, pen: animal.pen, arrived_on: animal.arrived_on }
}

view AnimalsScreen(
  edit search: Text = "",
  edit filter: Text = "",
  edit sort: Text = "",
  edit page: Int = 1,
  edit page_size: Int = 50,
) at "/animals" in Shell {
  live me = await Server.account.me()
  live animals = await Server.herd.list()
  live rows = @animals.map(animal => HerdRow(animal))
  live columns = [
    data_table.column("tag", "Tag"),
    data_table.column("pen", "Pen", filter: true),
    data_table.column("arrived_on", "Arrived", searchable: false),
  ]

  live query = Query {
    search: @search,
    filter: @filter,
    sort: @sort,
    page: @page,
    page_size: @page_size,
  }

  live table = data_table.table(
    @rows,
    row => row.id,
    @columns,
    @query,
    on.query: (@search, @filter, @sort, @page, @page_size) = value.parts(),
  )

  <title>"Animals"</title>
  <header>
    <h1>"Animals"</h1>
    if @me.jobs.has(:handle_cattle) {
      <a class="button" href="/arrivals/new">"Record an arrival"</a>
    }
  </header>
  <DataTable table={@table} label="Animals" empty="There are no animals on the yard.">
    view cell(row, field) {
      match field {
        "tag" => <span class="tag">{row.tag}</span>
        else => "{@table.cell_text(row, field)}"
      }
    }
  </DataTable>
}
