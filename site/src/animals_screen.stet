// Every animal on the yard, in a table whose search and filters are kept in the address.
import fields
import locale
import time
import extra/data_table { DataTable, FilterOption, Query }
import ../../share/waits
import ../../src/herd { ListedAnimal }
import ../../src/holds { Hold }
import ../../src/pens { ListedPen }
import ./load
import ./shell { Shell }
import ./standing
import ./standing { Status, StatusBadge }
import ./words
import ../../src/account
import ../../src/calendar

// `reasons` is there for the search to read. An animal that's held on feed has no `clear_on`.
data HerdRow {
  id: Text,
  tag: Text,
  pen: Text,
  status: Status,
  clear_on: time.Date?,
  holds: List<Hold>,
  reasons: Text,
}

HerdRow is fields.Fields

fn HerdRow.new(animal: ListedAnimal, today: time.Date) -> HerdRow {
  holds = standing.current_holds(animal.holds, today)
  HerdRow {
    id: animal.id,
    tag: animal.tag,
    pen: animal.pen,
    status: standing.status(animal, today),
    clear_on: animal.clear_on?.date(),
    reasons: holds.map(hold => words.reason(hold)).join(" "),
    holds,
  }
}

const statuses: List<FilterOption> = [
  FilterOption { value: "clear", label: "Clear" },
  FilterOption { value: "held", label: "Held" },
]

// The filter lists every pen. Otherwise a link to an empty one would show the whole yard.
fn columns_for(yard_pens: [ListedPen]) -> List<data_table.Column> {
  pen_options = yard_pens.map(pen => FilterOption { value: pen.name, label: pen.name })
  [
    data_table.column("tag", "Tag", cell_class: "card-top"),
    data_table.column("pen", "Pen", options: pen_options),
    data_table.column("status", "Status", options: statuses, cell_class: "card-top"),
    data_table.column("clear_on", "Clear date", searchable: false),
    data_table.column("reasons", "Why it's held", sortable: false, cell_class: "wrap reasons"),
  ]
}

view AnimalsScreen(
  edit search: Text = "",
  edit filter: Text = "",
  edit sort: Text = "",
  edit page: Int = 1,
  edit page_size: Int = 50,
) at "/animals" in Shell {
  live me = await Server.account.me()
  live today = await Server.calendar.today()
  live animals = await Server.herd.list()
  live yard_pens = await Server.pens.list()
  live columns = columns_for(@yard_pens)
  live rows = @animals.map(animal => HerdRow(animal, @today))
  live query = Query {
    search: @search,
    filter: @filter,
    sort: @sort,
    page: @page,
    page_size: @page_size,
  }

  live table = data_table.table(
    @rows,
    row => row.id,
    @columns,
    @query,
    on.query: (@search, @filter, @sort, @page, @page_size) = value.parts(),
  )

  live may_ship = @me.jobs.has(:ship)

  <title>"Animals"</title>
  <header>
    <h1>"Animals"</h1>
    if @me.jobs.has(:handle_cattle) {
      <a class="button" href="/arrivals/new">"Record an arrival"</a>
    }
  </header>
  <DataTable table={@table} label="Animals" empty="There are no animals on the yard.">
    view buttons() {
      if @may_ship { <LoadAllButton rows={@table.matching_rows()}/> }
    }
    view cell(row, field) {
      match field {
        "tag" => <TagCell row={row} may_ship={@may_ship}/>
        "status" => <StatusBadge status={row.status}/>
        "clear_on" if row.status is :held and row.clear_on is none => <strong class="clear-date">
          "No clear date"
        </strong>
        "clear_on" => <ClearDate clear_on={row.clear_on} today={@today}/>
        "reasons" => <Reasons holds={row.holds}/>
        else => "{@table.cell_text(row, field)}"
      }
    }
  </DataTable>
  <GoneMatches search={@search}/>
  if @may_ship and not @animals.is_empty() { <load.Bar on_yard={@animals} today={@today}/> }
}

fn HerdRow.picked(self) -> load.Picked { load.Picked { id: @id, tag: @tag } }

view TagCell(row: HerdRow, may_ship: Bool) {
  <span class="tag-cell">
    if may_ship {
      <load.Checkbox animal={row.picked()} is_clear={row.status is :clear}/>
    }
    <a class="tag" href="/animals/{row.id}">{row.tag}</a>
  </span>
}

// `rows` are those that match the search and the filters, on every page.
view LoadAllButton(rows: List<HerdRow>) {
  live clear = rows.filter(row => row.status is :clear)

  <button disabled={@clear.is_empty()} on.click={load.add(@clear.map(row => row.picked()))}>
    "Load all {@clear.size.with_commas()} clear"
  </button>
}

view ClearDate(clear_on: time.Date?, today: time.Date) {
  match clear_on {
    none => <span class="muted clear-date">"No treatments"</span>
    some(date) if not waits.is_running(:on(date), today) => <span class="muted clear-date">
      "Since {locale.date(date)}"
    </span>
    some(date) => <span class="clear-date">
      <strong>{locale.date(date)}</strong> <span class="muted">
        " {words.days_away(date, today)}"
      </span>
    </span>
  }
}

view Reasons(holds: List<Hold>) {
  for hold in holds { <p class="reason">{words.reason(hold)}</p> }
}

// The table has only the animals on the yard, but a packer may call about one that has left.
view GoneMatches(search: Str) {
  live matches = Server.herd.search(search, true)
  live gone = @matches else []

  if not @gone.is_empty() {
    <section>
      <h2>"No longer on the yard"</h2>
      <ul class="list gone">
        for animal in @gone {
          <li>
            <a class="tag" href="/animals/{animal.id}">{animal.tag}</a>
            <div class="muted">{animal.place}</div>
          </li>
        }
      </ul>
    </section>
  }
}
