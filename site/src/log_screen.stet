// Everything that has been written down, and by whom.
import fields
import locale
import extra/data_table { DataTable, FilterOption, Query }
import ../../share/tags
import ../../src/logbook { EntryKind, ShownEntry }
import ./shell { Shell }
import ./words

data LogRow { entry: ShownEntry }

LogRow is fields.Fields

table kind_label(kind: EntryKind) -> Str {
  :arrival    => "Arrival"
  :move       => "Move"
  :treatment  => "Treatment"
  :shipment   => "Shipment"
  :removal    => "Death or removal"
  :correction => "Correction"
  :renaming   => "Renaming"
}

const kinds = EntryKind.all.map(kind => FilterOption { value: kind.name, label: kind_label(kind) })

const columns: List<data_table.Column> = [
  data_table.column("what", "What happened", sortable: false, cell_class: "wrap"),
  data_table.column("tags", "Animals", sortable: false, cell_class: "wrap"),
  data_table.column("date", "On", sortable: false),
  data_table.column("entered", "Entered", sortable: false),
  data_table.column("kind", "Kind", sortable: false, options: kinds),
]

view LogScreen(
  edit search: Text = "",
  edit filter: Text = "",
  edit sort: Text = "",
  edit page: Int = 1,
  edit page_size: Int = 25,
) at "/log" in Shell {
  live found = await Server.logbook.list(Query {
    search: @search,
    filter: @filter,
    sort: @sort,
    page: @page,
    page_size: @page_size,
  })

  live query = Query {
    search: @search,
    filter: @filter,
    sort: @sort,
    page: @page,
    page_size: @page_size,
  }

  live rows = @found.rows.map(entry => LogRow { entry })
  live table = data_table.table(
    @rows,
    row => row.entry.id,
    columns,
    @query,
    server_total: @found.total,
    is_loading: @found.query != @query,
    on.query: (@search, @filter, @sort, @page, @page_size) = value.parts(),
  )

  <title>"Log"</title>
  <header>
    <hgroup>
      <h1>"Log"</h1><p>"Every entry, newest first. None is ever changed or erased."</p>
    </hgroup>
  </header>
  <DataTable table={@table} label="Log" empty="Nothing has been recorded yet.">
    view cell(row, field) {
      match field {
        "what" => <Headline entry={row.entry}/>
        "tags" if row.entry.course_id is not none => <span class="entry-tags muted">
          "The whole pen"
        </span>
        "tags"
          if row.entry.kind is :treatment
            and row.entry.tags.is_empty() => <span class="entry-tags muted">"Tag unreadable"</span>
        "tags" => <span class="entry-tags">{tags.summary(row.entry.tags, limit: 4)}</span>
        "date" => "{locale.date(row.entry.date)}"
        "entered" => <Signature entry={row.entry}/>
        else => "{kind_label(row.entry.kind)}"
      }
    }
  </DataTable>
}

pub view Headline(entry: ShownEntry) {
  <div class="headline" class.struck={entry.is_struck}>
    match entry.kind {
      :shipment => <a href="/shipments/{entry.id}">{entry.headline}</a>
      :treatment => <a href="/treatments/{entry.course_id else entry.id}">{entry.headline}</a>
      else => <span>{entry.headline}</span>
    }
    if entry.order is some(order) {
      when = if order.came is :last { "After" } else { "Before" }
      <small class="muted">"{when} that day's other moves of {tags.summary(order.tags)}"</small>
    }
    if not entry.note.is_blank() { <small class="muted">{entry.note}</small> }
  </div>
}

pub view Signature(entry: ShownEntry) {
  <span class="signature" title={locale.date_time(entry.entered_at)}>
    "{entry.author}, "
    // A renaming happens as it's entered, so it's never late.
    if entry.kind is :renaming {
      {locale.date_time(entry.entered_at)}
    } else if entry.days_late == 0 {
      "same day"
    } else {
      "{words.days(entry.days_late)} later"
    }
  </span>
}
