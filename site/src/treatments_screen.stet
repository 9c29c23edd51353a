// The veterinarian's book: every treatment, and whether its wait is still running.
import fields
import locale
import time
import extra/data_table { DataTable, FilterOption, Query }
import ../../share/tags
import ../../share/waits
import ../../src/account
import ../../src/calendar
import ../../src/treatment_book { ListedTreatment }
import ./dates { days_between }
import ./shell { Shell }
import ./standing { is_running_course }
import ./words

data TreatmentRow { treatment: ListedTreatment }

TreatmentRow is fields.Fields

const subjects: List<FilterOption> = [
  FilterOption { value: "tag", label: "One animal, by tag" },
  FilterOption { value: "pen", label: "Only a pen" },
  FilterOption { value: "group", label: "A group" },
  FilterOption { value: "feed", label: "Medicated feed" },
]

const columns: List<data_table.Column> = [
  data_table.column("medicine", "Medicine"),
  data_table.column("subject", "Given to", sortable: false, options: subjects),
  data_table.column("date", "Given on"),
  data_table.column("wait", "Wait", sortable: false),
  data_table.column("clear_on", "Clear date"),
  data_table.column("status", "Status", sortable: false, cell_class: "card-top"),
]

view TreatmentsScreen(
  edit search: Text = "",
  edit filter: Text = "",
  edit sort: Text = "",
  edit page: Int = 1,
  edit page_size: Int = 25,
) at "/treatments" in Shell {
  live me = await Server.account.me()
  live today = await Server.calendar.today()
  live found = await Server.treatment_book.list(Query {
    search: @search,
    filter: @filter,
    sort: @sort,
    page: @page,
    page_size: @page_size,
  })

  live query = Query {
    search: @search,
    filter: @filter,
    sort: @sort,
    page: @page,
    page_size: @page_size,
  }

  live rows = @found.rows.map(treatment => TreatmentRow { treatment })
  live table = data_table.table(
    @rows,
    row => row.treatment.hold.treatment_id,
    columns,
    @query,
    default_sort: "-date",
    server_total: @found.total,
    is_loading: @found.query != @query,
    on.query: (@search, @filter, @sort, @page, @page_size) = value.parts(),
  )

  <title>"Treatments"</title>
  <header>
    <h1>"Treatments"</h1>
    if @me.jobs.has(:treat) {
      <a class="button primary" href="/treatments/new">"Record a treatment"</a>
    }
  </header>
  <DataTable table={@table} label="Treatments" empty="No treatments have been recorded.">
    view cell(row, field) {
      <TreatmentCell treatment={row.treatment} field={field} today={@today}/>
    }
  </DataTable>
}

view TreatmentCell(treatment: ListedTreatment, field: Str, today: time.Date) {
  hold = treatment.hold

  match field {
    "medicine" => <a class="row-link" href="/treatments/{hold.treatment_id}">{hold.medicine}</a>
    "subject" => <GivenTo treatment={treatment}/>
    "date"
      if hold.recipient is :feed(_, some(last)) => "{locale.date(hold.date)} to {locale.date(last)}"
    "date" => "{locale.date(hold.date)}"
    "wait" => "{words.days(hold.wait_days)}"
    "clear_on" => "{words.clear_date(hold.clear_on)}"
    else => <WaitBadge treatment={treatment} today={today}/>
  }
}

pub view GivenTo(treatment: ListedTreatment) {
  match treatment.hold.recipient {
    :animal => <span class="tag">{tags.summary(treatment.tags)}</span>
    :pen(pen) => <span>
      <span class="tag unread" aria-hidden="true">"?"</span>
      " Unknown animal in {pen}"
    </span>
    :feed(pen, _) => <span>"Medicated feed in {pen}"</span>
    :group(count, treated) => {
      which = if treated is :all { "All" } else { "One of" }
      <span>"{which} {words.animals(count)}: {tags.summary(treatment.tags, limit: 4)}"</span>
    }
  }
}

pub view WaitBadge(treatment: ListedTreatment, today: time.Date) {
  clear_on = treatment.hold.clear_on

  if treatment.is_struck {
    <span class="badge">"Struck out"</span>
  } else if is_running_course(treatment.hold) {
    <span class="badge warning">"Still running"</span>
  } else if waits.is_running(clear_on, today) and clear_on is :on(date) {
    <span class="badge warning">"{words.days(days_between(today, date))} to go"</span>
  } else {
    <span class="badge success">"Wait is over"</span>
  }
}
