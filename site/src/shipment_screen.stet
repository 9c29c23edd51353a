// One load: any flags on it, and then a sheet of its animals, which can be printed for the driver.
import fields
import locale
import time
import extra/data_table
import ../../share/tags { most_at_once }
import ../../src/flags { Flag }
import ../../src/shipments { ShippedAnimal }
import ./dates { days_between }
import ./follow_up_panel { FollowUpPanel }
import ./shell { Shell }
import ./shipments_screen { ShipmentBadge }
import ./withdrawals_panel { WithdrawalsPanel }
import ./words
import ../../src/follow_ups
import ../../src/account
import ../../src/withdrawals

view ShipmentScreen(id: Text) at "/shipments/{id}" in Shell {
  live shipment = await Server.shipments.one(id)
  live history = await Server.follow_ups.of_shipment(id)
  live withdrawn = await Server.withdrawals.of_shipment(id)
  live me = await Server.account.me()
  live summary = @shipment.summary
  live flagged = @shipment.animals.filter(animal => not animal.flags.is_empty())

  <title>"Shipment to {@summary.destination}"</title>
  <header>
    <hgroup>
      <h1>"To {@summary.destination}"</h1>
      <p>
        "{words.animals(@summary.head_count)}, shipped {locale.date(@summary.date)} by {@summary.author}"
        if @shipment.days_late > 0 { ", entered {words.days(@shipment.days_late)} later" }
        if not @shipment.note.is_blank() { " · {@shipment.note}" }
      </p>
    </hgroup>
    <ShipmentBadge shipment={@summary}/>
    <button class="screen-only" on.click={Window.print()}>"Print"</button>
  </header>
  if not @flagged.is_empty() or not @history.done.is_empty() {
    <div class="columns">
      <section class="wide">
        <h2>"Shipped before the wait was over"</h2>
        if @flagged.is_empty() {
          <p class="muted">"None, now that the records have been corrected."</p>
        }
        <ul class="list flags">
          for animal in @flagged {
            is_open = @history.open_causes.any(cause => cause.animal_id == animal.id)
            <FlaggedRow animal={animal} shipped_on={@summary.date} is_open={is_open}/>
          }
        </ul>
      </section>
      <FollowUpPanel shipment_id={id} history={@history} may_add={@me.jobs.has(:follow_up)}/>
    </div>
  }
  if not @withdrawn.is_empty() {
    <WithdrawalsPanel shipment_id={id} lines={@withdrawn} may_mark={@me.jobs.has(:follow_up)}/>
  }
  <section>
    <h2>"On this load"</h2>
    <LoadSheet animals={@shipment.animals}/>
    if not @shipment.put_back_tags.is_empty() {
      <p class="muted">
        "Marked on this load by mistake, and put back: {@shipment.put_back_tags.join(", ")}."
      </p>
    }
  </section>
}

view FlaggedRow(animal: ShippedAnimal, shipped_on: time.Date, is_open: Bool) {
  <li>
    <a class="tag" href="/animals/{animal.id}">{animal.tag}</a>
    <div>
      for flag in animal.flags key flag.hold.treatment_id {
        <p>
          if flag.hold.clear_on is :on(date) {
            <strong>"{words.days(days_between(shipped_on, date))} early. "</strong>
          }
          "{words.reason(flag.hold)}."
          <small>{lateness(flag)}</small>
        </p>
      }
    </div>
    if is_open { <span class="badge danger">"To follow up"</span> }
  </li>
}

fn lateness(flag: Flag) -> Text {
  match flag.late_record {
    :treatment(author, entered_at) =>
      "{author} entered the treatment after the load had gone, on {locale.date_time(entered_at)}."
    :correction(author, entered_at) =>
      "{author} corrected the treatment after the load had gone, on {locale.date_time(entered_at)}."
    :whereabouts => "A move or a correction, entered after the load had gone, put it in that pen."
  }
}

data SheetRow { animal: ShippedAnimal }

SheetRow is fields.Fields

const columns: List<data_table.Column> = [
  data_table.column("animal.tag", "Tag"),
  data_table.column("animal.pen", "From pen"),
  data_table.column("animal.clear_on", "Clear date"),
  data_table.column("status", "Status", has_data: false),
]

view LoadSheet(animals: List<ShippedAnimal>) {
  live rows = animals.map(animal => SheetRow { animal })
  var query = data_table.Query { page_size: most_at_once }  // A whole load fits on one page.
  live table =
    data_table.table(@rows, row => row.animal.id, columns, @query, on.query: @query = value)

  <data_table.Table
    table={@table}
    label="Animals on this load"
    cards={false}
    empty="No animals are on this load."
  >
    view cell(row, field) {
      match field {
        "animal.tag" => <a class="tag" href="/animals/{row.animal.id}">{row.animal.tag}</a>
        "animal.clear_on" => "{row.animal.clear_on.map(date => locale.date(date)) else "No treatments"}"
        "status" if row.animal.flags.is_empty() => <span class="badge success">"Clear"</span>
        "status" => <span class="badge danger">"Flagged"</span>
        else => "{@table.cell_text(row, field)}"
      }
    }
  </data_table.Table>
}
