// Every load that has gone.
import fields
import locale
import extra/data_table { DataTable, FilterOption }
import ../../src/account
import ../../src/shipments { ListedShipment }
import ./shell { Shell }

type Verdict = flagged | followed_up | clear

data ShipmentRow { shipment: ListedShipment, verdict: Verdict }

ShipmentRow is fields.Fields

const columns: List<data_table.Column> = [
  data_table.column("shipment.date", "Shipped on"),
  data_table.column("shipment.destination", "To"),
  data_table.column("shipment.head_count", "Head"),
  data_table.column("shipment.author", "Marked by"),
  data_table.column(
    "verdict",
    "Status",
    options: [
      FilterOption { value: "flagged", label: "Flagged" },
      FilterOption { value: "followed_up", label: "Followed up" },
      FilterOption { value: "clear", label: "Clear" },
    ],
    cell_class: "card-top",
  ),
]

fn verdict(shipment: ListedShipment) -> Verdict {
  if shipment.needs_follow_up { return :flagged }
  if shipment.flagged_count > 0 { :followed_up } else { :clear }
}

view ShipmentsScreen() at "/shipments" in Shell {
  live me = await Server.account.me()
  live loads = await Server.shipments.list()
  live rows = @loads.map(shipment => ShipmentRow { shipment, verdict: verdict(shipment) })
  live table = data_table.table(@rows, row => row.shipment.id, columns)

  <title>"Shipments"</title>
  <header>
    <h1>"Shipments"</h1>
    if @me.jobs.has(:ship) {
      <a class="button primary" href="/animals?filter=status:clear">"Ship cattle"</a>
    }
  </header>
  <DataTable table={@table} label="Shipments" empty="Nothing has been shipped yet.">
    view cell(row, field) {
      match field {
        "shipment.date" => <a class="row-link" href="/shipments/{row.shipment.id}">
          {locale.date(row.shipment.date)}
        </a>
        "verdict" => <ShipmentBadge shipment={row.shipment}/>
        else => "{@table.cell_text(row, field)}"
      }
    }
  </DataTable>
}

pub view ShipmentBadge(shipment: ListedShipment) {
  match verdict(shipment) {
    :clear => <span class="badge success">"Clear"</span>
    :flagged => <span class="badge danger">"{shipment.flagged_count} flagged"</span>
    :followed_up => <span class="badge warning">
      "{shipment.flagged_count} flagged, followed up"
    </span>
  }
}
