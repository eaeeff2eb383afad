// The teacher's view of the whole waiting list.
import fields
import extra/data_table
import ../../src/studio
import ../../src/waiting { ListedPlace }
import ./layout { Shell }
import ./wording

data Row {
  pupil_id: Text,
  family_id: Text,
  position: Int,
  pupil: Text,
  family: Text,
  request: Text,
  balance: Int,
  offer: Text,
}

Row is fields.Fields

view WaitingScreen() at "/waiting" in Shell {
  live listed = await Server.waiting.list()
  live settings = await Server.studio.settings()
  live rows = @listed.map(it => row_for(it, @settings?.time_zone else "UTC"))
  live columns = [
    data_table.column("pupil", "Pupil"),
    data_table.column("family", "Family"),
    data_table.column("position", "Place", numeric: true),
    data_table.column("request", "Waiting for", sortable: false, cell_class: "wraps"),
    data_table.column("balance", "Balance", numeric: true),
    data_table.column("offer", "Held for them", sortable: false, cell_class: "wraps"),
  ]
  live table = data_table.table(@rows, row => row.pupil_id, @columns, default_sort: "position")

  <title>"Waiting list"</title>
  <header>
    <hgroup>
      <h1>"Waiting list"</h1>
      <p>
        "Pupils are served in the order in which they joined. Open one to act for their family."
      </p>
    </hgroup>
  </header>
  <data_table.Table
    table={@table}
    label="Waiting list"
    empty="Nobody is waiting. A family joins on its Openings screen."
  >
    view cell(row, field) {
      match field {
        "pupil" => <a class="row-link" href="/families/{row.family_id}/openings">{row.pupil}</a>
        else => "{@table.cell_text(row, field)}"
      }
    }
  </data_table.Table>
  if @rows.size > (data_table.Query {}).page_size { <data_table.Footer table={@table}/> }
}

fn row_for(listed: ListedPlace, time_zone: Str) -> Row {
  ListedPlace { pupil_id, family_id, position, pupil, family, balance, .. } = listed
  offer = if listed.offer is some(held) {
    "{wording.day(held.offer.date)}, {wording.span(held.offer.span)}, until {wording.moment(held.deadline, time_zone)}"
  } else {
    ""
  }

  Row {
    pupil_id,
    family_id,
    position,
    pupil,
    family,
    request: wording.request(listed.request),
    balance,
    offer,
  }
}
