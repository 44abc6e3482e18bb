// The directory of labs. A coordinator also sees those that are outside the network.
import fields
import extra/data_table { DataTable, FilterOption }
import ../../share/network { LabCard }
import ../../src/account
import ../../src/labs { ListedLab }
import ../../src/rows { LabStatus }
import ./layout { Shell, UnstaffedMark }

// `area` is as the lab spelled it, and `area_key` is the same for all the labs there.
data LabRow { id: Text, name: Text, town: Text, area: Text, area_key: Text, phone: Text }
LabRow is fields.Fields

fn LabRow.new(lab: ListedLab) -> LabRow {
  details = lab.details
  LabRow {
    id: lab.id,
    name: details.name,
    town: details.town,
    area: details.area,
    area_key: filter_key(details.area),
    phone: details.phone,
  }
}

// The table can't filter by a blank. No other key has a capital.
fn filter_key(area: Str) -> Text {
  key = network.name_key(area)
  if key.is_empty() { "Unnamed" } else { key }
}

fn area_choices(rows: [LabRow]) -> List<FilterOption> {
  cards = rows.map(row => LabCard { id: row.id, name: row.name, town: row.town, area: row.area })
  network.areas(cards).map(area => FilterOption { value: filter_key(area.name), label: area.name })
}

view Labs() at "/labs" in Shell {
  live labs = await Server.labs.directory()
  live me = await Server.account.me()
  live unstaffed = await Server.labs.unstaffed()
  live outside = @labs.filter(lab => lab.status is not :admitted)
  live rows = @labs.filter(lab => lab.status is :admitted).map(lab => LabRow(lab))
  live columns = [
    data_table.column("name", "Lab"),
    data_table.column("town", "Town"),
    data_table.column("area_key", "Area", options: area_choices(@rows), also_shows: ["area"]),
    data_table.column("phone", "Emergency phone", sortable: false),
  ]
  live table = data_table.table(@rows, row => row.id, @columns, default_sort: "name")

  <title>"Labs"</title>
  <header>
    <hgroup>
      <h1>"Labs"</h1>
      <p>"{@rows.size.with_noun("lab", "labs")} in the network"</p>
    </hgroup>
    if @me.is_coordinator {
      <a class="button" href="/catalog">"List of tests"</a>
      <a class="button" href="/people">"People"</a>
    }
  </header>
  if not @outside.is_empty() { <OutsideLabs labs={@outside}/> }
  <DataTable table={@table} label="Labs in the network" empty="No lab has been admitted yet.">
    view cell(row, field) {
      match field {
        "name" => <span>
          <a class="row-link" href="/labs/{row.id}">{row.name}</a>
          <UnstaffedMark lab_id={row.id} unstaffed={@unstaffed}/>
        </span>
        "area_key" => "{row.area}"
        else => "{@table.cell_text(row, field)}"
      }
    }
  </DataTable>
}

view OutsideLabs(labs: [ListedLab]) {
  <div class="card stack outside-labs">
    <h2>"Outside the network"</h2>
    <ul class="list">
      for lab in labs.sorted_by(lab => Int(lab.status)) {
        <li>
          <div>
            <a href="/labs/{lab.id}">{lab.details.name}</a>
            <small>"{lab.details.town}, {lab.details.area}"</small>
          </div>
          <StatusBadge status={lab.status}/>
        </li>
      }
    </ul>
  </div>
}

pub view StatusBadge(status: LabStatus) {
  match status {
    :waiting => <span class="badge warning">"Waiting to be admitted"</span>
    :admitted => <span class="badge success">"In the network"</span>
    :removed => <span class="badge">"Not in the network"</span>
  }
}
