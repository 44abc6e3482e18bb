// The directory of labs. A coordinator also sees those that are outside the network.
import fields
import extra/data_table { DataTable, FilterOption }
import ../../share/network { LabCard }
import ../../src/account
import ../../src/labs { ListedLab }
import ../../src/rows { LabDetails }
import ./lab_labels { StatusBadge, UnstaffedMark }
import ./layout { Shell }

// `area` is as the lab spelled it, and `area_key` is the same for all the labs there.
data LabRow { id: Text, name: Text, town: Text, area: Text, area_key: Text, phone: Text }
LabRow is fields.Fields

fn LabRow.new(lab: ListedLab) -> LabRow {
  LabDetails { name, town, area, phone } = lab.details
  LabRow { id: lab.id, name, town, area, area_key: never_blank(network.area_key(area)), phone }
}

// An area whose name has only invisible characters has a blank key, which the table can't filter
// by. "Unnamed" stands in for that. It can't be mistaken for an area that's really called so, since
// real keys are in lower case.
fn never_blank(area_key: Str) -> Text {
  if area_key.is_empty() { "Unnamed" } else { area_key }
}

fn area_choices(rows: [LabRow]) -> List<FilterOption> {
  cards = rows.map(row => LabCard { id: row.id, name: row.name, town: row.town, area: row.area })
  network.areas(cards)
    .map(area => FilterOption { value: never_blank(network.area_key(area.name)), label: area.name })
}

view Labs() at "/labs" in Shell {
  live labs = await Server.labs.directory()
  live me = await Server.account.me()
  live unstaffed = await Server.labs.unstaffed()
  live outside = @labs.filter(lab => lab.status is not :admitted)
  live rows = @labs.filter(lab => lab.status is :admitted).map(lab => LabRow(lab))
  live columns = [
    data_table.column("name", "Lab"),
    data_table.column("town", "Town"),
    data_table.column("area_key", "Area", options: area_choices(@rows), also_shows: ["area"]),
    data_table.column("phone", "Emergency phone", sortable: false),
  ]
  live table = data_table.table(@rows, row => row.id, @columns, default_sort: "name")

  <title>"Labs"</title>
  <header>
    <hgroup>
      <h1>"Labs"</h1>
      <p>"{@rows.size.with_noun("lab", "labs")} in the network"</p>
    </hgroup>
    if @me.is_coordinator {
      <a class="button" href="/catalog">"List of tests"</a>
      <a class="button" href="/people">"People"</a>
    }
  </header>
  if not @outside.is_empty() { <OutsideLabs labs={@outside}/> }
  <DataTable table={@table} label="Labs in the network" empty="No lab has been admitted yet.">
    view cell(row, field) {
      match field {
        "name" => <span>
          <a class="row-link" href="/labs/{row.id}">{row.name}</a>
          <UnstaffedMark lab_id={row.id} unstaffed={@unstaffed}/>
        </span>
        "area_key" => "{row.area}"
        else => "{@table.cell_text(row, field)}"
      }
    }
  </DataTable>
}

view OutsideLabs(labs: [ListedLab]) {
  <div class="card stack outside-labs">
    <h2>"Outside the network"</h2>
    <ul class="list">
      for lab in labs.sorted_by(lab => Int(lab.status)) {
        <li>
          <div>
            <a href="/labs/{lab.id}">{lab.details.name}</a>
            <small>"{lab.details.town}, {lab.details.area}"</small>
          </div>
          <StatusBadge status={lab.status}/>
        </li>
      }
    </ul>
  </div>
}
