// Which tests a trial leaves uncovered, where, and why.
import browser
import csv
import fields
import icons { Icon }
import extra/data_table
import ../../share/closure { Load, Need }
import ../../src/trials { Trial }

data Gap { id: Text, test: Text, lab: Text, town: Text, daily: Int, uncovered: Int, why: Text }
Gap is fields.Fields

fn gaps_in(trial: Trial) -> List<Gap> {
  trial.tests.flat_map(outcome => {
    outcome.needs.filter(need => need.uncovered > 0).map(need => Gap {
      id: "{need.lab.id} {outcome.test}",
      test: outcome.test,
      lab: need.lab.name,
      town: need.lab.town,
      daily: need.daily,
      uncovered: need.uncovered,
      why: reasons(need, outcome.loads).join(" "),
    })
  })
}

fn reasons(need: Need, loads: [Load]) -> List<Text> {
  var found = List<Text>(), promised = 0
  for load in loads {
    call = load.calls.first_where(call => call.lab.id == need.lab.id) else continue
    promised += call.wanted
    if load.is_closed {
      found.push("{load.backup.name} is closed too.")
    } else if call.taken < call.wanted {
      found.push("{load.backup.name} is overloaded.")
    }
  }

  if promised == 0 {
    found.push("No backup is promised.")
  } else if promised < need.daily {
    found.push("Backup is promised for only {promised.with_commas()}.")
  }

  found
}

fn spreadsheet(gaps: [Gap]) -> Text {
  var sheet = csv.Writer.for_people(',', [:words, :words, :words])
  sheet.write_row(["Test", "Closed lab", "Town", "Daily samples", "Uncovered", "Why"])
  for gap in gaps {
    sheet.write_row([gap.test, gap.lab, gap.town, "{gap.daily}", "{gap.uncovered}", gap.why])
  }

  "\u{feff}{sheet.take_text()}"  // Excel needs this mark to read the file as UTF-8.
}

pub view GapsTable(trial: Trial) {
  live gaps = gaps_in(trial)
  live columns = [
    data_table.column("test", "Test"),
    data_table.column("lab", "Where, and why", cell_class: "wrap"),
    data_table.column("uncovered", "Uncovered", cell_class: "card-top"),
  ]
  live table = data_table.table(@gaps, gap => gap.id, @columns, default_sort: "-uncovered")

  <section class="gaps">
    <header>
      <h2>"What would go untested"</h2>
      <button
        class="ghost small"
        on.click={Files.download(File([spreadsheet(@gaps)], "uncovered-tests.csv"))}
      >
        <Icon name={icons.download}/>
        "Download"
      </button>
    </header>
    <data_table.Table table={@table} label="What would go untested">
      view cell(gap, field) {
        match field {
          "lab" => <div class="where">
            "{gap.lab}, {gap.town}"<small class="muted">{gap.why}</small>
          </div>
          "uncovered" => <span>
            <b class="danger">{gap.uncovered.with_commas()}</b> " of {gap.daily.with_commas()}"
          </span>
          else => "{@table.cell_text(gap, field)}"
        }
      }
    </data_table.Table>
    if @table.page_count > 1 { <data_table.Footer table={@table}/> }
  </section>
}
