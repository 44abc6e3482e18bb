// A lab's own overview, with a row for each test that it runs.
import fields
import icons { Icon }
import extra/data_table
import ../../src/account { MyLab }
import ../../src/listings
import ../../share/network { Capacity }
import ./listing_forms { AddTestDialog }

pub view OurLab(lab: MyLab) {
  live tests = Server.listings.at_lab(lab.id)
  var is_adding = false

  <title>{lab.name}</title>
  <header>
    <h1>{lab.name}</h1>
    <a class="button ghost" href="/labs/{lab.id}">"Details and staff"</a>
    <button class="primary" on.click={@is_adding = true}>
      <Icon name={icons.plus}/>
      "List a test"
    </button>
  </header>
  if lab.status is :waiting {
    <p class="alert">
      "A coordinator hasn't admitted your lab yet. You can list your tests while you wait."
    </p>
  }

  loaded = @tests else return

  <TestsTable tests={loaded}/>
  if @is_adding {
    <AddTestDialog listed={loaded.map(it => it.test)} on.close={@is_adding = false}/>
  }
}

data TestRow { test: Text, daily: Int, spare: Int }
TestRow is fields.Fields

view TestsTable(tests: [Capacity]) {
  live rows = tests.map(it => TestRow { test: it.test, daily: it.daily, spare: it.spare })
  live columns = [
    data_table.column("test", "Test"),
    data_table.column("daily", "Daily samples"),
    data_table.column("spare", "Spare capacity"),
  ]
  live table = data_table.table(@rows, row => row.test, @columns, default_sort: "test")

  <data_table.Table table={@table} label="Our tests" empty="Begin by listing a test that you run.">
    view cell(row, field) {
      match field {
        "test" => <a class="row-link" href="/tests/{row.test}">{row.test}</a>
        else => "{@table.cell_text(row, field)}"
      }
    }
  </data_table.Table>
  <data_table.Footer table={@table}/>
}
