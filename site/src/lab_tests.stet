// The tests that one lab runs, as the rest of the network sees them.
import fields
import extra/data_table
import widgets/relative_time { RelativeTime }
import ../../share/network { Capacity }
import ./meters { PromisedFigure }

data TestRow { test: Text, daily: Int, spare: Int, promised: Int, updated: Moment }
TestRow is fields.Fields

pub view LabTests(tests: [Capacity]) {
  live rows = tests.map(it => TestRow {
    test: it.test,
    daily: it.daily,
    spare: it.spare,
    promised: it.promised(),
    updated: it.updated,
  })

  live columns = [
    data_table.column("test", "Test"),
    data_table.column("daily", "Daily samples"),
    data_table.column("spare", "Spare capacity"),
    data_table.column("promised", "Promised"),
    data_table.column("updated", "Updated"),
  ]
  live table = data_table.table(@rows, row => row.test, @columns, default_sort: "test")

  <data_table.Table table={@table} label="Tests" empty="This lab hasn't listed any tests.">
    view cell(row, field) {
      match field {
        "promised" => <PromisedFigure promised={row.promised} spare={row.spare}/>
        "updated" => <RelativeTime at={row.updated} is_past={true}/>
        else => "{@table.cell_text(row, field)}"
      }
    }
  </data_table.Table>
  if @table.page_count > 1 { <data_table.Footer table={@table}/> }
}
