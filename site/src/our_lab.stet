// A lab's own overview: how well it's backed up in all, and then test by test.
import fields
import icons { Icon }
import extra/data_table
import ../../share/matching { Cover }
import ../../src/account { MyLab }
import ../../src/planning { TestSummary }
import ./listing_forms { AddTestDialog }
import ./meters { CoverBar, CoverSummary, PromisedFigure }
import ./test_screen

pub view OurLab(lab: MyLab) {
  live tests = Server.planning.overview()
  var is_adding = false

  <title>{lab.name}</title>
  <header>
    <h1>{lab.name}</h1>
    <a class="button ghost" href="/labs/{lab.id}">"Details and staff"</a>
    <button class="primary" on.click={@is_adding = true}>
      <Icon name={icons.plus}/>
      "List a test"
    </button>
  </header>
  <Notices lab={lab}/>

  loaded = @tests else return
  total = total_cover(loaded)

  if total.daily() > 0 { <CoverSummary cover={total}/> }
  <section>
    <hgroup>
      <h2>"Our tests"</h2>
      <p>"Open one to find a partner for it, or to update its figures."</p>
    </hgroup>
    <TestsTable tests={loaded}/>
  </section>
  if @is_adding {
    <AddTestDialog listed={loaded.map(it => it.test)} on.close={@is_adding = false}/>
  }
}

view Notices(lab: MyLab) {
  match lab.status {
    :waiting => <p class="alert">
      "A coordinator hasn't admitted your lab yet. You can list your tests while you wait."
    </p>
    :removed => <p class="alert danger">
      "A coordinator has turned your lab down, or removed it from the network."
    </p>
    :admitted => {}
  }
  if lab.to_answer > 0 {
    <p class="alert primary">
      <a href="/requests">
        "{lab.to_answer.with_noun("request is", "requests are")} waiting for our answer."
      </a>
    </p>
  }
  if lab.proposals > 0 {
    <p class="alert primary">
      <a href="/requests">
        "{lab.proposals.with_noun("proposal is", "proposals are")} waiting for us to take up or dismiss."
      </a>
    </p>
  }
  if lab.to_let_in > 0 {
    <p class="alert">
      <a href="/labs/{lab.id}">
        "{lab.to_let_in.with_noun("person has", "people have")} asked to join our staff."
      </a>
    </p>
  }
}

fn total_cover(tests: [TestSummary]) -> Cover {
  Cover {
    firm: tests.sum(it => it.cover.firm),
    contested: tests.sum(it => it.cover.contested),
    unbacked: tests.sum(it => it.cover.unbacked),
  }
}

data TestRow {
  test: Text,
  daily: Int,
  firm: Int,
  contested: Int,
  unbacked: Int,
  spare: Int,
  promised: Int,
}

TestRow is fields.Fields

fn TestRow.new(summary: TestSummary) -> TestRow {
  TestSummary { test, cover, spare, promised } = summary
  Cover { firm, contested, unbacked } = cover
  TestRow { test, daily: cover.daily(), firm, contested, unbacked, spare, promised }
}

view TestsTable(tests: [TestSummary]) {
  live rows = tests.map(summary => TestRow(summary))
  live columns = [
    data_table.column("test", "Test"),
    data_table.column("daily", "Daily samples"),
    data_table.column("backup", "Our backup", has_data: false),
    data_table.column("spare", "Our spare"),
    data_table.column("promised", "We've promised"),
  ]
  live table = data_table.table(@rows, row => row.test, @columns, default_sort: "test")

  <data_table.Table table={@table} label="Our tests" empty="Begin by listing a test that you run.">
    view cell(row, field) {
      match field {
        "test" => <a class="row-link" href={test_screen.address_of(row.test)}>{row.test}</a>
        "backup" => <BackupCell
          cover={Cover { firm: row.firm, contested: row.contested, unbacked: row.unbacked }}
        />
        "promised" => <PromisedFigure promised={row.promised} spare={row.spare}/>
        else => "{@table.cell_text(row, field)}"
      }
    }
  </data_table.Table>
  if @table.page_count > 1 { <data_table.Footer table={@table}/> }
}

view BackupCell(cover: Cover) {
  if cover.daily() == 0 {
    <span class="muted">"Nothing to back up"</span>
    return
  }
  <div class="gauge">
    <CoverBar cover={cover}/>
    <small>{weak_points(cover)}</small>
  </div>
}

fn weak_points(cover: Cover) -> Text {
  var parts = List<Text>()
  if cover.contested > 0 { parts.push("{cover.contested.with_commas()} contested") }
  if cover.unbacked > 0 { parts.push("{cover.unbacked.with_commas()} with no backup") }
  if parts.is_empty() { "All firm" } else { parts.join(", ") }
}
