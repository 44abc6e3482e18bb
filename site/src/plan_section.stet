// Who should ask whom to close a trial's gaps, and what would still be uncovered.
import calls
import fields
import locale
import text_search
import extra/data_table
import widgets/combobox
import widgets/toasts
import ../../share/gap_plan { Reason, TestPlan }
import ../../share/network { LabCard }
import ../../src/trial_plans { TrialPlan }

// The plan isn't awaited with the screen, so it doesn't hold up the trial.
pub view PlanSection(
  labs: [LabCard],
  closed_ids: List<Text>,
  left_out_ids: List<Text>,
  on.leave_out: List<Text>,
) {
  live plan = Server.trial_plans.show(closed_ids, left_out_ids)
  var note = ""  // This outlasts each plan, so that leaving out another lab doesn't clear it.

  <section class="plan stack">
    <hgroup>
      <h2>"A plan to close the gaps"</h2>
      <p>"It first uses spare capacity that's promised to nobody."</p>
    </hgroup>
    <LeaveOut
      open={labs.filter(lab => not closed_ids.has(lab.id))}
      left_out_ids={left_out_ids}
      on.change={on.leave_out(value)}
    />
    if @plan is some(plan) {
      <Plan plan={plan}/>
      if plan.tests.any(test => not test.lines.is_empty()) {
        <SendForm
          digest={plan.digest}
          closed_ids={closed_ids}
          left_out_ids={left_out_ids}
          note={edit @note}
        />
      }
    } else {
      <div class="skeleton"></div>
    }
  </section>
}

view LeaveOut(open: [LabCard], left_out_ids: [Text], on.change: List<Text>) {
  var search = ""
  live all = open
    .sorted_by(lab => network.name_key(lab.name))
    .map(lab => combobox.Option { value: lab.id, label: lab.name })

  <div class="hinted">
    <label for="left-out">"Leave out of the plan"</label>
    <combobox.MultiSelect
      id="left-out"
      chosen={@all.filter(lab => left_out_ids.has(lab.value))}
      options={@all.filter(lab => text_search.contains(lab.label, @search))}
      no_options="No open lab has that name."
      on.search={@search = value}
      on.change={on.change(value.map(lab => copy lab.value))}
    />
    <small class="muted">"These labs are asked for nothing new. Their promises still count."</small>
  </div>
}

view Plan(plan: TrialPlan) {
  live gained = plan.tests.sum(test => test.lines.sum(line => line.adds))
  live uncovered = plan.tests.sum(test => test.uncovered)

  if @gained > 0 { <LinesTable tests={plan.tests}/> }
  <div class="alert outcome" class.success={@uncovered == 0} class.warning={@uncovered > 0}>
    <p>
      if @gained > 0 {
        "If it's all accepted, {@gained.with_commas()} more would be covered, and "
      } else {
        "There's nothing to propose, so "
      }
      <b>"{@uncovered.with_commas()} would stay uncovered"</b> "."
    </p>
    <ul>
      for test in plan.tests {
        for reason in test.reasons { <li>"{test.test}: {explain(reason)}"</li> }
      }
    </ul>
  </div>
}

// This isn't a dialog, which would hide a change to the plan.
view SendForm(digest: Text, closed_ids: List<Text>, left_out_ids: List<Text>, edit note: Text) {
  live decision = calls.deciding_on(digest)

  <form
    on.submit={
      count = await Server.trial_plans.send(closed_ids, left_out_ids, @decision.seen, form)
      @note = ""
      if count > 0 {
        toasts.show("Sent {count.with_noun("new proposal", "new proposals")}.", kind: :success)
      } else {
        toasts.show("All of that has been proposed already, so nothing was sent.")
      }
    }
  >
    <div class="hinted">
      <label>
        "Note to the closed labs (optional)"
        <textarea name="note" rows="2" value={edit @note}></textarea>
      </label>
      <small class="muted">
        "Each line becomes a proposal to its closed lab. It commits nobody."
      </small>
    </div>
    <footer><button class="primary">"Send the plan"</button></footer>
  </form>
}

fn names(labs: [LabCard]) -> Text { locale.list(labs.map(lab => copy lab.name)) }

fn explain(reason: Reason) -> Text {
  (samples, labs) = (reason.samples.with_commas(), names(reason.labs))
  match reason.cause {
    :asker_unstaffed => "{samples} at {labs}, since nobody can sign in there to ask."
    :backup_left_out => "{samples} would fit at {labs}, which you left out."
    :backup_unstaffed => "{samples} would fit at {labs}, but nobody can sign in there to answer."
    :no_room => "no open lab has room for {samples}."
  }
}

// A mark can name every lab, so a row keeps where its line is, and only drawn rows look that up.
data LineRow {
  test_at: Int,
  line_at: Int,
  test: Text,
  asker: Text,
  backup: Text,
  total: Int,
  adds: Int,
}

LineRow is fields.Fields

fn rows_of(tests: [TestPlan]) -> List<LineRow> {
  var rows = List<LineRow>()
  for test_at, test in tests {
    for line_at, line in test.lines {
      (asker, backup) = (line.asker.name, line.backup.name)
      rows.push(LineRow {
        test_at,
        line_at,
        test: test.test,
        asker,
        backup,
        total: line.total,
        adds: line.adds,
      })
    }
  }

  rows
}

view LinesTable(tests: [TestPlan]) {
  live rows = rows_of(tests)
  live columns = [
    data_table.column("test", "Test"),
    data_table.column("asker", "Closed lab", cell_class: "wrap"),
    data_table.column("backup", "Should ask", cell_class: "wrap"),
    data_table.column("total", "New total"),
    data_table.column("adds", "Adds"),
  ]
  live table = data_table.table(@rows, row => "{row.test_at} {row.line_at}", @columns)

  <data_table.Table table={@table} label="The plan's lines">
    view cell(row, field) {
      match field {
        "backup" => <div class="where">
          {row.backup}
          if mark_of(row, tests) is some(others) {
            <small class="warning mark">
              "Would be overbooked. Also counted on by {names(others)}."
            </small>
          }
        </div>
        else => "{@table.cell_text(row, field)}"
      }
    }
  </data_table.Table>
  if @table.page_count > 1 { <data_table.Footer table={@table}/> }
}

fn mark_of(row: LineRow, tests: [TestPlan]) -> List<LabCard>? {
  test = try tests.get(row.test_at)
  test.mark(try test.lines.get(row.line_at))
}
