// One of a lab's own tests: how well it's backed up, and who else could stand by.
import widgets/relative_time { RelativeTime }
import ../../share/matching { Cover }
import ../../src/listings { ListedTest }
import ../../src/planning
import ../../src/rows { Figures }
import ./layout { Shell }
import ./listing_forms { EditFiguresDialog }
import ./meters { CoverBar }
import ./promise_lists { CountingOnUs, OurBackups }
import ./suggestions { Suggestions }

view TestScreen(test: Text) at "/tests/{test}" in Shell {
  live plan = await Server.planning.plan(test)
  live ours = @plan.ours
  var is_editing = false

  <title>{test}</title>
  <header>
    <hgroup>
      <h1>{test}</h1>
      <p>
        "We run {@ours.daily.with_commas()} a day, and have room for {@ours.spare.with_commas()} more. Updated "
        <RelativeTime at={@ours.updated} is_past={true}/>
        "."
      </p>
    </hgroup>
    <button on.click={@is_editing = true}>"Update figures"</button>
  </header>
  if @ours.daily > 0 { <CoverSummary cover={@plan.cover}/> }
  <OurBackups plan={@plan}/>
  <Suggestions plan={@plan}/>
  <CountingOnUs ours={@ours}/>
  if @is_editing {
    <EditFiguresDialog
      listed={ListedTest { test, figures: Figures { daily: @ours.daily, spare: @ours.spare } }}
      on.close={@is_editing = false}
    />
  }
}

pub view CoverSummary(cover: Cover) {
  <div class="card stack cover">
    <h2>
      "If we closed, {cover.daily().with_noun("sample", "samples")} a day would need another lab"
    </h2>
    <CoverBar cover={cover}/>
    <dl>
      <div class="firm">
        <dt>"Firm"</dt>
        <dd>{cover.firm.with_commas()}</dd>
        <dd>"Have a place as long as our backups stay open."</dd>
      </div>
      <div class="contested">
        <dt>"Contested"</dt>
        <dd>{cover.contested.with_commas()}</dd>
        <dd>"Promised a place that other labs are counting on too."</dd>
      </div>
      <div class="unbacked">
        <dt>"No backup"</dt>
        <dd>{cover.unbacked.with_commas()}</dd>
        <dd>"Nobody has promised to take these."</dd>
      </div>
    </dl>
  </div>
}
