// One of a lab's own tests.
import widgets/relative_time { RelativeTime }
import ../../src/listings { ListedTest }
import ../../src/rows { Figures }
import ./layout { Shell }
import ./listing_forms { EditFiguresDialog }

view TestScreen(test: Text) at "/tests/{test}" in Shell {
  live ours = await Server.listings.own(test)
  live figures = Figures { daily: @ours.daily, spare: @ours.spare }
  var is_editing = false

  <title>{test}</title>
  <header>
    <hgroup>
      <h1>{test}</h1>
      <p>"Figures updated " <RelativeTime at={@ours.updated} is_past={true}/></p>
    </hgroup>
    <button on.click={@is_editing = true}>"Update figures"</button>
  </header>
  <dl class="stats">
    <div><dt>"Our daily samples"</dt><dd>{@ours.daily.with_commas()}</dd></div>
    <div><dt>"Our spare capacity"</dt><dd>{@ours.spare.with_commas()}</dd></div>
  </dl>
  if @is_editing {
    <EditFiguresDialog
      listed={ListedTest { test: @ours.test, figures: @figures }}
      on.close={@is_editing = false}
    />
  }
}
