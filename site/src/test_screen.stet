// One of a lab's own tests: how well it's backed up, and who else could stand by.
import widgets/relative_time { RelativeTime }
import ../../src/labs
import ../../src/listings { ListedTest }
import ../../src/planning
import ../../src/rows { Figures }
import ./layout { Shell }
import ./listing_forms { EditFiguresDialog }
import ./meters { CoverSummary }
import ./promise_lists { CountingOnUs, OurBackups }
import ./suggestions { Suggestions }

// A link that's written in quotes refuses a name such as "./x", in case a server unescapes its
// slashes before it routes. Ours doesn't, and a TestName is never just dots.
pub fn address_of(test: Str) -> Href {
  Href.on_this_site("/tests/{test.percent_encode()}") else panic("an escaped path is on this site")
}

view TestScreen(test: Text) at "/tests/{test}" in Shell {
  live our_test = await Server.planning.plan(test)
  live unstaffed = await Server.labs.unstaffed()
  live ours = @our_test.ours
  var is_editing = false

  <title>{test}</title>
  <header>
    <hgroup>
      <h1>{test}</h1>
      <p>
        "We run {@ours.daily.with_commas()} a day, and have room for {@ours.spare.with_commas()} more. Updated "
        <RelativeTime at={@ours.updated} is_past={true}/>
        "."
      </p>
    </hgroup>
    <button on.click={@is_editing = true}>"Update figures"</button>
  </header>
  if @ours.daily > 0 { <CoverSummary cover={@our_test.cover}/> }
  <OurBackups our_test={@our_test} unstaffed={@unstaffed}/>
  <Suggestions our_test={@our_test}/>
  <CountingOnUs ours={@ours} unstaffed={@unstaffed}/>
  if @is_editing {
    <EditFiguresDialog
      listed={ListedTest { test, figures: Figures { daily: @ours.daily, spare: @ours.spare } }}
      on.close={@is_editing = false}
    />
  }
}
