// A coordinator ticks labs as closed, and sees which tests would go uncovered, and where.
import icons { Icon }
import locale
import ../../share/network { Area }
import ../../src/labs
import ../../src/trials { Trial }
import ./ready_made_trials { ReadyMadeTrials, SaveTrialDialog }
import ./flows { Flows }
import ./gaps { GapsTable }
import ./layout { Shell }
import ./plan_section { PlanSection }

fn ids_in(joined: Str) -> List<Text> {
  joined.split(',').list().filter(id => id != "").map(id => Text(id))
}

// The labs' ids are in the address, so a trial and its plan can be sent to another coordinator.
view TrialScreen(edit closed: Text = "", edit left_out: Text = "") at "/trial" in Shell {
  live trial = await Server.trials.run(ids_in(@closed))
  live labs = await Server.labs.cards()
  live unstaffed = await Server.labs.unstaffed()
  live closed_ids = ids_in(@closed)
  var is_saving = false

  fn set_closed(ids: [Text], is_closed: Bool) {
    others = ids_in(@closed).filter(id => not ids.has(id))
    @closed = (if is_closed { others + ids } else { others }).join(",")
  }

  <title>"Trial closure"</title>
  <header>
    <hgroup>
      <h1>"Trial closure"</h1>
      <p>
        "Tick the labs that would be closed. Nothing is changed, and no lab is told unless you send a plan."
      </p>
    </hgroup>
    if not @closed_ids.is_empty() {
      <button class="ghost" on.click={@is_saving = true}>
        <Icon name={icons.bookmark}/>"Save"
      </button>
      <button on.click={(@closed, @left_out) = ("", "")}>"Start again"</button>
    }
  </header>
  if @is_saving {
    <SaveTrialDialog closed_ids={@closed_ids} on.close={@is_saving = false}/>
  }
  if @labs.is_empty() {
    <p class="empty">
      "No lab is in the network yet. Once one has registered, admit it from "
      <a href="/labs">"Labs"</a> "."
    </p>
    return
  }
  <div class="trial">
    <div class="card picker">
      for area in network.areas(@labs) {
        <AreaPicker area={area} closed={@closed_ids} on.tick={set_closed(value.0, value.1)}/>
      }
    </div>
    <div class="stack results">
      if @trial.closed.is_empty() {
        <ReadyMadeTrials/>
      } else {
        <Results trial={@trial} unstaffed={@unstaffed}>
          <PlanSection
            labs={@labs}
            closed_ids={network.ids_of(@trial.closed)}
            left_out_ids={ids_in(@left_out)}
            on.leave_out={@left_out = value.join(",")}
          />
        </Results>
      }
    </div>
  </div>
}

view AreaPicker(area: Area, closed: [Text], on.tick: (List<Text>, Bool)) {
  live ids = network.ids_of(area.labs)
  live is_all_closed = @ids.all(id => closed.has(id))

  <div role="group" aria-label={area.name}>
    <div class="row">
      <h2>{area.name}</h2>
      if area.labs.size > 1 {
        verb = if @is_all_closed { "Open" } else { "Close" }
        <button
          class="link end"
          aria-label="{verb} all of {area.name}"
          on.click={on.tick((@ids, not @is_all_closed))}
        >
          "{verb} all"
        </button>
      }
    </div>
    for lab in area.labs {
      <label class.closed={closed.has(lab.id)}>
        <input
          type="checkbox"
          checked={closed.has(lab.id)}
          on.change={on.tick(([lab.id], checked))}
        />
        {lab.name}
      </label>
    }
  </div>
}

// `children` is drawn under the gaps, if there are any.
view Results(trial: Trial, unstaffed: [Text], children: view()) {
  live needs = trial.tests.flat_map(outcome => copy outcome.needs)
  live uncovered = @needs.sum(need => need.uncovered)

  <p class="closed-labs">"With {locale.list(trial.closed.map(lab => copy lab.name))} closed:"</p>
  <dl class="stats" aria-live="polite">
    <div>
      <dt>"Samples a day"</dt><dd>{@needs.sum(need => need.daily).with_commas()}</dd>
    </div>
    <div><dt>"Covered"</dt><dd>{@needs.sum(need => need.covered).with_commas()}</dd></div>
    <div><dt>"Uncovered"</dt><dd class.short={@uncovered > 0}>{@uncovered.with_commas()}</dd></div>
  </dl>
  if not trial.unlisted.is_empty() {
    <p class="alert warning">
      "No tests are listed for {locale.list(trial.unlisted)}, so those samples aren't counted."
    </p>
  }
  if @uncovered > 0 {
    <GapsTable trial={trial}/>
    children()
  } else if not @needs.is_empty() {
    <p class="alert success">"Every listed sample has a backup with room for it."</p>
  }
  if not trial.tests.is_empty() { <Flows tests={trial.tests} unstaffed={unstaffed}/> }
}
