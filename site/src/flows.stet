// Where each test's samples would go in a trial, as a drawing and in words.
import locale
import ../../share/closure { Load, Need }
import ../../src/trials { TestOutcome }
import ./flow_layout
import ./lab_labels { UnstaffedMark }

const most_hints = 4

fn uncovered_in(outcome: TestOutcome) -> Int { outcome.needs.sum(need => need.uncovered) }

pub view Flows(tests: [TestOutcome], unstaffed: [Text]) {
  <section class="flows">
    <hgroup>
      <h2>"Where the samples would go"</h2>
      <p>"Each backup shows what it would take, and all that it has promised the closed labs."</p>
    </hgroup>
    for outcome in tests.sorted_by(outcome => -uncovered_in(outcome)) {
      <TestFlow outcome={outcome} unstaffed={unstaffed}/>
    }
  </section>
}

view TestFlow(outcome: TestOutcome, unstaffed: [Text]) {
  live uncovered = uncovered_in(outcome)

  <article class="card stack" aria-label={outcome.test}>
    <div class="row">
      <h3>{outcome.test}</h3>
      if @uncovered > 0 {
        <span class="badge danger end">"{@uncovered.with_commas()} uncovered"</span>
      } else {
        <span class="badge success end">"All covered"</span>
      }
    </div>
    <Diagram outcome={outcome} uncovered={@uncovered} unstaffed={unstaffed}/>
    <ul class="routes">
      for need in outcome.needs key need.lab.id {
        <li><b>"{need.lab.name}: "</b>{route(need, outcome.loads)}</li>
      }
    </ul>
    if @uncovered > 0 {
      <div class="room-left">{room_left(outcome, unstaffed)}</div>
    }
  </article>
}

view Diagram(outcome: TestOutcome, uncovered: Int, unstaffed: [Text]) {
  live rows = max(outcome.needs.size, outcome.loads.size + if uncovered > 0 { 1 } else { 0 })
  live height = F64(@rows) * flow_layout.row_height

  <div class="diagram" style.--row-height="{flow_layout.row_height}px">
    <ul aria-label="Closed labs">
      for need in outcome.needs key need.lab.id {
        <Node name={need.lab.name} detail="{need.daily.with_commas()} a day" class="closed"/>
      }
    </ul>
    <svg
      viewBox="0 0 100 {@height}"
      height="{@height}"
      preserveAspectRatio="none"
      aria-hidden="true"
    >
      for i, ribbon in flow_layout.ribbons(flow_layout.links(outcome.needs, outcome.loads)) key i {
        <path class="ribbon-{ribbon.kind.name}" d={ribbon.path()}/>
      }
    </svg>
    <ul aria-label="Backups">
      for load in outcome.loads key load.backup.id {
        <Node
          name={load.backup.name}
          detail={strain(load)}
          class.closed={load.is_closed}
          class.overloaded={not load.is_closed and load.wanted() > load.spare}
        >
          <UnstaffedMark lab_id={load.backup.id} unstaffed={unstaffed}/>
        </Node>
      }
      if uncovered > 0 {
        <Node name="Nowhere to go" detail="{uncovered.with_commas()} a day" class="nowhere"/>
      }
    </ul>
  </div>
}

view Node(name: Str, detail: Str, children: view(), ...li) {
  <li ...><b>{name}</b> children() <small>{detail}</small></li>
}

// A backup that has promised too much needn't cost anyone a sample, since they may have another.
fn strain(load: Load) -> Text {
  if load.is_closed { return "Closed too" }
  "Takes {load.taken().with_commas()} · {load.wanted().with_commas()} promised of {load.spare.with_commas()} spare"
}

fn route(need: Need, loads: [Load]) -> Text {
  places = loads.filter(load => load.taken_from(need.lab.id) > 0).map(load => {
    "{load.taken_from(need.lab.id).with_commas()} at {load.backup.name}"
  })

  placed = if places.is_empty() { "no backup with room" } else { "room for {locale.list(places)}" }
  if need.uncovered == 0 {
    "{placed}."
  } else {
    "{placed}, leaving {need.uncovered.with_commas()}."
  }
}

// Tells the coordinator whom the uncovered labs could ask next.
fn room_left(outcome: TestOutcome, unstaffed: [Text]) -> Text {
  if outcome.room.is_empty() { return "No open lab has room left for this test." }
  var hints = outcome.room.map(room => {
    warning = if unstaffed.has(room.lab.id) { ", but nobody can sign in" } else { "" }
    "{room.lab.name} ({room.samples.with_commas()}{warning})"
  })

  if hints.size > most_hints {
    hints.truncate(most_hints)
    hints.push((outcome.room.size - most_hints).with_noun("other lab", "other labs"))
  }

  "There would still be room at {locale.list(hints)}."
}
