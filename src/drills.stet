// Ready-made trials: one for each area, and those that coordinators have saved to try again.
import calls
import server/backend { Staff, Tx, User }
import ../share/closure
import ../share/network { Capacity, LabCard }
import ./rows { Drill, DrillName }
import ./state { State }

// What closing these labs would do with today's figures and promises.
pub data Risk { key id: Text, name: Text, labs: List<LabCard>, daily: Int, uncovered: Int }

// Each list has the worst first.
pub data Risks { saved: List<Risk>, areas: List<Risk> }

export query risks(coordinator: Staff, db: State) -> Risks {
  region = db.region(db.network_viewer(User.of_staff(coordinator))).values()
  labs = db.lab_cards()
  saved = db.saved_trials(coordinator).map(((id, trial)) => {
    assess(region, id, trial.name, labs.filter(lab => trial.lab_ids.has(lab.id)))
  })

  areas = network.areas(labs).map(area => assess(region, area.name, area.name, area.labs))
  Risks { saved: worst_first(saved), areas: worst_first(areas) }
}

fn assess(region: [List<Capacity>], id: Str, name: Str, labs: [LabCard]) -> Risk {
  proved require every capacities in region { network.has_no_repeats(capacities) }

  needs = region.flat_map(capacities => closure.outcome(capacities, network.ids_of(labs)).needs)
  Risk {
    id,
    name,
    labs,
    daily: needs.sum(it => it.daily),
    uncovered: needs.sum(it => it.uncovered),
  }
}

fn worst_first(found: [Risk]) -> List<Risk> { found.sorted_by(risk => -risk.uncovered) }

export mutation save(
  coordinator: Staff,
  edit db: State,
  edit tx: Tx,
  closed_ids: List<Text>,
  name: DrillName,
) {
  lab_ids = network.ids_of(db.network_labs_among(closed_ids))
  if lab_ids.is_empty() { fail calls.invalid("Tick at least one lab first.") }
  key = network.name_key(name)
  if db.saved_trials(coordinator).any(((_, trial)) => network.name_key(trial.name) == key) {
    fail calls.invalid("A saved trial already has that name.", field: "name")
  }

  db.save_trial(tx.new_id(), Drill { name, lab_ids })
}

// A saved trial is never edited, so its id is enough to say what the coordinator saw.
export mutation delete(_coordinator: Staff, edit db: State, id: Text) { db.delete_trial(id) }
