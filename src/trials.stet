// Trial closures, which only a coordinator runs. They're queries, so they can't change anything.
import server/backend { Staff, User }
import ../share/closure { Load, Need }
import ../share/network { Capacity, LabCard }
import ./state { State }

// An open lab, and how much of its spare capacity no closed lab would be using.
pub data Room { lab: LabCard, samples: Int }

// `loads` has only the backups that are called on.
pub data TestOutcome { key test: Text, needs: List<Need>, loads: List<Load>, room: List<Room> }

// `unlisted` names the closed labs that have listed no tests, of which the trial can say nothing.
pub data Trial { closed: List<LabCard>, tests: List<TestOutcome>, unlisted: List<Text> }

// An id that isn't a network lab's is left out, as in a link from before a lab was removed.
export query run(coordinator: Staff, db: State, closed_ids: List<Text>) -> Trial {
  region = db.region(db.network_viewer(User.of_staff(coordinator)))
  ticked = Set.of(closed_ids)
  closed = db.lab_cards().filter(lab => ticked.has(lab.id))
  tests = region.map((test, capacities) => test_outcome(test, capacities, network.ids_of(closed)))
  Trial {
    closed,
    tests: tests.filter(outcome => not outcome.needs.is_empty()),
    unlisted: closed.filter(lab => not lists_a_test(region, lab)).map(lab => copy lab.name),
  }
}

fn lists_a_test(region: Map<Text, List<Capacity>>, lab: LabCard) -> Bool {
  region.any((_, capacities) => capacities.any(capacity => capacity.lab.id == lab.id))
}

fn test_outcome(test: Str, capacities: [Capacity], closed: [Text]) -> TestOutcome {
  outcome = closure.outcome(capacities, closed)
  open = outcome.loads.filter(load => not load.is_closed and load.taken() < load.spare)
  room = open.map(load => Room { lab: load.backup, samples: load.spare - load.taken() })
  TestOutcome {
    test,
    needs: outcome.needs.filter(need => need.daily > 0),
    loads: outcome.loads.filter(load => load.wanted() > 0),
    room: room.sorted_by(it => -it.samples),
  }
}
