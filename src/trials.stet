// Trial closures, which only a coordinator runs. They're queries, so they can't change anything.
import server/backend { Staff, User }
import ../share/closure { Load, Need, Outcome }
import ../share/network { Capacity, LabCard }
import ./state { State }

// An open lab, and how much of its spare capacity no closed lab would be using.
pub data Room { lab: LabCard, samples: Int }

// `loads` has only the backups that are called on.
pub data TestOutcome { key test: Text, needs: List<Need>, loads: List<Load>, room: List<Room> }

// `unlisted` names the closed labs that have listed no tests, of which the trial can say nothing.
pub data Trial { closed: List<LabCard>, tests: List<TestOutcome>, unlisted: List<Text> }

export query run(coordinator: Staff, db: State, closed_ids: List<Text>) -> Trial {
  // The closed labs are just those in the network that were ticked.
  claim if succeeds {
    every id: Text {
      network.ids_of(result.closed).has(id) == (closed_ids.has(id) and db.is_admitted(id))
    }
  }

  // Each test has one outcome, which is the right one for all the saved figures and promises.
  claim if succeeds { result.tests.all_distinct(outcome => outcome.test) }
  claim if succeeds {
    every outcome in result.tests {
      any capacities: List<Capacity> {
        db.is_network_for(outcome.test, capacities)
          and outcome.is_right_for(capacities, network.ids_of(result.closed))
      }
    }
  }

  // The harm would be a closed lab's samples that the trial says nothing of.
  claim if succeeds {
    every id in closed_ids {
      every test: Text {
        if db.is_admitted(id)
            and db.saved_figures(id, test) is some(figures)
            and figures.daily > 0 {
          any outcome in result.tests {
            outcome.test == test and outcome.accounts_for(id, figures.daily)
          }
        }
      }
    }
  }

  region = db.region(db.network_viewer(User.of_staff(coordinator)))
  closed = db.network_labs_among(closed_ids)
  tests = affected_tests(region, network.ids_of(closed))
  prove every id in closed_ids { not db.is_admitted(id) or network.ids_of(closed).has(id) }
  prove every id in closed_ids {
    every test: Text {
      if db.is_admitted(id) and db.saved_figures(id, test) is some(figures) {
        region.get(test) is some(capacities)
          and any it in capacities { it.lab.id == id and it.daily == figures.daily }
      }
    }
  }

  Trial {
    closed,
    tests,
    unlisted: closed.filter(lab => not lists_a_test(region, lab)).map(lab => copy lab.name),
  }
}

fn affected_tests(region: Map<Text, List<Capacity>>, closed: [Text]) -> List<TestOutcome> {
  proved require every _, capacities in region { network.has_no_repeats(capacities) }
  claim result.all_distinct(outcome => outcome.test)
  claim every outcome in result {
    region.get(outcome.test) is some(capacities) and outcome.is_right_for(capacities, closed)
  }

  claim every test, capacities in region {
    every it in capacities {
      if closed.has(it.lab.id) and it.daily > 0 {
        any outcome in result {
          outcome.test == test and outcome.accounts_for(it.lab.id, it.daily)
        }
      }
    }
  }

  tests = region.map((test, capacities) => test_outcome(test, capacities, closed))
  tests.filter(outcome => not outcome.needs.is_empty())
}

fn lists_a_test(region: Map<Text, List<Capacity>>, lab: LabCard) -> Bool {
  region.any((_, capacities) => capacities.any(capacity => capacity.lab.id == lab.id))
}

// It has all of a right outcome, apart from the labs with no samples and the backups with no calls.
spec fn TestOutcome.is_right_for(self, capacities: [Capacity], closed: [Text]) -> Bool {
  opaque
  any whole: Outcome {
    whole.is_right_for(capacities, closed)
      and @needs == whole.needs.filter(need => need.daily > 0)
      and @loads == whole.loads.filter(load => load.calls.sum(call => call.wanted) > 0)
  }
}

spec fn TestOutcome.accounts_for(self, lab_id: Text, daily: Int) -> Bool {
  any need in @needs {
    need.lab.id == lab_id and need.covered + need.uncovered == daily
  }
}

fn test_outcome(test: Str, capacities: [Capacity], closed: [Text]) -> TestOutcome {
  proved require network.has_no_repeats(capacities)
  claim result.test == test and result.is_right_for(capacities, closed)
  claim every it in capacities {
    if closed.has(it.lab.id) and it.daily > 0 { result.accounts_for(it.lab.id, it.daily) }
  }

  outcome = closure.outcome(capacities, closed)
  open = outcome.loads.filter(load => not load.is_closed and load.taken() < load.spare)
  room = open.map(load => Room { lab: load.backup, samples: load.spare - load.taken() })
  TestOutcome {
    test,
    needs: outcome.needs.filter(need => need.daily > 0),
    loads: outcome.loads.filter(load => load.wanted() > 0),
    room: room.sorted_by(it => -it.samples),
  }
}
