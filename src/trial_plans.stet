// The plan that would close a trial's gaps, which only a coordinator sees.
import server/backend { Request, Staff, User }
import server/members { Members }
import ../share/gap_plan { Circumstances, TestPlan }
import ../share/network
import ./state { database, State }

// `tests` has those in which the trial has a gap.
pub data TrialPlan { tests: List<TestPlan> }

// This reads the accounts, so it can't take `db`, and isn't part of the trial's own reply.
export query show(
  coordinator: Staff,
  request: Request,
  closed_ids: List<Text>,
  left_out_ids: List<Text>,
) -> TrialPlan {
  accounts = database.members()
  database.read(request, db => plan_for(coordinator, db, accounts, closed_ids, left_out_ids))
}

fn plan_for(
  coordinator: Staff,
  db: State,
  accounts: Members,
  closed_ids: [Text],
  left_out_ids: [Text],
) -> TrialPlan {
  (user, lab_ids) = (User.of_staff(coordinator), network.ids_of(db.lab_cards()))
  given = Circumstances {
    closed: lab_ids.filter(id => closed_ids.has(id)),
    left_out: lab_ids.filter(id => left_out_ids.has(id)),
    unstaffed: db.unstaffed_labs(user, accounts),
  }

  region = db.region(db.network_viewer(user))
  tests = region.map((test, capacities) => gap_plan.plan(test, capacities, given))
  TrialPlan { tests: tests.filter(it => it.uncovered > 0 or not it.lines.is_empty()) }
}
