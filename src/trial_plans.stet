// The plan that would close a trial's gaps, which only a coordinator sees and sends.
import calls { Seen }
import codec
import json
import sha256
import server/backend { Request, Staff, Tx, User }
import server/members { Members }
import ../share/gap_plan { Circumstances, Line, TestPlan }
import ../share/network { Capacity }
import ./notices
import ./rows { Note, Pairing, Proposal, SomeSamples }
import ./state { database, NetworkViewer, State }

// `tests` has those in which the trial has a gap. A plan can be too long to send back, so the page
// says which one it saw by its `digest`.
pub data TrialPlan { tests: List<TestPlan>, digest: Text }

// This reads the accounts, so it can't take `db`, and isn't part of the trial's own reply.
export query show(
  coordinator: Staff,
  request: Request,
  closed_ids: List<Text>,
  left_out_ids: List<Text>,
) -> TrialPlan {
  accounts = database.members()
  tests =
    database.read(request, db => plan_for(coordinator, db, accounts, closed_ids, left_out_ids))
  TrialPlan { tests, digest: digest_of(tests) }
}

fn digest_of(tests: [TestPlan]) -> Text { codec.hex(sha256.sha256(json.encode(tests))) }

fn plan_for(
  coordinator: Staff,
  db: State,
  accounts: Members,
  closed_ids: [Text],
  left_out_ids: [Text],
) -> List<TestPlan> {
  // The harm would be a line that a lab isn't allowed to ask for, or that nobody could answer.
  claim if succeeds {
    every it in result {
      every line in it.lines {
        raises_within_figures(db, it.test, line)
          and db.is_staffed(line.asker.id, accounts)
          and db.is_staffed(line.backup.id, accounts)
          and closed_ids.has(line.asker.id)
          and not (closed_ids.has(line.backup.id) or left_out_ids.has(line.backup.id))
      }
    }
  }

  // Each test's plan is for all the saved figures and promises, with the ticked labs closed.
  claim if succeeds {
    any closed: List<Text> {
      are_those_in_network(closed, closed_ids, db)
        and every it in result { is_right_for(it, db, closed) }
    }
  }

  user = User.of_staff(coordinator)
  viewer = db.network_viewer(user)
  given = Circumstances {
    closed: network.ids_of(db.network_labs_among(closed_ids)),
    left_out: network.ids_of(db.network_labs_among(left_out_ids)),
    unstaffed: db.unstaffed_labs(user, accounts),
  }

  tests_with_gaps(db, viewer, given)
}

fn tests_with_gaps(db: State, viewer: NetworkViewer, given: Circumstances) -> List<TestPlan> {
  claim every it in result {
    is_right_for(it, db, given.closed) and has_allowed_lines(it, db, given)
  }

  plans = db.region(viewer).map((test, capacities) => {
    plan = gap_plan.plan(test, capacities, given)
    proof follows_the_rows(plan, db, capacities, given)
    plan
  })

  plans.filter(it => it.uncovered > 0 or not it.lines.is_empty())
}

// Makes each line a proposal to its closed lab, and returns how many of those are new.
export mutation send(
  coordinator: Staff,
  edit db: State,
  edit tx: Tx,
  closed_ids: List<Text>,
  left_out_ids: List<Text>,
  seen: Seen<Text>,
  note: Note = "",
) -> Int {
  tests = plan_for(coordinator, db, tx.members, closed_ids, left_out_ids)
  seen.check_unchanged(
    digest_of(tests),
    message: "The plan has changed, so nothing was sent. Look it over again.",
  )

  (id, sender_id, at) = (tx.new_id(), tx.user_id, tx.now)
  proposals = totals_in(tests).map(((pairing, total)) => {
    (pairing, Proposal { id, total, note, sender_id, at, answer: :waiting })
  })

  if proposals.is_empty() { fail calls.invalid("This plan has nothing to send.") }
  fresh = db.propose(coordinator, proposals)
  for lab_id in Set.of(fresh.map(pairing => copy pairing.asker_id)) {
    notices.tell(db, edit tx, lab_id, "A coordinator proposes that your lab ask for more backup")
  }

  fresh.size
}

fn totals_in(tests: [TestPlan]) -> List<(Pairing, SomeSamples)> {
  claim every (pairing, total) in result {
    any it in tests {
      any line in it.lines { pairing == pairing_of(it.test, line) and total == line.total }
    }
  }

  claim every it in tests {
    every line in it.lines {
      any row in result { row.0 == pairing_of(it.test, line) }
    }
  }

  tests.flat_map(it => it.lines.map(line => (pairing_of(it.test, line), SomeSamples(line.total))))
}

fn pairing_of(test: Str, line: Line) -> Pairing {
  Pairing { backup_id: line.backup.id, test, asker_id: line.asker.id }
}

// ## What's claimed of a plan

spec fn are_those_in_network(found: [Text], ids: [Text], db: State) -> Bool {
  every id: Text { found.has(id) == (ids.has(id) and db.is_admitted(id)) }
}

spec fn raises_within_figures(db: State, test: Text, line: Line) -> Bool {
  (asker_id, backup_id) = (line.asker.id, line.backup.id)
  db.is_admitted(asker_id)
    and db.is_admitted(backup_id)
    and db.saved_figures(asker_id, test) is some(asker)
    and db.saved_figures(backup_id, test) is some(backup)
    and 0 < line.adds == line.total - db.saved_promise(Pairing { backup_id, test, asker_id })
    and line.total <= min(asker.daily, backup.spare)
}

spec fn has_allowed_lines(plan: TestPlan, db: State, given: Circumstances) -> Bool {
  every line in plan.lines {
    raises_within_figures(db, plan.test, line) and given.allow(line.asker.id, line.backup.id)
  }
}

spec fn is_right_for(plan: TestPlan, db: State, closed: [Text]) -> Bool {
  opaque
  any capacities: List<Capacity> {
    db.is_network_for(plan.test, capacities)
      and gap_plan.are_within_gaps(plan.lines, capacities, closed)
      and plan.comes_true(capacities, closed)
  }
}

proof fn follows_the_rows(
  plan: TestPlan,
  db: State,
  capacities: List<Capacity>,
  given: Circumstances,
) {
  require db.is_network_for(plan.test, capacities)
    and gap_plan.are_allowed(plan.lines, capacities, given)
  require gap_plan.are_within_gaps(plan.lines, capacities, given.closed)
  require plan.comes_true(capacities, given.closed)
  claim is_right_for(plan, db, given.closed) and has_allowed_lines(plan, db, given)
}
