// The plan that would close a trial's gaps, which only a coordinator sees and sends.
import calls { Seen }
import codec
import json
import sha256
import server/backend { Request, Staff, Tx, User }
import server/members { Members }
import ../share/gap_plan { Circumstances, TestPlan }
import ../share/network
import ./notices
import ./rows { Note, Pairing, Proposal }
import ./state { database, State }

// `tests` has those in which the trial has a gap. A plan can be too long to send back, so the page
// says which one it saw by its `digest`.
pub data TrialPlan { tests: List<TestPlan>, digest: Text }

// This reads the accounts, so it can't take `db`, and isn't part of the trial's own reply.
export query show(
  coordinator: Staff,
  request: Request,
  closed_ids: List<Text>,
  left_out_ids: List<Text>,
) -> TrialPlan {
  accounts = database.members()
  database.read(request, db => plan_for(coordinator, db, accounts, closed_ids, left_out_ids))
}

fn plan_for(
  coordinator: Staff,
  db: State,
  accounts: Members,
  closed_ids: [Text],
  left_out_ids: [Text],
) -> TrialPlan {
  (user, lab_ids) = (User.of_staff(coordinator), network.ids_of(db.lab_cards()))
  given = Circumstances {
    closed: lab_ids.filter(id => closed_ids.has(id)),
    left_out: lab_ids.filter(id => left_out_ids.has(id)),
    unstaffed: db.unstaffed_labs(user, accounts),
  }

  region = db.region(db.network_viewer(user))
  plans = region.map((test, capacities) => gap_plan.plan(test, capacities, given))
  tests = plans.filter(it => it.uncovered > 0 or not it.lines.is_empty())
  TrialPlan { tests, digest: codec.hex(sha256.sha256(json.encode(tests))) }
}

// Makes each line a proposal to its closed lab, and returns how many of those are new.
export mutation send(
  coordinator: Staff,
  edit db: State,
  edit tx: Tx,
  closed_ids: List<Text>,
  left_out_ids: List<Text>,
  seen: Seen<Text>,
  note: Note = "",
) -> Int {
  plan = plan_for(coordinator, db, tx.members, closed_ids, left_out_ids)
  seen.check_unchanged(
    plan.digest,
    message: "The plan has changed, so nothing was sent. Look it over again.",
  )
  (id, sender_id, at) = (tx.new_id(), tx.user_id, tx.now)
  proposals = plan.tests.flat_map(
    it => it.lines.map(
      line => (
        Pairing { backup_id: line.backup.id, test: it.test, asker_id: line.asker.id },
        Proposal { id, total: line.total, note, sender_id, at, answer: :waiting },
      )
    )
  )

  if proposals.is_empty() { fail calls.invalid("This plan has nothing to send.") }
  fresh = db.propose(coordinator, proposals)
  for lab_id in Set.of(fresh.map(pairing => copy pairing.asker_id)) {
    notices.tell(db, edit tx, lab_id, "A coordinator proposes that your lab ask for more backup")
  }

  fresh.size
}
