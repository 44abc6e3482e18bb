// How a lab's own tests are backed up, and whom it could ask.
//
// Everywhere else, a plan is what closes a trial's gaps (trial_plans.stet). This file and its query
// `plan` have nothing to do with that. They keep their names because those make up the addresses of
// the server's calls.
import server/backend { Request, User }
import server/members { Members }
import ../share/matching { Cover }
import ../share/network { Capacity }
import ./rows { Pairing }
import ./state { database, State }

pub data TestSummary { test: Text, cover: Cover, spare: Int, promised: Int }

export query overview(user: User, db: State) -> List<TestSummary> {
  staff = db.lab_staff(user)
  db.capacities_at(user, staff.lab_id).map(ours => TestSummary {
    test: ours.test,
    cover: matching.cover(ours, db.partners(staff, ours.test)),
    spare: ours.spare,
    promised: ours.promised(),
  })
}

pub data Suggestion { partner: Capacity, is_asked: Bool }

// A lab's view of one of its own tests. `backups` are the labs that stand by for it.
pub data OurTest {
  ours: Capacity,
  cover: Cover,
  backups: List<Capacity>,
  suggestions: List<Suggestion>,
  is_in_network: Bool,
}

spec fn could_ask(
  db: State,
  accounts: Members,
  asker_id: Text,
  test: Text,
  backup_id: Text,
) -> Bool {
  asker_id != backup_id
    and db.is_admitted(asker_id)
    and db.is_admitted(backup_id)
    and db.is_staffed(backup_id, accounts)
    and db.saved_figures(asker_id, test) is some(ours)
    and db.saved_figures(backup_id, test) is some(theirs)
    and db.saved_promise(Pairing { backup_id, test, asker_id }) < min(ours.daily, theirs.spare)
}

// A query that takes `db` can't see which accounts are disabled.
export query plan(user: User, request: Request, test: Text) -> OurTest {
  accounts = database.members()
  database.read(request, db => describe_our_test(user, db, accounts, test))
}

fn describe_our_test(user: User, db: State, accounts: Members, test: Text) -> OurTest {
  claim if succeeds { db.is_own_lab(user, result.ours.lab.id) }

  // Each lab comes with its saved figures and all of its promises, and the least promised is first.
  claim if succeeds {
    db.is_described_by(test, result.ours)
      and every it in result.suggestions { db.is_described_by(test, it.partner) }
  }

  claim if succeeds {
    every i in 1..result.suggestions.size {
      result.suggestions[i - 1].partner.promises.sum(it => it.samples)
        <= result.suggestions[i].partner.promises.sum(it => it.samples)
    }
  }

  // The labs that are suggested are just those that could stand by for more than they do.
  claim if succeeds {
    every it in result.suggestions {
      could_ask(db, accounts, result.ours.lab.id, test, it.partner.lab.id)
    }
  }

  claim if succeeds {
    every lab_id: Text {
      if could_ask(db, accounts, result.ours.lab.id, test, lab_id) {
        any it in result.suggestions { it.partner.lab.id == lab_id }
      }
    }
  }

  staff = db.lab_staff(user)
  (ours, partners) = (db.own_capacity(staff, test), db.partners(staff, test))
  asked = db.open_requests(staff).filter(it => it.test == test and it.asker_id == staff.lab_id)
  staffed = partners.filter(partner => db.is_staffed(partner.lab.id, accounts))
  suggested = matching.suggest(ours, staffed)
  prove every it in partners {
    if could_ask(db, accounts, ours.lab.id, test, it.lab.id) { suggested.has(it) }
  } by {
    prove staffed.has(it) and it.promised_to(ours.lab.id) < min(it.spare, ours.daily)
  }

  OurTest {
    ours,
    cover: matching.cover(ours, partners),
    backups: partners.filter(partner => partner.promised_to(staff.lab_id) > 0),
    suggestions: suggested.map(partner => Suggestion {
      partner,
      is_asked: asked.any(pairing => pairing.backup_id == partner.lab.id),
    }),
    is_in_network: staff.lab.status is :admitted,
  }
}
