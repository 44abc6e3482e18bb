// What a lab needs in order to plan its backup.
import server/backend { User }
import ../share/matching { Cover }
import ../share/network { Capacity }
import ./state { State }

pub data TestSummary { test: Text, cover: Cover, spare: Int, promised: Int }

export query overview(user: User, db: State) -> List<TestSummary> {
  staff = db.lab_staff(user)
  db.capacities_at(user, staff.lab_id).map(ours => TestSummary {
    test: ours.test,
    cover: matching.cover(ours, db.partners(staff, ours.test)),
    spare: ours.spare,
    promised: ours.promised(),
  })
}

pub data Suggestion { partner: Capacity, is_asked: Bool }

// One of the caller's lab's tests. `backups` are the labs that stand by for it.
pub data Plan {
  ours: Capacity,
  cover: Cover,
  backups: List<Capacity>,
  suggestions: List<Suggestion>,
  is_in_network: Bool,
}

export query plan(user: User, db: State, test: Text) -> Plan {
  staff = db.lab_staff(user)
  (ours, partners) = (db.own_capacity(staff, test), db.partners(staff, test))
  asked = db.open_requests(staff).filter(it => it.test == test and it.asker_id == staff.lab_id)
  Plan {
    ours,
    cover: matching.cover(ours, partners),
    backups: partners.filter(partner => partner.promised_to(staff.lab_id) > 0),
    suggestions: matching.suggest(ours, partners).map(partner => Suggestion {
      partner,
      is_asked: asked.any(pairing => pairing.backup_id == partner.lab.id),
    }),
    is_in_network: staff.lab.status is :admitted,
  }
}
