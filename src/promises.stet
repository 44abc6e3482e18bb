// Reducing or ending a promise, which either of its two labs can do.
import calls { Seen }
import server/backend { User }
import ./rows { Pairing, SomeSamples }
import ./state { State }

// A promise as a person saw it.
pub data Standing { pairing: Pairing, samples: Int }

// allow(mass-assignment): The pairing is only a key to look up.
export mutation reduce(user: User, edit db: State, seen: Seen<Standing>, samples: SomeSamples) {
  (staff, pairing) = (db.lab_staff(user), seen.value.pairing)
  seen.check_unchanged(Standing { pairing, samples: db.own_promise(staff, pairing).samples })
  db.reduce(staff, pairing, samples)
}

// allow(mass-assignment): The pairing is only a key to look up.
export mutation end(user: User, edit db: State, seen: Seen<Standing>) {
  (staff, pairing) = (db.lab_staff(user), seen.value.pairing)
  seen.check_unchanged(Standing { pairing, samples: db.own_promise(staff, pairing).samples })
  db.end(staff, pairing)
}
