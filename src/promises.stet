// Reducing or ending a promise, which either of its two labs can do.
import calls { Seen }
import server/backend { Tx, User }
import ./history
import ./rows { Note, Pairing, SomeSamples, Step }
import ./state { State }

// A promise as a person saw it.
pub data Promised { pairing: Pairing, samples: Int }

// allow(mass-assignment): The pairing is only a key to look up.
export mutation reduce(
  user: User,
  edit db: State,
  edit tx: Tx,
  seen: Seen<Promised>,
  samples: SomeSamples,
  note: Note = "",
) {
  (staff, pairing) = (db.lab_staff(user), seen.value.pairing)
  seen.check_unchanged(Promised { pairing, samples: db.own_promise(staff, pairing).samples })
  db.reduce(staff, pairing, samples)
  history.record(edit db, edit tx, staff, Step { kind: :reduced, pairing, samples, note })
}

// allow(mass-assignment): The pairing is only a key to look up.
export mutation end(
  user: User,
  edit db: State,
  edit tx: Tx,
  seen: Seen<Promised>,
  note: Note = "",
) {
  staff = db.lab_staff(user)
  Promised { pairing, samples } = seen.value
  seen.check_unchanged(Promised { pairing, samples: db.own_promise(staff, pairing).samples })
  db.end(staff, pairing)
  history.record(edit db, edit tx, staff, Step { kind: :ended, pairing, samples, note })
}
