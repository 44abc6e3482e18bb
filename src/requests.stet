// Asking another lab to stand by, and answering.
import calls { Seen }
import server/backend { Tx, User }
import ./history
import ../share/network { LabCard }
import ./rows { EventKind, Note, Pairing, Request, SomeSamples, Step }
import ./state { LabStaff, State }

// A request as a person saw it. One that's withdrawn and made again has a new id.
pub data Asked { id: Text, pairing: Pairing, samples: SomeSamples }

// All that accepting a request depends on.
pub data Terms { asked: Asked, spare: Int, promised_to_others: Int }

// `replaces` is the promise that the same two labs already have for this test, or 0.
pub data OpenRequest {
  terms: Terms,
  partner: LabCard,
  is_ours_to_answer: Bool,
  replaces: Int,
  note: Text,
  at: Moment,
}

fn Asked.new(pairing: Pairing, request: Request) -> Asked {
  Asked { id: request.id, pairing, samples: request.samples }
}

fn describe(db: State, staff: LabStaff, pairing: Pairing) -> OpenRequest {
  request = db.own_request(staff, pairing)
  (asker, backup) = db.both_sides(staff, pairing)
  replaces = backup.promised_to(pairing.asker_id)
  is_ours_to_answer = staff.lab_id == pairing.backup_id
  OpenRequest {
    terms: Terms {
      asked: Asked(pairing, request),
      spare: backup.spare,
      promised_to_others: backup.promised() - replaces,
    },
    partner: if is_ours_to_answer { asker.lab } else { backup.lab },
    is_ours_to_answer,
    replaces,
    note: db.own_event(staff, request.id)?.note else "",
    at: request.at,
  }
}

// The requests that the caller's lab has made or has to answer, oldest first.
export query open(user: User, db: State) -> List<OpenRequest> {
  staff = db.lab_staff(user)
  db.open_requests(staff).map(pairing => describe(db, staff, pairing)).sorted_by(it => it.at)
}

export mutation ask(
  user: User,
  edit db: State,
  edit tx: Tx,
  backup_id: Text,
  test: Text,
  samples: SomeSamples,
  note: Note = "",
) {
  _ = db.network_viewer(user)
  staff = db.lab_staff(user)
  make(edit db, edit tx, staff, Pairing { backup_id, test, asker_id: staff.lab_id }, samples, note)
}

pub fn make(
  edit db: State,
  edit tx: Tx,
  staff: LabStaff,
  pairing: Pairing,
  samples: SomeSamples,
  note: Note,
) {
  step = Step { kind: :asked, pairing, samples, note }
  id = tx.new_id()
  db.ask(staff, pairing, Request { id, samples, at: tx.now }, tx.members)
  history.record(edit db, edit tx, staff, step, id: id)
}

// allow(mass-assignment): The pairing is only a key to look up.
export mutation accept(
  user: User,
  edit db: State,
  edit tx: Tx,
  seen: Seen<Terms>,
  accepted_here: Int = 0,
) {
  staff = db.lab_staff(user)
  check_terms(db, staff, seen, accepted_here)
  make_promise(edit db, edit tx, staff, seen.value.asked, seen.value.asked.samples, "")
}

// `samples` is the promise's new total, and may be all that was asked.
// allow(mass-assignment): The pairing is only a key to look up.
export mutation accept_part(
  user: User,
  edit db: State,
  edit tx: Tx,
  seen: Seen<Terms>,
  samples: SomeSamples,
  note: Note = "",
  accepted_here: Int = 0,
) {
  staff = db.lab_staff(user)
  check_terms(db, staff, seen, accepted_here)
  make_promise(edit db, edit tx, staff, seen.value.asked, samples, note)
}

// Refuses if anyone else has changed the terms. `accepted_here` is what the caller's own answers on
// their screen have added to what's promised to others. The page has left that out of `seen`, so
// it's left out of the saved terms too. site/src/own_acceptances.stet has an example.
fn check_terms(db: State, staff: LabStaff, seen: Seen<Terms>, accepted_here: Int) {
  terms = describe(db, staff, seen.value.asked.pairing).terms
  promised_to_others = terms.promised_to_others.checked_sub(accepted_here)
    else fail calls.invalid("No lab could have accepted that many.")
  seen.check_unchanged(Terms { ..terms, promised_to_others })
}

fn make_promise(
  edit db: State,
  edit tx: Tx,
  staff: LabStaff,
  asked: Asked,
  samples: SomeSamples,
  note: Note,
) {
  Asked { pairing, samples: asked_for, .. } = asked
  db.accept(staff, pairing, samples, tx.now)
  kind: EventKind = if samples < asked_for { :accepted_in_part(asked_for) } else { :accepted }
  history.record(edit db, edit tx, staff, Step { kind, pairing, samples, note })
}

// allow(mass-assignment): The pairing is only a key to look up.
export mutation decline(
  user: User,
  edit db: State,
  edit tx: Tx,
  seen: Seen<Asked>,
  note: Note = "",
) {
  staff = db.lab_staff(user)
  Asked { pairing, samples, .. } = seen.value
  seen.check_unchanged(Asked(pairing, db.own_request(staff, pairing)))
  db.decline(staff, pairing)
  history.record(edit db, edit tx, staff, Step { kind: :declined, pairing, samples, note })
}

// allow(mass-assignment): The pairing is only a key to look up.
export mutation withdraw(user: User, edit db: State, edit tx: Tx, seen: Seen<Asked>) {
  staff = db.lab_staff(user)
  Asked { pairing, samples, .. } = seen.value
  seen.check_unchanged(Asked(pairing, db.own_request(staff, pairing)))
  db.withdraw(staff, pairing)
  history.record(edit db, edit tx, staff, Step { kind: :withdrawn, pairing, samples })
}
