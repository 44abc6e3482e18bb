// Who works at each lab: asking to join one, being let in, and leaving.
import calls { Seen }
import server/backend { Tx, User }
import ./account
import ./notices
import ./rows { Seat }
import ./state { State }

// The address has been confirmed by mail, so it's what tells a colleague from an impostor.
pub data Colleague { key id: Text, name: Text, email: Text, lab_id: Text, is_confirmed: Bool }

pub data ListedColleague { colleague: Colleague, is_me: Bool }

fn Colleague.new(db: State, id: Str, seat: Seat) -> Colleague {
  Colleague {
    id,
    name: account.name_of(db, id),
    email: seat.email,
    lab_id: seat.lab_id,
    is_confirmed: seat.is_confirmed,
  }
}

// This is none for someone who may not see who works there.
export query at_lab(user: User, db: State, lab_id: Text) -> List<ListedColleague>? {
  seats = try db.seats_at(user, lab_id)
  seats.map(((id, seat)) => ListedColleague {
    colleague: Colleague(db, id, seat),
    is_me: id == user.id,
  })
}

export mutation ask_to_join(user: User, edit db: State, edit tx: Tx, lab_id: Text) {
  db.check_has_no_lab(user)
  db.check_is_open_to_join(lab_id)
  db.put_seat(user.id, Seat { lab_id, email: account.own_email(tx), is_confirmed: false })
}

// The whole lab is mailed, so a coordinator can't slip someone in unnoticed.
export mutation let_in(user: User, edit db: State, edit tx: Tx, seen: Seen<Colleague>) {
  id = seen.value.id
  seat = db.seat_to_manage(user, id)
  seen.check_unchanged(Colleague(db, id, seat))
  db.put_seat(id, Seat { ..seat, is_confirmed: true })
  notices.tell(db, edit tx, seat.lab_id, "{seat.email} has been let into your lab")
}

// Turns away someone who has asked to join, or removes someone who was let in.
export mutation remove(user: User, edit db: State, edit tx: Tx, seen: Seen<Colleague>) {
  id = seen.value.id
  seen.check_unchanged(Colleague(db, id, db.seat_to_manage(user, id)))
  notices.tell_farewell(db, edit tx, id, "You've been removed from your lab's staff")
  db.remove_seat(id)
}

// This names the lab, so that a screen that's out of date can't leave another.
export mutation leave(user: User, edit db: State, edit tx: Tx, lab_id: Text) {
  (seat, lab) = db.own_seat(user) else return
  if seat.lab_id != lab_id { return }
  db.remove_seat(user.id)
  if seat.is_confirmed and lab.status is :admitted and not db.is_staffed(lab_id, tx.members) {
    fail calls.invalid(
      "Nobody would be left who can sign in and answer for this lab. Let a colleague in first, or ask a coordinator to remove the lab."
    )
  }
}
