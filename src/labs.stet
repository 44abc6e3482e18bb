// The labs themselves: registering one, finding one, and admitting or removing one.
import calls { Edit, Seen }
import server/backend { Request, Staff, Tx, User }
import ../share/network { LabCard }
import ./account
import ./history
import ./notices
import ./rows { Lab, LabDetails, LabStatus, Seat }
import ./state { database, State }

pub data ListedLab { key id: Text, details: LabDetails, status: LabStatus }

pub data LabProfile { lab: ListedLab, is_own: Bool, may_decide: Bool }

fn ListedLab.new(id: Str, lab: Lab) -> ListedLab {
  ListedLab { id, details: lab.details, status: lab.status }
}

export query cards(_user: User, db: State) -> List<LabCard> { db.lab_cards() }

export query directory(user: User, db: State) -> List<ListedLab> {
  db.labs_for(db.network_viewer(user)).map(((id, lab)) => ListedLab(id, lab))
}

// This reads the accounts, so it can't take `db`, and a page runs it every 2 seconds. That's why it
// isn't part of the larger replies, such as a trial, whose labs it marks.
export query unstaffed(user: User, request: Request) -> List<Text> {
  accounts = database.members()
  database.read(request, db => db.unstaffed_labs(user, accounts))
}

export query profile(user: User, db: State, id: Text) -> LabProfile {
  lab = db.lab(user, id)
  LabProfile {
    lab: ListedLab(id, lab),
    is_own: db.is_own_lab(user, id),
    may_decide: state.is_coordinator(user),
  }
}

// The lab stays out of the network until a coordinator admits it.
export mutation register(user: User, edit db: State, edit tx: Tx, details: LabDetails) -> Text {
  db.check_has_no_lab(user)
  lab_id = tx.new_id()
  db.add_lab(lab_id, Lab { details, status: :waiting })
  db.put_seat(user.id, Seat { lab_id, email: account.own_email(tx), is_confirmed: true })
  lab_id
}

export mutation update(user: User, edit db: State, details: Edit<LabDetails>) -> LabDetails {
  staff = db.lab_staff(user)
  lab = Lab { ..staff.lab, details: details.over(staff.lab.details) }
  db.check_name_is_free(staff.lab_id, lab)
  db.put_lab(staff.lab_id, lab)
  lab.details
}

// This takes what the coordinator saw, so a lab can't change its name while they check on it.
export mutation admit(coordinator: Staff, edit db: State, edit tx: Tx, seen: Seen<ListedLab>) {
  id = seen.value.id
  var lab = db.lab_to_decide_on(coordinator, id)
  seen.check_unchanged(ListedLab(id, lab))
  if not db.is_staffed(id, tx.members) {
    fail calls.invalid("Nobody who can sign in works at this lab, so it couldn't answer a request.")
  }

  lab.status = :admitted
  db.check_name_is_free(id, lab)
  db.put_lab(id, lab)
  notices.tell(db, edit tx, id, "Your lab has been admitted to the network")
}

// Turns down a lab that's waiting, or takes one out of the network. Its promises, requests and
// proposals end with it, so that nobody goes on counting on a lab that has gone.
export mutation remove(coordinator: Staff, edit db: State, edit tx: Tx, seen: Seen<ListedLab>) {
  id = seen.value.id
  lab = db.lab_to_decide_on(coordinator, id)
  seen.check_unchanged(ListedLab(id, lab))
  db.put_lab(id, Lab { ..lab, status: :removed })
  endings = db.end_all_of(coordinator, id)
  history.record_endings(edit db, edit tx, endings)
  match lab.status {
    :waiting => notices.tell(db, edit tx, id, "Your lab has been turned down by a coordinator")
    :admitted => notices.tell(db, edit tx, id, "Your lab has been removed from the network")
    :removed => {}
  }
}
