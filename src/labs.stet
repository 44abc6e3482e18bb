// Registering a lab.
import server/backend { Tx, User }
import ./rows { Lab, LabDetails, Seat }
import ./state { State }

// The lab stays out of the network until a coordinator admits it.
export mutation register(user: User, edit db: State, edit tx: Tx, details: LabDetails) -> Text {
  db.check_has_no_lab(user)
  lab_id = tx.new_id()
  email = tx.members.get(user.id)?.name else panic("a user is a member")
  db.add_lab(lab_id, Lab { details, status: :waiting })
  db.put_seat(user.id, Seat { lab_id, email, is_confirmed: true })
  lab_id
}
