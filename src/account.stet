// Joining, signing in, and a user's own account.
import calls
import server/backend { Password, Session, Tx, User }
import ../share/joining { anyone_may_join }
import ./account_mail
import ./roles { Role }
import ./rows { LabStatus, Seat, UserName }
import ./state { database, State }

pub fn name_of(db: State, user_id: Str) -> Text { db.names.get(user_id) else "" }

pub fn own_email(tx: Tx) -> Text {
  tx.members.get(tx.user_id)?.name else panic("a user is a member")
}

// The counts are of the requests, the proposals and the people that are waiting for the lab's
// answer.
pub data MyLab {
  id: Text,
  name: Text,
  status: LabStatus,
  is_confirmed: Bool,
  to_answer: Int = 0,
  proposals: Int = 0,
  to_let_in: Int = 0,
}

// What decides which screens and links a person gets.
pub data Me {
  name: Text,
  lab: MyLab?,
  sees_network: Bool,
  is_coordinator: Bool,
  is_admin: Bool,
  labs_to_admit: Int,
}

export query me(user: User, db: State) -> Me {
  Me {
    name: name_of(db, user.id),
    lab: my_lab(db, user),
    sees_network: db.may_see_network(user),
    is_coordinator: state.is_coordinator(user),
    is_admin: user.role >= Role.admin.rank(),
    labs_to_admit: db.count_to_admit(user),
  }
}

fn my_lab(db: State, user: User) -> MyLab? {
  (Seat { lab_id, is_confirmed, .. }, lab) = try db.own_seat(user)
  asked_for = MyLab { id: lab_id, name: lab.details.name, status: lab.status, is_confirmed }
  if not is_confirmed { return asked_for }
  staff = db.lab_staff(user)
  MyLab {
    ..asked_for,
    to_answer: db.count_to_answer(staff),
    proposals: db.waiting_proposals(staff).size,
    to_let_in: db.count_to_let_in(staff),
  }
}

// The page calls this twice: the first call mails a code, and the second brings it. Without that, a
// stranger could take someone's address, and be let into a lab by people who go by it. The
// function that's passed last runs in the transaction that adds the user. It can refuse them or
// save rows.
export mutation join(
  edit session: Session,
  name: UserName,
  email: Text,
  password: Password,
  code: Text?,
) by anyone {
  safe to repeat

  if not anyone_may_join { fail calls.forbidden("You need an invitation to join.") }
  account_mail.check_can_send()
  backend.sign_up_with_code(edit session, email, password, code, database, (draft, user) => {
    draft.state.names.insert(user.id, name)
  })
}

export mutation sign_in(edit session: Session, email: Text, password: Password) by anyone {
  safe to repeat

  backend.sign_in(edit session, email, password, database)
}

export mutation change_password(
  edit session: Session,
  user: User,
  old_password: Password,
  new_password: Password,
) {
  backend.change_password(edit session, user, old_password, new_password, database, (_, _) => {})
}
