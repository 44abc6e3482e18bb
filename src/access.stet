// Who may see and do what. Queries and mutations get their rows from these functions, and don't
// test the caller themselves.
part of state

pub fn is_coordinator(user: User) -> Bool { user.role >= Role.coordinator.rank() }

// ## A person's own lab

// The lab that the caller works at, or has asked to join.
pub fn State.own_seat(self, user: User) -> (Seat, Lab)? {
  seat = try @seats.get(user.id)
  lab = try @labs.get(seat.lab_id)
  (seat, lab)
}

pub fn State.check_has_no_lab(self, user: User) {
  if @seats.has(user.id) {
    fail calls.invalid("You already belong to a lab, or have asked to join one. Leave that first.")
  }
}
