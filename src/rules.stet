// The rules that every change has to pass, whichever mutation, job or sign-up made it. If one is
// broken, nothing is saved. Each `proved require` shows that no mutation ever breaks its rule.
part of state

pub State is saved_state.Stored {
  keeps_members = true
  keeps_jobs = true
  staff_role = Role.coordinator.rank()  // The lowest rank for an export that takes `Staff`.

  fn rules(before: State, after: State, edit tx: saved_state.Tx) {
    // A new table won't compile until it's listed here.
    State { names, labs: _, seats: _, listings } = after
    author = Author { id: tx.user_id, is_coordinator: tx.role >= Role.coordinator.rank() }

    only_own_name = names.all_changes(before.names, (user_id, _, _) => user_id == author.id)
    tx.guard_rule(
      "only a coordinator can set someone else's name",
      only_own_name or author.is_coordinator,
    )

    kept_admissions = tx.keeps_rule(
      "only a coordinator can admit or remove a lab",
      only_coordinators_admit(before, after, author),
    )
    proved require kept_admissions

    kept_details = tx.keeps_rule(
      "only a lab's staff can change its details",
      only_staff_edit_details(before, after, author),
    )
    proved require kept_details

    kept_seats = tx.keeps_rule(
      "only a colleague or a coordinator can let someone into a lab, or remove them",
      seats_are_granted(before, after, author),
    )
    proved require kept_seats

    only_own_tests =
      listings.all_changes(before.listings, (key, _, _) => before.works_at(author.id, key.0))
    kept_tests = tx.keeps_rule("only a lab's staff can change its tests", only_own_tests)
    proved require kept_tests
  }
}

// Whoever a change is made for.
data Author { id: Text, is_coordinator: Bool }

// A lab is never deleted, so its name stays in its partners' history.
fn only_coordinators_admit(before: State, after: State, author: Author) -> Bool {
  after.labs.all_changes(before.labs, (_, old_lab, new_lab) => {
    lab = new_lab else return false
    author.is_coordinator or lab.status == (old_lab?.status else :waiting)
  })
}

fn only_staff_edit_details(before: State, after: State, author: Author) -> Bool {
  after.labs.all_changes(before.labs, (lab_id, old_lab, new_lab) => {
    old_lab is none or old_lab?.details == new_lab?.details or before.works_at(author.id, lab_id)
  })
}

// A person may ask to join, leave, or found a new lab. The rest is for someone else to decide.
fn seats_are_granted(before: State, after: State, author: Author) -> Bool {
  after.seats.all_changes(before.seats, (user_id, old_seat, new_seat) => {
    if user_id == author.id {
      seat = new_seat else return true
      return not seat.is_confirmed or not before.labs.has(seat.lab_id)
    }

    asked = old_seat else return false
    (author.is_coordinator or before.works_at(author.id, asked.lab_id))
      and (new_seat is none or new_seat?.lab_id == asked.lab_id)
  })
}
