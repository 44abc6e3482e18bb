// The tests that a lab runs, with its daily samples and its spare capacity for each.
import calls { Edit, Seen }
import server/backend { Now, User }
import ./catalog
import ../share/network { Capacity }
import ./rows { Figures, Listing, TestName }
import ./state { State }

pub data ListedTest { test: Text, figures: Figures }

export query at_lab(user: User, db: State, lab_id: Text) -> List<Capacity> {
  db.capacities_at(user, lab_id)
}

export mutation add(user: User, edit db: State, now: Now, test: TestName, figures: Figures) {
  staff = db.lab_staff(user)
  catalog.check_has(db, test)
  if db.lists(staff, test) {
    fail calls.invalid("Your lab already lists that test.", field: "test")
  }

  db.put_listing(staff, test, Listing { figures, updated: now })
}

// Saving the same figures again tells partners that they're still right.
export mutation update(
  user: User,
  edit db: State,
  now: Now,
  test: Text,
  change: Edit<Figures>,
) -> Figures {
  staff = db.lab_staff(user)
  figures = change.over(db.own_listing(staff, test).figures)
  db.put_listing(staff, test, Listing { figures, updated: now })
  figures
}

export mutation remove(user: User, edit db: State, seen: Seen<ListedTest>) {
  (staff, test) = (db.lab_staff(user), seen.value.test)
  seen.check_unchanged(ListedTest { test, figures: db.own_listing(staff, test).figures })
  db.remove_listing(staff, test)
}
