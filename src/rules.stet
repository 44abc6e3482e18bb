// The rules that every change has to pass, whichever mutation, job or sign-up made it. If one is
// broken, nothing is saved. Each `proved require` shows that no mutation ever breaks its rule.
part of state

pub State is saved_state.Stored {
  keeps_members = true
  keeps_jobs = true
  staff_role = Role.coordinator.rank()  // The lowest rank for an export that takes `Staff`.

  fn rules(before: State, after: State, edit tx: saved_state.Tx) {
    // A new table won't compile until it's listed here.
    State {
      names,
      added_tests,
      drills,
      labs: _,
      seats: _,
      listings: _,
      requests: _,
      promises: _,
      proposals: _,
      history: _,
    } = after

    author = Author { id: tx.user_id, is_coordinator: tx.role >= Role.coordinator.rank() }

    only_own_name = names.all_changes(before.names, (user_id, _, _) => user_id == author.id)
    tx.guard_rule(
      "only a coordinator can set someone else's name",
      only_own_name or author.is_coordinator,
    )

    only_coordinators = drills.all_changes(before.drills, (_, _, _) => author.is_coordinator)
      and added_tests.all_changes(before.added_tests, (_, _, _) => author.is_coordinator)
    kept_lists = tx.keeps_rule(
      "only a coordinator can change the saved trials, or the list of tests",
      only_coordinators,
    )
    proved require kept_lists

    keep_lab_rules(before, after, author, edit tx)
    keep_promise_rules(before, after, author, edit tx)
    keep_history_rules(before, after, author, edit tx)
    keep_proposal_rules(before, after, author, edit tx)
  }

  // A new release also tests these on the rows that it starts with.
  fn invariants(before: State, after: State, edit checks: saved_state.Checks) {
    kept_capacity = checks.keeps_rule(
      "no single promise exceeds its lab's spare capacity",
      new_promises_fit(before, after) and new_capacity_suffices(before, after),
    )
    proved require kept_capacity

    kept_network = checks.keeps_rule(
      "a lab outside the network has no promises, requests or proposals",
      new_pairings_are_in_network(before, after) and leavers_have_no_pairings(before, after),
    )
    proved require kept_network

    kept_listings = checks.keeps_rule(
      "both labs list a test that they have a promise, a request or a proposal for",
      new_pairings_are_listed(before, after) and dropped_tests_have_no_pairings(before, after),
    )
    proved require kept_listings

    // The proof for a release's start only goes through if it has this half of `is_valid` first.
    proved require if before.is_valid() and checks.have_passed() {
      every pairing: Pairing { after.can_keep(pairing) }
    }

    proved require if before.is_valid() and checks.have_passed() { after.is_valid() }
  }
}

// Whoever a change is made for.
data Author { id: Text, is_coordinator: Bool }

// ## What's true of all the rows
// These are read straight from the rows, with none of the code's helpers.

spec fn State.is_valid(self) -> Bool {
  every pairing: Pairing { @can_keep(pairing) and @is_between_partners(pairing) }
}

pub proof fn new_state_is_valid() { claim State {}.is_valid() }

// This is the brief's rule.
spec fn State.can_keep(self, pairing: Pairing) -> Bool {
  if @promises.row(pairing) is some(promise) {
    @listings.row((pairing.backup_id, pairing.test)) is some(listing)
      and promise.samples <= listing.figures.spare
  }
}

// A promise, a request or a proposal is between two labs in the network, and both list its test.
spec fn State.is_between_partners(self, pairing: Pairing) -> Bool {
  if @promises.row(pairing) is not none
      or @requests.row(pairing) is not none
      or @proposals.row(pairing) is not none {
    pairing.asker_id != pairing.backup_id
      and @labs.row(pairing.asker_id)?.status == :admitted
      and @labs.row(pairing.backup_id)?.status == :admitted
      and @listings.row((pairing.asker_id, pairing.test)) is not none
      and @listings.row((pairing.backup_id, pairing.test)) is not none
  }
}

fn State.both_list(self, pairing: Pairing) -> Bool {
  @listings.has((pairing.asker_id, pairing.test))
    and @listings.has((pairing.backup_id, pairing.test))
}

// ## Capacity

fn new_promises_fit(before: State, after: State) -> Bool {
  after.promises.all_changes(before.promises, (pairing, _, _) => {
    after.promised(pairing) <= before.promised(pairing)
      or after.promised(pairing) <= after.figures(pairing.backup_id, pairing.test).spare
  })
}

fn new_capacity_suffices(before: State, after: State) -> Bool {
  after.listings.all_changes(before.listings, (key, _, listing) => {
    after.promises_fit(key.0, key.1, listing?.figures.spare else 0)
  })
}

// ## Who can be partners
// A pairing here is that of a promise, a request or a proposal, since the same goes for all three.

fn all_new_pairings(before: State, after: State, rule: fn(Pairing) -> Bool) -> Bool {
  after.promises.all_changes(before.promises, (pairing, old_row, _) => {
    old_row is not none or rule(pairing)
  })
    and after.requests.all_changes(before.requests, (pairing, old_row, _) => {
      old_row is not none or rule(pairing)
    })
    and after.proposals.all_changes(before.proposals, (pairing, old_row, _) => {
      old_row is not none or rule(pairing)
    })
}

fn new_pairings_are_in_network(before: State, after: State) -> Bool {
  all_new_pairings(before, after, pairing => after.may_pair(pairing))
}

fn leavers_have_no_pairings(before: State, after: State) -> Bool {
  after.labs.all_changes(before.labs, (lab_id, _, _) => {
    has_left = before.is_in_network(lab_id) and not after.is_in_network(lab_id)
    not (has_left and after.has_pairings(lab_id, none))
  })
}

fn new_pairings_are_listed(before: State, after: State) -> Bool {
  all_new_pairings(before, after, pairing => after.both_list(pairing))
}

fn dropped_tests_have_no_pairings(before: State, after: State) -> Bool {
  after.listings.all_changes(before.listings, (key, _, listing) => {
    listing is not none or not after.has_pairings(key.0, key.1)
  })
}

// ## Labs and their staff

fn keep_lab_rules(before: State, after: State, author: Author, edit tx: saved_state.Tx) {
  kept_admissions = tx.keeps_rule(
    "only a coordinator can admit or remove a lab",
    only_coordinators_admit(before, after, author),
  )
  proved require kept_admissions

  kept_details = tx.keeps_rule(
    "only a lab's staff can change its details",
    only_staff_edit_details(before, after, author),
  )
  proved require kept_details

  kept_seats = tx.keeps_rule(
    "only a colleague or a coordinator can let someone into a lab, or remove them",
    seats_are_granted(before, after, author),
  )
  proved require kept_seats

  kept_staff = tx.keeps_rule(
    "a lab is only admitted, or left by one of its staff, if someone can answer for it",
    labs_are_not_abandoned(before, after, author, tx.members),
  )
  proved require kept_staff

  only_own_tests =
    after.listings.all_changes(before.listings, (key, _, _) => before.works_at(author.id, key.0))
  kept_tests = tx.keeps_rule("only a lab's staff can change its tests", only_own_tests)
  proved require kept_tests
}

// A lab is never deleted, so its name stays in its partners' history.
fn only_coordinators_admit(before: State, after: State, author: Author) -> Bool {
  after.labs.all_changes(before.labs, (_, old_lab, new_lab) => {
    lab = new_lab else return false
    author.is_coordinator or lab.status == (old_lab?.status else :waiting)
  })
}

fn only_staff_edit_details(before: State, after: State, author: Author) -> Bool {
  after.labs.all_changes(before.labs, (lab_id, old_lab, new_lab) => {
    old_lab is none or old_lab?.details == new_lab?.details or before.works_at(author.id, lab_id)
  })
}

// A person may ask to join, leave, or found a new lab. The rest is for someone else to decide.
fn seats_are_granted(before: State, after: State, author: Author) -> Bool {
  after.seats.all_changes(before.seats, (user_id, old_seat, new_seat) => {
    if user_id == author.id {
      seat = new_seat else return true
      return not seat.is_confirmed or not before.labs.has(seat.lab_id)
    }

    asked = old_seat else return false
    (author.is_coordinator or before.works_at(author.id, asked.lab_id))
      and (new_seat is none or new_seat?.lab_id == asked.lab_id)
  })
}

// A coordinator may still remove or disable a lab's last person, as when an account is stolen.
fn labs_are_not_abandoned(before: State, after: State, author: Author, accounts: Members) -> Bool {
  are_admitted_with_staff = after.labs.all_changes(before.labs, (lab_id, _, _) => {
    before.is_in_network(lab_id)
      or not after.is_in_network(lab_id)
      or after.is_staffed(lab_id, accounts)
  })

  are_left_with_staff = after.seats.all_changes(before.seats, (user_id, old_seat, _) => {
    seat = old_seat else return true
    is_leaving = user_id == author.id and seat.is_confirmed and after.is_in_network(seat.lab_id)
    not is_leaving or after.is_staffed(seat.lab_id, accounts)
  })

  are_admitted_with_staff and are_left_with_staff
}

// ## Requests and promises

fn keep_promise_rules(before: State, after: State, author: Author, edit tx: saved_state.Tx) {
  kept_requests =
    tx.keeps_rule("a lab only asks in its own name", labs_ask_for_themselves(before, after, author))
  proved require kept_requests

  kept_answerable = tx.keeps_rule(
    "a lab is only asked if someone there can sign in",
    only_staffed_labs_are_asked(before, after, tx.members),
  )
  proved require kept_answerable

  kept_acceptance = tx.keeps_rule(
    "only the lab that was asked can accept, and no more than was asked",
    only_the_backup_accepts(before, after, author),
  )
  proved require kept_acceptance

  kept_endings = tx.keeps_rule(
    "only its two labs can close a request, or reduce or end a promise",
    only_parties_settle(before, after, author),
  )
  proved require kept_endings
}

fn labs_ask_for_themselves(before: State, after: State, author: Author) -> Bool {
  after.requests.all_changes(before.requests, (pairing, _, new_request) => {
    new_request is none
      or (before.works_at(author.id, pairing.asker_id) and after.may_pair(pairing))
  })
}

// A request that's already open stands, even if its lab's last person goes.
fn only_staffed_labs_are_asked(before: State, after: State, accounts: Members) -> Bool {
  after.requests.all_changes(before.requests, (pairing, _, new_request) => {
    new_request is none or after.is_staffed(pairing.backup_id, accounts)
  })
}

// This covers a promise that's new, and one that grows.
fn only_the_backup_accepts(before: State, after: State, author: Author) -> Bool {
  after.promises.all_changes(before.promises, (pairing, old_promise, new_promise) => {
    promise = new_promise else return true
    if promise.samples <= (old_promise?.samples else 0) { return true }
    before.works_at(author.id, pairing.backup_id)
      and promise.samples <= before.asked_for(pairing)
      and after.may_pair(pairing)
  })
}

fn only_parties_settle(before: State, after: State, author: Author) -> Bool {
  requests_are_theirs = after.requests.all_changes(before.requests, (pairing, _, _) => {
    may_settle(before, after, author, pairing)
  })

  promises_are_theirs = after.promises.all_changes(before.promises, (pairing, _, _) => {
    may_settle(before, after, author, pairing)
  })

  requests_are_theirs and promises_are_theirs
}

// A coordinator only has a say by removing one of the two labs.
fn may_settle(before: State, after: State, author: Author, pairing: Pairing) -> Bool {
  before.works_at(author.id, pairing.asker_id)
    or before.works_at(author.id, pairing.backup_id)
    or (author.is_coordinator and not after.may_pair(pairing))
}
