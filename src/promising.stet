// How a promise is asked for, answered, reduced and ended. The rules would all hold if every one of
// these were refused, so each step claims exactly when it succeeds.
part of state

pub fn State.ask(
  edit self,
  staff: LabStaff,
  pairing: Pairing,
  take request: Request,
  accounts: Members,
) {
  claim succeeds
    == (staff.lab_id == pairing.asker_id
      and (old self).may_pair(pairing)
      and (old self).is_staffed(pairing.backup_id, accounts)
      and (old @requests).row(pairing) is none
      and (old self).promised(pairing) < request.samples
      and request.samples <= (old self).figures(pairing.asker_id, pairing.test).daily
      and request.samples <= (old self).figures(pairing.backup_id, pairing.test).spare)

  if staff.lab_id != pairing.asker_id { fail calls.forbidden("A lab can only ask for itself.") }
  @check_pairing(pairing)
  if not @is_staffed(pairing.backup_id, accounts) {
    fail calls.invalid("Nobody can sign in at that lab, so it couldn't answer a request.")
  }

  if @requests.has(pairing) {
    fail calls.invalid("Your lab has already asked them. Withdraw that request first.")
  }

  (daily, promised) = (@figures(pairing.asker_id, pairing.test).daily, @promised(pairing))
  if request.samples > daily { fail wrong_number("Your lab only runs {daily} a day.") }
  if request.samples <= promised {
    fail wrong_number("They already stand by for {promised} a day.")
  }

  spare = @figures(pairing.backup_id, pairing.test).spare
  if request.samples > spare { fail wrong_number("They only have {spare} a day to spare.") }
  @requests.put(pairing, request)
}

// The new promise takes the place of any earlier one. What has been promised to other labs doesn't
// count against it, since they may never close on the same day.
pub fn State.accept(
  edit self,
  staff: LabStaff,
  pairing: Pairing,
  samples: SomeSamples,
  now: Moment,
) {
  claim succeeds
    == (staff.lab_id == pairing.backup_id
      and (old self).may_pair(pairing)
      and (old @requests).row(pairing) is some(asked)
      and (old self).promised(pairing) < samples <= asked.samples
      and samples <= (old self).figures(pairing.backup_id, pairing.test).spare)
  claim if succeeds {
    @promises.row(pairing)?.samples == samples
      and @promises.differs_only_at(old @promises, pairing)
      and @requests.row(pairing) is none
  }

  request = @request_to_answer(staff, pairing)
  @check_pairing(pairing)
  if samples > request.samples {
    fail wrong_number("They only asked for {request.samples} a day.")
  }

  (promised, spare) = (@promised(pairing), @figures(pairing.backup_id, pairing.test).spare)
  if samples <= promised {
    fail wrong_number("Enter a new total that's more than the {promised} you've already promised.")
  }

  if samples > spare {
    fail calls.invalid("That's more than your spare capacity, which is now {spare} a day.")
  }

  @requests.remove(pairing)
  @promises.put(pairing, Promise { samples, since: now })
}

pub fn State.decline(edit self, staff: LabStaff, pairing: Pairing) {
  claim succeeds == (staff.lab_id == pairing.backup_id and (old @requests).row(pairing) is not none)
  claim if succeeds { @requests.row(pairing) is none }

  _ = @request_to_answer(staff, pairing)
  @requests.remove(pairing)
}

pub fn State.withdraw(edit self, staff: LabStaff, pairing: Pairing) {
  claim succeeds == (staff.lab_id == pairing.asker_id and (old @requests).row(pairing) is not none)
  claim if succeeds { @requests.row(pairing) is none }

  _ = @own_request(staff, pairing)
  if staff.lab_id != pairing.asker_id {
    fail calls.forbidden("Only the lab that asked can withdraw a request.")
  }

  @requests.remove(pairing)
}

pub fn State.reduce(edit self, staff: LabStaff, pairing: Pairing, samples: SomeSamples) {
  claim succeeds == (pairing.involves(staff.lab_id) and samples < (old self).promised(pairing))
  claim if succeeds { @promises.row(pairing)?.samples == samples }

  promise = @own_promise(staff, pairing)
  if samples >= promise.samples {
    fail wrong_number("Enter fewer than {promise.samples}. A larger promise takes a new request.")
  }

  @promises.put(pairing, Promise { ..promise, samples })
}

pub fn State.end(edit self, staff: LabStaff, pairing: Pairing) {
  claim succeeds == (pairing.involves(staff.lab_id) and (old @promises).row(pairing) is not none)
  claim if succeeds { @promises.row(pairing) is none }

  _ = @own_promise(staff, pairing)
  @promises.remove(pairing)
}

fn State.check_pairing(self, pairing: Pairing) {
  if pairing.asker_id == pairing.backup_id { fail calls.invalid("A lab can't back itself up.") }
  if not @may_pair(pairing) { fail no_such_lab() }
}

fn wrong_number(reason: Str) -> calls.CallError { calls.invalid(reason, field: "samples") }

// ## When a lab is removed

// Removes a lab's requests, promises and proposals, whichever side it's on. Returns the steps for
// the history, which has no proposals.
pub fn State.end_all_of(edit self, _coordinator: Staff, lab_id: Str) -> List<Step> {
  claim every pairing: Pairing {
    if pairing.involves(lab_id) {
      @requests.row(pairing) is none
        and @promises.row(pairing) is none
        and @proposals.row(pairing) is none
    } else {
      identical(@requests.row(pairing), (old @requests).row(pairing))
        and identical(@promises.row(pairing), (old @promises).row(pairing))
        and identical(@proposals.row(pairing), (old @proposals).row(pairing))
    }
  }

  // Each of its requests and promises has a step, with its number, and there's no other step.
  claim every pairing: Pairing {
    not pairing.involves(lab_id)
      or (old @requests).row(pairing) is none
      or any step in result { step.pairing == pairing and step.kind is :withdrawn }
  }

  claim every pairing: Pairing {
    not pairing.involves(lab_id)
      or (old @promises).row(pairing) is none
      or any step in result { step.pairing == pairing and step.kind is :ended }
  }

  claim every step in result {
    step.pairing.involves(lab_id) and match step.kind {
      :withdrawn => (old @requests).row(step.pairing)?.samples == step.samples
      :ended => (old @promises).row(step.pairing)?.samples == step.samples
      else => false
    }
  }

  requests = @requests.all_with_key(it => it.lab, lab_id).keys()
  promises = @promises.all_with_key(it => it.lab, lab_id).keys()
  steps = requests.map(pairing => Step { kind: :withdrawn, pairing, samples: @asked_for(pairing) })
    + promises.map(pairing => Step { kind: :ended, pairing, samples: @promised(pairing) })

  remove_rows(edit @requests, requests)
  remove_rows(edit @promises, promises)
  remove_rows(edit @proposals, @proposals_about(lab_id, none))
  steps
}

fn remove_rows<Row: Copy + Owned, By: store.Indexes<Pairing, Row>>(
  edit table: store.Table<Pairing, Row, store.InMemory, By>,
  pairings: [Pairing],
) {
  claim every pairing: Pairing {
    identical(
      table.row(pairing),
      if pairings.has(pairing) { none } else { (old table).row(pairing) },
    )
  }

  for done, pairing in pairings {
    invariant every other: Pairing {
      identical(
        table.row(other),
        if pairings[..done].has(other) { none } else { (old table).row(other) },
      )
    }

    table.remove(pairing)
  }
}

// ## Keeping a lab's figures and its promises in step

pub fn State.put_listing(edit self, staff: LabStaff, test: Str, take listing: Listing) {
  claim succeeds == every pairing: Pairing {
    if pairing.backup_id == staff.lab_id and pairing.test == test {
      (old self).promised(pairing) <= listing.figures.spare
    }
  }

  if not @promises_fit(staff.lab_id, test, listing.figures.spare) {
    largest = @promises_on(staff.lab_id, test).map(((_, promise)) => promise.samples).max() else 0
    fail calls.invalid(
      "You've promised one lab {largest} a day. Reduce or end that promise first, so that they're told."
    )
  }

  @listings.put((staff.lab_id, test), listing)
}

pub fn State.remove_listing(edit self, staff: LabStaff, test: Str) {
  claim fails == any pairing: Pairing {
    pairing.involves(staff.lab_id)
      and pairing.test == test
      and (old self).has_promise_or_request(pairing)
  }

  if @has_promises_or_requests(staff.lab_id, test) or not @promises_fit(staff.lab_id, test, 0) {
    fail calls.invalid("This test still has promises or open requests. Settle those first.")
  }

  @listings.remove((staff.lab_id, test))
  remove_rows(edit @proposals, @proposals_about(staff.lab_id, test))
}
