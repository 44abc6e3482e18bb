// The rules about the history, which rules.stet runs on every change. A request that's declined and
// one that's withdrawn both just go, so it's the history that says which of those happened.
part of state

fn keep_history_rules(before: State, after: State, author: Author, edit tx: saved_state.Tx) {
  State { requests, promises, history, .. } = after
  is_recorded = promises.all_changes(before.promises, (pairing, _, _) => {
    both_are_told(before, after, pairing)
  })
    and requests.all_changes(before.requests, (pairing, _, _) => {
      both_are_told(before, after, pairing)
    })

  kept_record =
    tx.keeps_rule("a promise or a request never changes without both labs being told", is_recorded)
  proved require kept_record

  // That only counts entries. Searching them would be slow, so just the proof looks for each one.
  // Two labs can have both a request and a promise, and an entry about one can't stand for the
  // other.
  if not tx.skips_proof {
    proved require every pairing: Pairing {
      requests.row(pairing) == before.requests.row(pairing)
        or after.has_new_entry(before, pairing, :asked)
        or after.has_new_entry(before, pairing, :accepted)
        or after.has_new_entry(before, pairing, :accepted_in_part(before.asked_for(pairing)))
        or after.has_new_entry(before, pairing, :declined)
        or after.has_new_entry(before, pairing, :withdrawn)
    }

    proved require every pairing: Pairing {
      promises.row(pairing) == before.promises.row(pairing)
        or after.has_new_entry(before, pairing, :accepted)
        or after.has_new_entry(before, pairing, :accepted_in_part(before.asked_for(pairing)))
        or after.has_new_entry(before, pairing, :reduced)
        or after.has_new_entry(before, pairing, :ended)
    }

    // Neither lab is ever left unable to tell what was asked for, or what was promised.
    proved require every pairing: Pairing {
      if promises.row(pairing) is some(promise)
          and promise.samples > (before.promises.row(pairing)?.samples else 0) {
        before.requests.row(pairing) is some(request)
          and requests.row(pairing) is none
          and after.tells_numbers(before, pairing, request.samples, promise.samples)
      }
    }
  }

  kept_history =
    tx.keeps_rule("history is never changed", history.all_old_rows(before.history, _ => false))
  proved require kept_history

  are_private = history.all_changes(before.history, (key, _, stored) => {
    stored is none or is_filed_with_a_party(key.0, stored)
  })

  kept_privacy = tx.keeps_rule("a step is only filed with its own two labs", are_private)
  proved require kept_privacy

  are_theirs = history.all_changes(before.history, (_, _, stored) => {
    event_in(stored) is not some(event) or is_theirs_to_take(before, after, author, event)
  })

  kept_sides = tx.keeps_rule(
    "only the lab that was asked can decline, and only the asker can withdraw",
    are_theirs,
  )
  proved require kept_sides

  are_true = history.all_changes(before.history, (_, _, stored) => {
    event_in(stored) is not some(event) or has_happened(before, after, event)
  })

  kept_truth = tx.keeps_rule("the history only says what happened", are_true)
  proved require kept_truth
}

fn both_are_told(before: State, after: State, pairing: Pairing) -> Bool {
  after.history.count_under(pairing.asker_id) > before.history.count_under(pairing.asker_id)
    and after.history.count_under(pairing.backup_id) > before.history.count_under(pairing.backup_id)
}

spec fn State.has_new_entry(self, before: State, pairing: Pairing, kind: EventKind) -> Bool {
  any id: Text {
    before.history.row((pairing.asker_id, id)) is none
      and before.history.row((pairing.backup_id, id)) is none
      and event_in(@history.row((pairing.asker_id, id))) is some(event)
      and event_in(@history.row((pairing.backup_id, id))) == event
      and event.pairing == pairing
      and event.kind == kind
  }
}

// Both labs have a new entry from which these two numbers can be read.
spec fn State.tells_numbers(
  self,
  before: State,
  pairing: Pairing,
  asked: Int,
  promised: Int,
) -> Bool {
  any id: Text {
    before.history.row((pairing.asker_id, id)) is none
      and event_in(@history.row((pairing.asker_id, id))) is some(event)
      and event_in(@history.row((pairing.backup_id, id))) == event
      and event.pairing == pairing
      and event.samples == promised
      and event.kind == if promised == asked { :accepted } else { :accepted_in_part(asked) }
  }
}

// A claim in main.stet keeps this from being used by anything but the rules.
fn event_in(stored: Private<Event>?) -> Event? {
  row = try stored
  row.read(private_rows.read_as(row.owner))
}

fn is_filed_with_a_party(lab_id: Str, stored: Private<Event>?) -> Bool {
  stored?.owner == lab_id
    and event_in(stored) is some(event)
    and (lab_id == event.pairing.asker_id or lab_id == event.pairing.backup_id)
}

table may_take(side: Side, kind: EventKind) -> Bool {
  :asker       | :asked or :withdrawn   => true
  :backup      | :accepted or :declined => true
  :backup      | :accepted_in_part(_)   => true
  :coordinator | :withdrawn or :ended   => true
  :coordinator | _                      => false
  _            | :reduced or :ended     => true
  _            | _                      => false
}

// Whether a step is signed by its author, who is on the side that it names, and may take it.
fn is_theirs_to_take(before: State, after: State, author: Author, event: Event) -> Bool {
  is_on_that_side = match event.side {
    :asker => before.works_at(author.id, event.pairing.asker_id)
    :backup => before.works_at(author.id, event.pairing.backup_id)
    :coordinator => author.is_coordinator and not after.may_pair(event.pairing)
  }

  event.user_id == author.id and is_on_that_side and may_take(event.side, event.kind)
}

fn has_happened(before: State, after: State, event: Event) -> Bool {
  Event { pairing, samples, .. } = event
  (asked_before, asked_after) = (before.asked_for(pairing), after.asked_for(pairing))
  (promised_before, promised_after) = (before.promised(pairing), after.promised(pairing))
  is_closed = asked_before == samples and asked_after == 0
  samples > 0 and match event.kind {
    :asked => asked_before == 0 and asked_after == samples
    :accepted => is_closed and promised_after == samples
    :accepted_in_part(asked_for) => asked_before == asked_for
      and asked_after == 0
      and promised_before < samples < asked_for
      and promised_after == samples
    :declined | :withdrawn => is_closed and promised_after <= promised_before
    :reduced => promised_before > samples and promised_after == samples
    :ended => promised_before == samples and promised_after == 0
  }
}

// ## For the loop that records what a lab's removal has ended

pub spec fn State.has_told_of(self, before: State, steps: [Step]) -> Bool {
  (every lab_id: Text { @history_size(lab_id) >= before.history_size(lab_id) })
    and every step in steps {
      @history_size(step.pairing.asker_id) > before.history_size(step.pairing.asker_id)
        and @history_size(step.pairing.backup_id) > before.history_size(step.pairing.backup_id)
    }
}

pub spec fn State.has_entries_for(self, before: State, steps: [Step]) -> Bool {
  every step in steps { @has_new_entry(before, step.pairing, step.kind) }
}

// Each entry since `before` is one of `steps`, and is signed by this coordinator.
pub spec fn State.has_only_recorded(self, before: State, steps: [Step], user_id: Text) -> Bool {
  every key: (Text, Text) {
    identical(@history.row(key), before.history.row(key))
      or (before.history.row(key) is none
        and is_filed_with_a_party(key.0, @history.row(key))
        and event_in(@history.row(key)) is some(event)
        and event.user_id == user_id
        and event.side is :coordinator
        and any step in steps {
          step.kind == event.kind
            and step.pairing == event.pairing
            and step.samples == event.samples
        })
  }
}
