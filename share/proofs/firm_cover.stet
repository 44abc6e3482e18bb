// Shows that cover which a lab is told is firm is still there in a trial.
part of matching

// Whichever other labs close with it, a lab gets its firm cover, as long as its backups are open.
pub proof fn firm_cover_survives(
  asker: Capacity,
  capacities: [Capacity],
  closed: [Text],
  trial: Outcome,
) {
  require trial.is_right_for(capacities, closed) and closed.has(asker.lab.id)
  require every backup in capacities {
    if closed.has(backup.lab.id) {
      every it in backup.promises { it.lab.id != asker.lab.id }
    }
  }

  claim every need in trial.needs {
    if need.lab.id == asker.lab.id and need.daily == asker.daily {
      need.covered >= cover(asker, capacities).firm
    }
  }

  id = asker.lab.id
  prove every shared: List<Load> {
    if trial.improves_on(shared, capacities, closed) {
      closure.sent_out(shared, id) >= capacities.sum(backup => worst_share(backup, id))
    }
  } by {
    prove every i, backup in capacities { shared[i].share_of(id) >= worst_share(backup, id) } by {
      share_survives(backup, closed, id, shared[i])
    }

    shares_add_up(capacities, shared, id)
  }
}

proof fn shares_add_up(capacities: [Capacity], loads: [Load], id: Text) {
  require loads.size == capacities.size
  require every i, backup in capacities { loads[i].share_of(id) >= worst_share(backup, id) }
  claim loads.sum(load => load.share_of(id)) >= capacities.sum(backup => worst_share(backup, id))

  if loads.size > 0 { shares_add_up(capacities[1..], loads[1..], id) }
}

proof fn share_survives(backup: Capacity, closed: [Text], id: Text, load: Load) {
  require load.is_in_proportion(backup, closed) and closed.has(id)
  require not closed.has(backup.lab.id) or every it in backup.promises { it.lab.id != id }
  claim load.share_of(id) >= worst_share(backup, id)

  promise = backup.promises.first_where(it => it.lab.id == id) else return
  calling = backup.promises.filter(it => closed.has(it.lab.id))
  prove calling.has(promise)
  at = calling.find(promise) else return
  call = load.calls[at]
  prove call.lab.id == id and call.wanted == min(promise.samples, promise.daily)
  prove load.share_of(id) >= call.taken

  called = closure.called_for(backup, closed)
  total = backup.promises.sum(it => min(it.samples, it.daily))
  prove called <= total
  if total > backup.spare {
    fewer_callers_get_more(call.wanted, call.taken, backup.spare, called, total)
  }
}

// A share of `spare` among those who have `called` for it is at least its share among all of them.
proof fn fewer_callers_get_more(wanted: Int, taken: Int, spare: Int, called: Int, total: Int) {
  require wanted >= 0 and taken >= 0 and 0 <= spare < total and called <= total
  require if called <= spare { taken == wanted } else { -called < taken * called - spare * wanted }
  claim taken >= wanted * spare / total

  prove wanted * spare < (taken + 1) * total
}
