// What's claimed of a trial. `Outcome.is_right_for` puts it all together.
part of closure

// What the closed labs have been promised by one backup, added together. A lab can't send more than
// it runs, which matters if its daily samples have fallen since it asked.
pub spec fn called_for(backup: Capacity, closed: [Text]) -> Int {
  calling = backup.promises.filter(promise => closed.has(promise.lab.id))
  calling.sum(promise => min(promise.samples, promise.daily))
}

// It has this backup's figures, and calls once on each promise to a closed lab, and on no other.
pub spec fn Load.has_calls_on(self, backup: Capacity, closed: [Text]) -> Bool {
  calling = backup.promises.filter(promise => closed.has(promise.lab.id))

  is_this_backup =
    @backup == backup.lab and @spare == backup.spare and @is_closed == closed.has(backup.lab.id)

  has_each_call = @calls.size == calling.size and every i, call in @calls {
    call.lab == calling[i].lab and call.wanted == min(calling[i].samples, calling[i].daily)
  }

  is_this_backup and has_each_call
}

// It takes no more than it has promised each lab, or has to spare, and nothing if it's closed.
pub spec fn Load.fits(self) -> Bool {
  (every call in @calls { call.taken <= call.wanted })
    and @calls.sum(call => call.taken) <= if @is_closed { 0 } else { @spare }
}

// How a backup is shared before any share is passed on.
pub spec fn Load.is_in_proportion(self, backup: Capacity, closed: [Text]) -> Bool {
  room = if closed.has(backup.lab.id) { 0 } else { backup.spare }
  total = called_for(backup, closed)

  // A closed lab provides nothing, and an open one takes all that it's called on for, or else all
  // that it has to spare.
  is_full = @calls.sum(call => call.taken) == min(room, total)

  // If there isn't room for all, each share is within one sample of proportional.
  is_fair = every call in @calls {
    if total <= room {
      call.taken == call.wanted
    } else {
      -total < call.taken * total - room * call.wanted < total
    }
  }

  @has_calls_on(backup, closed) and is_full and is_fair
}

pub spec fn Load.share_of(self, lab_id: Str) -> Int {
  @calls.filter(call => call.lab.id == lab_id).sum(call => call.taken)
}

pub spec fn sent_out(loads: [Load], lab_id: Str) -> Int { loads.sum(load => load.share_of(lab_id)) }

// These loads are one way in which the closed labs could send out their samples.
pub spec fn are_possible(loads: [Load], capacities: [Capacity], closed: [Text]) -> Bool {
  has_each_load = loads.size == capacities.size
    and every i, backup in capacities { loads[i].has_calls_on(backup, closed) and loads[i].fits() }

  has_each_load and every it in capacities {
    if closed.has(it.lab.id) { sent_out(loads, it.lab.id) <= it.daily }
  }
}

// These loads share each backup in proportion, and would cover no lab for more than this does.
pub spec fn Outcome.improves_on(
  self,
  shared: [Load],
  capacities: [Capacity],
  closed: [Text],
) -> Bool {
  shared.size == capacities.size
    and (every i, backup in capacities { shared[i].is_in_proportion(backup, closed) })
    and every need in @needs {
      need.covered >= min(need.daily, sent_out(shared, need.lab.id))
    }
}

// What a trial has to say of one test.
pub spec fn Outcome.is_right_for(self, capacities: [Capacity], closed: [Text]) -> Bool {
  // No closed lab is left out, and each of its samples is either taken by a backup or uncovered.
  has_each_need = @needs.map(need => (need.lab, need.daily))
    == capacities.filter(it => closed.has(it.lab.id)).map(it => (it.lab, it.daily))
  adds_up = every need in @needs {
    need.covered == sent_out(@loads, need.lab.id) and need.covered + need.uncovered == need.daily
  }

  covers_the_most = every other: List<Load> {
    if are_possible(other, capacities, closed) {
      @needs.sum(need => sent_out(other, need.lab.id)) <= @needs.sum(need => need.covered)
    }
  }

  nobody_loses = any shared: List<Load> { @improves_on(shared, capacities, closed) }

  are_possible(@loads, capacities, closed)
    and has_each_need
    and adds_up
    and covers_the_most
    and nobody_loses
}

// These follow from `is_right_for`, so they ask nothing more of the code. They check the
// specification: if a slip in it allowed one of these harms, this would no longer be proved.
pub proof fn right_outcome_does_no_harm(found: Outcome, capacities: [Capacity], closed: [Text]) {
  require found.is_right_for(capacities, closed)

  // One would be to count on a backup that never agreed, or to spend its room on an open lab.
  claim every i, backup in capacities {
    every call in found.loads[i].calls {
      closed.has(call.lab.id) and any promise in backup.promises {
        promise.lab.id == call.lab.id and call.taken <= min(promise.samples, promise.daily)
      }
    }
  }

  // Others would be to count on a closed or a full lab, or to book samples that don't exist.
  claim every i, backup in capacities {
    found.loads[i].taken() <= if closed.has(backup.lab.id) { 0 } else { backup.spare }
  }

  claim every need in found.needs { need.uncovered >= 0 }
}
