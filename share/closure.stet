// What would become of one test's samples if some labs closed. This works on plain values.
part proofs/loads_as_grids

import ./network { Capacity, LabCard, Samples }
import ./routing { Grid, Limits }
import ./sharing

// One closed lab's call on a backup.
pub data Call { lab: LabCard, wanted: Samples, taken: Samples }

// All the calls on one lab's capacity.
pub data Load { backup: LabCard, is_closed: Bool, spare: Samples, calls: List<Call> }

pub fn Load.wanted(self) -> Int { @calls.sum(call => call.wanted) }
pub fn Load.taken(self) -> Int { @calls.sum(call => call.taken) }

pub spec fn Load.share_of(self, lab_id: Str) -> Int {
  @calls.filter(call => call.lab.id == lab_id).sum(call => call.taken)
}

pub fn Load.taken_from(self, lab_id: Str) -> Int {
  claim result == @share_of(lab_id)

  @calls.sum(call => if call.lab.id == lab_id { call.taken } else { 0 })
}

// One closed lab's samples.
pub data Need { lab: LabCard, daily: Samples, covered: Int, uncovered: Int }

pub data Outcome { needs: List<Need>, loads: List<Load> }

pub fn Outcome.uncovered(self) -> Int { @needs.sum(need => need.uncovered) }

// What the closed labs have been promised by one backup, added together. A lab can't send more than
// it runs, which matters if its daily samples have fallen since it asked.
pub spec fn called_for(backup: Capacity, closed: [Text]) -> Int {
  calling = backup.promises.filter(promise => closed.has(promise.lab.id))
  calling.sum(promise => min(promise.samples, promise.daily))
}

// It has this backup's figures, and calls once on each promise to a closed lab, and on no other.
pub spec fn Load.has_calls_on(self, backup: Capacity, closed: [Text]) -> Bool {
  calling = backup.promises.filter(promise => closed.has(promise.lab.id))

  is_this_backup =
    @backup == backup.lab and @spare == backup.spare and @is_closed == closed.has(backup.lab.id)

  has_each_call = @calls.size == calling.size and every i, call in @calls {
    call.lab == calling[i].lab and call.wanted == min(calling[i].samples, calling[i].daily)
  }

  is_this_backup and has_each_call
}

// It takes no more than it has promised each lab, or has to spare, and nothing if it's closed.
pub spec fn Load.fits(self) -> Bool {
  (every call in @calls { call.taken <= call.wanted })
    and @calls.sum(call => call.taken) <= if @is_closed { 0 } else { @spare }
}

// How a backup is shared before any share is passed on.
pub spec fn Load.is_in_proportion(self, backup: Capacity, closed: [Text]) -> Bool {
  room = if closed.has(backup.lab.id) { 0 } else { backup.spare }
  total = called_for(backup, closed)

  // A closed lab provides nothing, and an open one takes all that it's called on for, or else all
  // that it has to spare.
  is_full = @calls.sum(call => call.taken) == min(room, total)

  // If there isn't room for all, each share is within one sample of proportional.
  is_fair = every call in @calls {
    if total <= room {
      call.taken == call.wanted
    } else {
      -total < call.taken * total - room * call.wanted < total
    }
  }

  @has_calls_on(backup, closed) and is_full and is_fair
}

pub spec fn sent_out(loads: [Load], lab_id: Str) -> Int { loads.sum(load => load.share_of(lab_id)) }

// These loads are one way in which the closed labs could send out their samples.
pub spec fn are_possible(loads: [Load], capacities: [Capacity], closed: [Text]) -> Bool {
  has_each_load = loads.size == capacities.size
    and every i, backup in capacities { loads[i].has_calls_on(backup, closed) and loads[i].fits() }

  has_each_load and every it in capacities {
    if closed.has(it.lab.id) { sent_out(loads, it.lab.id) <= it.daily }
  }
}

// These loads share each backup in proportion, and would cover no lab for more than this does.
pub spec fn Outcome.improves_on(
  self,
  shared: [Load],
  capacities: [Capacity],
  closed: [Text],
) -> Bool {
  shared.size == capacities.size
    and (every i, backup in capacities { shared[i].is_in_proportion(backup, closed) })
    and every need in @needs {
      need.covered >= min(need.daily, sent_out(shared, need.lab.id))
    }
}

// What a trial has to say of one test.
pub spec fn Outcome.is_right_for(self, capacities: [Capacity], closed: [Text]) -> Bool {
  // No closed lab is left out, and each of its samples is either taken by a backup or uncovered.
  has_each_need = @needs.map(need => (need.lab, need.daily))
    == capacities.filter(it => closed.has(it.lab.id)).map(it => (it.lab, it.daily))
  adds_up = every need in @needs {
    need.covered == sent_out(@loads, need.lab.id) and need.covered + need.uncovered == need.daily
  }

  covers_the_most = every other: List<Load> {
    if are_possible(other, capacities, closed) {
      @needs.sum(need => sent_out(other, need.lab.id)) <= @needs.sum(need => need.covered)
    }
  }

  nobody_loses = any shared: List<Load> { @improves_on(shared, capacities, closed) }

  are_possible(@loads, capacities, closed)
    and has_each_need
    and adds_up
    and covers_the_most
    and nobody_loses
}

// `capacities` has every lab that lists the test, and `closed` the ids of the labs that are closed.
pub fn outcome(capacities: [Capacity], closed: [Text]) -> Outcome {
  proved require network.has_no_repeats(capacities)
  claim result.is_right_for(capacities, closed)

  // One harm would be to tell a lab that it's covered by someone who never agreed to that.
  claim every i, backup in capacities {
    every call in result.loads[i].calls {
      any promise in backup.promises {
        promise.lab.id == call.lab.id and call.taken <= min(promise.samples, promise.daily)
      }
    }
  }

  // Others would be to count on a closed or a full lab, to spend a backup's room on an open one, or
  // to book samples that don't exist.
  claim every i, backup in capacities {
    result.loads[i].taken() <= if closed.has(backup.lab.id) { 0 } else { backup.spare }
  }

  claim every load in result.loads {
    every call in load.calls { closed.has(call.lab.id) }
  }

  claim every need in result.needs { need.uncovered >= 0 }

  askers = capacities.filter(it => closed.has(it.lab.id))
  shared = capacities.map(backup => load_on(backup, closed))
  loads = pass_on(shared, askers)
  found = Outcome { needs: askers.map(asker => need_of(asker, loads)), loads }
  proof best_rerouting_is_right(found, shared, capacities, closed)
  proof calls_were_promised(found.loads, capacities, closed)
  found
}

// Shares one backup in proportion to its promises, as if the closed labs had no other.
pub fn load_on(backup: Capacity, closed: [Text]) -> Load {
  claim result.is_in_proportion(backup, closed) and result.fits()
  claim every call in result.calls { closed.has(call.lab.id) }
  claim every call in result.calls {
    any promise in backup.promises {
      promise.lab.id == call.lab.id and call.taken <= min(promise.samples, promise.daily)
    }
  }

  is_closed = closed.has(backup.lab.id)
  calling = backup.promises.filter(promise => closed.has(promise.lab.id))
  wants = calling.map(promise => promise.usable())
  shares = sharing.share_out(if is_closed { 0 } else { backup.spare }, wants)
  calls = List.filled_by(calling.size, i => Call {
    lab: calling[i].lab,
    wanted: wants[i],
    taken: shares[i],
  })

  Load { backup: backup.lab, is_closed, spare: backup.spare, calls }
}

// Gives the same calls, with each share that isn't needed passed on to a lab that can use it.
fn pass_on(shared: [Load], askers: [Capacity]) -> List<Load> {
  proved require askers.all_distinct(it => it.lab.id)
  proved require every load in shared { load.fits() and load.calls.all_distinct(it => it.lab.id) }
  claim are_best_rerouting(result, shared, askers)

  (limits, shares) = (limits_of(shared, askers), grid_of(shared, askers))
  proof grid_follows_loads(shared, shared, askers, limits, shares)
  sent = limits.best_from(shares)
  loads = List.filled_by(shared.size, i => shared[i].taking(sent[i], askers))
  proof loads_follow_grid(loads, shared, askers, limits, sent)
  prove every other: List<Load> {
    if are_rerouted(other, shared, askers) {
      askers.sum(it => sent_out(other, it.lab.id)) <= limits.total_cover(sent)
    }
  } by {
    grid_follows_loads(other, shared, askers, limits, grid_of(other, askers))
  }

  loads
}

// A trial as a routing, with a row for each lab in `capacities`.
pub fn Outcome.as_routing(self, capacities: [Capacity], closed: [Text]) -> (Limits, Grid) {
  proved require network.has_no_repeats(capacities) and are_possible(@loads, capacities, closed)
  claim result.0.suit_backups(result.1)

  askers = capacities.filter(it => closed.has(it.lab.id))
  (limits, sent) = (limits_of(@loads, askers), grid_of(@loads, askers))
  proof grid_follows_loads(@loads, @loads, askers, limits, sent)
  (limits, sent)
}

fn limits_of(loads: [Load], askers: [Capacity]) -> Limits {
  claim are_limits_of(result, loads, askers)

  Limits {
    daily: askers.map(asker => asker.daily),
    room: loads.map(load => if load.is_closed { 0 } else { load.spare }),
    promised: loads.map(load => askers.map(asker => load.call_from(asker.lab.id)?.wanted else 0)),
  }
}

fn grid_of(loads: [Load], askers: [Capacity]) -> Grid {
  claim result.size == loads.size and every i, load in loads { load.has_row(result[i], askers) }

  loads.map(load => askers.map(asker => load.call_from(asker.lab.id)?.taken else 0))
}

fn Load.call_from(self, lab_id: Str) -> read Call? {
  @calls.first_where(call => call.lab.id == lab_id)
}

fn Load.taking(self, row: [Samples], askers: [Capacity]) -> Load {
  proved require row.size == askers.size and askers.all_distinct(it => it.lab.id)
  claim result.has_calls_of(self) and result.takes_from(row, askers)

  calls = @calls.map(call => {
    at = askers.find_where(it => it.lab.id == call.lab.id) else panic("both labs list the test")
    Call { ..call, taken: row[at] }
  })

  Load { ..self, calls }
}

fn need_of(closed: Capacity, loads: [Load]) -> Need {
  covered = loads.sum(load => load.taken_from(closed.lab.id))
  Need { lab: closed.lab, daily: closed.daily, covered, uncovered: closed.daily - covered }
}
