// What would become of one test's samples if some labs closed. This works on plain values.
part proofs/loads_as_grids
part specs/right_outcome

import ./network { Capacity, LabCard, Samples }
import ./routing { Grid, Limits }
import ./sharing

// One closed lab's call on a backup.
pub data Call { lab: LabCard, wanted: Samples, taken: Samples }

// All the calls on one lab's capacity.
pub data Load { backup: LabCard, is_closed: Bool, spare: Samples, calls: List<Call> }

pub fn Load.wanted(self) -> Int { @calls.sum(call => call.wanted) }
pub fn Load.taken(self) -> Int { @calls.sum(call => call.taken) }

pub fn Load.taken_from(self, lab_id: Str) -> Int {
  claim result == @share_of(lab_id)

  @calls.sum(call => if call.lab.id == lab_id { call.taken } else { 0 })
}

// One closed lab's samples.
pub data Need { lab: LabCard, daily: Samples, covered: Int, uncovered: Int }

pub data Outcome { needs: List<Need>, loads: List<Load> }

pub fn Outcome.uncovered(self) -> Int { @needs.sum(need => need.uncovered) }

// `capacities` has every lab that lists the test, and `closed` the ids of the labs that are closed.
pub fn outcome(capacities: [Capacity], closed: [Text]) -> Outcome {
  proved require network.has_no_repeats(capacities)
  claim result.is_right_for(capacities, closed)

  askers = capacities.filter(it => closed.has(it.lab.id))
  shared = capacities.map(backup => load_on(backup, closed))
  loads = pass_on(shared, askers)
  found = Outcome { needs: askers.map(asker => need_of(asker, loads)), loads }
  proof best_rerouting_is_right(found, shared, capacities, closed)
  found
}

// Shares one backup in proportion to its promises, as if the closed labs had no other.
pub fn load_on(backup: Capacity, closed: [Text]) -> Load {
  claim result.is_in_proportion(backup, closed) and result.fits()
  claim every call in result.calls { closed.has(call.lab.id) }
  claim every call in result.calls {
    any promise in backup.promises {
      promise.lab.id == call.lab.id and call.taken <= min(promise.samples, promise.daily)
    }
  }

  is_closed = closed.has(backup.lab.id)
  calling = backup.promises.filter(promise => closed.has(promise.lab.id))
  wants = calling.map(promise => promise.usable())
  shares = sharing.share_out(if is_closed { 0 } else { backup.spare }, wants)
  calls = List.filled_by(calling.size, i => Call {
    lab: calling[i].lab,
    wanted: wants[i],
    taken: shares[i],
  })

  Load { backup: backup.lab, is_closed, spare: backup.spare, calls }
}

// Gives the same calls, with each share that isn't needed passed on to a lab that can use it.
fn pass_on(shared: [Load], askers: [Capacity]) -> List<Load> {
  proved require askers.all_distinct(it => it.lab.id)
  proved require every load in shared { load.fits() and load.calls.all_distinct(it => it.lab.id) }
  claim are_best_rerouting(result, shared, askers)

  (limits, shares) = (limits_of(shared, askers), grid_of(shared, askers))
  proof grid_follows_loads(shared, shared, askers, limits, shares)
  sent = limits.best_from(shares)
  loads = List.filled_by(shared.size, i => shared[i].taking(sent[i], askers))
  proof loads_follow_grid(loads, shared, askers, limits, sent)
  prove every other: List<Load> {
    if are_rerouted(other, shared, askers) {
      askers.sum(it => sent_out(other, it.lab.id)) <= limits.total_cover(sent)
    }
  } by {
    grid_follows_loads(other, shared, askers, limits, grid_of(other, askers))
  }

  loads
}

// A trial as a routing, with a row for each lab in `capacities`.
pub fn Outcome.as_routing(self, capacities: [Capacity], closed: [Text]) -> (Limits, Grid) {
  proved require network.has_no_repeats(capacities) and are_possible(@loads, capacities, closed)
  claim result.0.suit_backups(result.1)

  askers = capacities.filter(it => closed.has(it.lab.id))
  (limits, sent) = (limits_of(@loads, askers), grid_of(@loads, askers))
  proof grid_follows_loads(@loads, @loads, askers, limits, sent)
  (limits, sent)
}

fn limits_of(loads: [Load], askers: [Capacity]) -> Limits {
  claim are_limits_of(result, loads, askers)

  Limits {
    daily: askers.map(asker => asker.daily),
    room: loads.map(load => if load.is_closed { 0 } else { load.spare }),
    promised: loads.map(load => askers.map(asker => load.call_from(asker.lab.id)?.wanted else 0)),
  }
}

fn grid_of(loads: [Load], askers: [Capacity]) -> Grid {
  claim result.size == loads.size and every i, load in loads { load.has_row(result[i], askers) }

  loads.map(load => askers.map(asker => load.call_from(asker.lab.id)?.taken else 0))
}

fn Load.call_from(self, lab_id: Str) -> read Call? {
  @calls.first_where(call => call.lab.id == lab_id)
}

fn Load.taking(self, row: [Samples], askers: [Capacity]) -> Load {
  proved require row.size == askers.size and askers.all_distinct(it => it.lab.id)
  claim result.has_calls_of(self) and result.takes_from(row, askers)

  calls = @calls.map(call => {
    at = askers.find_where(it => it.lab.id == call.lab.id) else panic("both labs list the test")
    Call { ..call, taken: row[at] }
  })

  Load { ..self, calls }
}

fn need_of(closed: Capacity, loads: [Load]) -> Need {
  covered = loads.sum(load => load.taken_from(closed.lab.id))
  Need { lab: closed.lab, daily: closed.daily, covered, uncovered: closed.daily - covered }
}
