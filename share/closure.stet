// What would become of one test's samples if some labs closed. This works on plain values.
import ./network { Capacity, LabCard, Samples }
import ./sharing

// One closed lab's call on a backup.
pub data Call { lab: LabCard, wanted: Samples, taken: Samples }

// All the calls on one lab's capacity.
pub data Load { backup: LabCard, is_closed: Bool, spare: Samples, calls: List<Call> }

pub fn Load.wanted(self) -> Int { @calls.sum(call => call.wanted) }
pub fn Load.taken(self) -> Int { @calls.sum(call => call.taken) }

pub fn Load.taken_from(self, lab_id: Str) -> Int {
  claim result == @calls.filter(call => call.lab.id == lab_id).sum(call => call.taken)

  @calls.sum(call => if call.lab.id == lab_id { call.taken } else { 0 })
}

// One closed lab's samples.
pub data Need { lab: LabCard, daily: Samples, covered: Int, uncovered: Int }

pub data Outcome { needs: List<Need>, loads: List<Load> }

// What the closed labs have been promised by one backup, added together. A lab can't send more than
// it runs, which matters if its daily samples have fallen since it asked.
spec fn called_for(backup: Capacity, closed: [Text]) -> Int {
  calling = backup.promises.filter(promise => closed.has(promise.lab.id))
  calling.sum(promise => min(promise.samples, promise.daily))
}

// `capacities` has every lab that lists the test, and `closed` the ids of the labs that are closed.
pub fn outcome(capacities: [Capacity], closed: [Text]) -> Outcome {
  // A closed lab provides nothing, and an open one takes all that it's called on for, or else all
  // that it has to spare.
  claim result.loads.size == capacities.size
  claim every i, backup in capacities {
    result.loads[i].taken()
      == if closed.has(backup.lab.id) { 0 } else { min(backup.spare, called_for(backup, closed)) }
  }

  // No closed lab is left out, and each of its samples is either taken by a backup or uncovered.
  claim result.needs.map(need => (need.lab.id, need.daily))
    == capacities.filter(it => closed.has(it.lab.id)).map(it => (it.lab.id, it.daily))
  claim every need in result.needs {
    need.covered == min(need.daily, result.loads.sum(load => load.taken_from(need.lab.id)))
      and need.covered + need.uncovered == need.daily
  }

  // The harm would be to tell a lab that it's covered by someone who never agreed to that.
  claim every i, backup in capacities {
    every call in result.loads[i].calls {
      any promise in backup.promises {
        promise.lab.id == call.lab.id and call.taken <= min(promise.samples, promise.daily)
      }
    }
  }

  loads = capacities.map(backup => load_on(backup, closed))
  needs = capacities.filter(it => closed.has(it.lab.id)).map(it => need_of(it, loads))
  Outcome { needs, loads }
}

pub fn load_on(backup: Capacity, closed: [Text]) -> Load {
  claim result.taken()
    == if closed.has(backup.lab.id) { 0 } else { min(backup.spare, called_for(backup, closed)) }
  claim every call in result.calls {
    any promise in backup.promises {
      promise.lab.id == call.lab.id and call.taken <= min(promise.samples, promise.daily)
    }
  }

  is_closed = closed.has(backup.lab.id)
  calling = backup.promises.filter(promise => closed.has(promise.lab.id))
  wants = calling.map(promise => promise.usable())
  shares = sharing.share_out(if is_closed { 0 } else { backup.spare }, wants)
  calls = List.filled_by(calling.size, i => Call {
    lab: calling[i].lab,
    wanted: wants[i],
    taken: shares[i],
  })

  Load { backup: backup.lab, is_closed, spare: backup.spare, calls }
}

fn need_of(closed: Capacity, loads: [Load]) -> Need {
  covered = min(closed.daily, loads.sum(load => load.taken_from(closed.lab.id)))
  Need { lab: closed.lab, daily: closed.daily, covered, uncovered: closed.daily - covered }
}
