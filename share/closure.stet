// What would become of one test's samples if some labs closed. This works on plain values.
import ./network { Capacity, LabCard, Samples }
import ./sharing

// One closed lab's call on a backup.
pub data Call { lab: LabCard, wanted: Samples, taken: Samples }

// All the calls on one lab's capacity.
pub data Load { backup: LabCard, is_closed: Bool, spare: Samples, calls: List<Call> }

pub fn Load.wanted(self) -> Int { @calls.sum(call => call.wanted) }
pub fn Load.taken(self) -> Int { @calls.sum(call => call.taken) }

pub spec fn Load.share_of(self, lab_id: Str) -> Int {
  @calls.filter(call => call.lab.id == lab_id).sum(call => call.taken)
}

pub fn Load.taken_from(self, lab_id: Str) -> Int {
  claim result == @share_of(lab_id)

  @calls.sum(call => if call.lab.id == lab_id { call.taken } else { 0 })
}

// One closed lab's samples.
pub data Need { lab: LabCard, daily: Samples, covered: Int, uncovered: Int }

pub data Outcome { needs: List<Need>, loads: List<Load> }

// What the closed labs have been promised by one backup, added together. A lab can't send more than
// it runs, which matters if its daily samples have fallen since it asked.
pub spec fn called_for(backup: Capacity, closed: [Text]) -> Int {
  calling = backup.promises.filter(promise => closed.has(promise.lab.id))
  calling.sum(promise => min(promise.samples, promise.daily))
}

// What a trial has to say of one backup.
pub spec fn Load.is_right_for(self, backup: Capacity, closed: [Text]) -> Bool {
  room = if closed.has(backup.lab.id) { 0 } else { backup.spare }
  total = called_for(backup, closed)
  calling = backup.promises.filter(promise => closed.has(promise.lab.id))

  is_this_backup =
    @backup == backup.lab and @spare == backup.spare and @is_closed == closed.has(backup.lab.id)

  // Each promise to a closed lab is called on once, and no other is.
  has_each_call = @calls.size == calling.size and every i, call in @calls {
    call.lab == calling[i].lab and call.wanted == min(calling[i].samples, calling[i].daily)
  }

  // A closed lab provides nothing, and an open one takes all that it's called on for, or else all
  // that it has to spare.
  is_full = @calls.sum(call => call.taken) == min(room, total)

  // If there isn't room for all, each share is within one sample of proportional.
  is_fair = every call in @calls {
    if total <= room {
      call.taken == call.wanted
    } else {
      -total < call.taken * total - room * call.wanted < total
    }
  }

  is_this_backup and has_each_call and is_full and is_fair
}

// What a trial has to say of one test.
pub spec fn Outcome.is_right_for(self, capacities: [Capacity], closed: [Text]) -> Bool {
  has_each_load = @loads.size == capacities.size
    and every i, backup in capacities { @loads[i].is_right_for(backup, closed) }

  // No closed lab is left out, and each of its samples is either taken by a backup or uncovered.
  has_each_need = @needs.map(need => (need.lab, need.daily))
    == capacities.filter(it => closed.has(it.lab.id)).map(it => (it.lab, it.daily))
  adds_up = every need in @needs {
    need.covered == min(need.daily, @loads.sum(load => load.share_of(need.lab.id)))
      and need.covered + need.uncovered == need.daily
  }

  has_each_load and has_each_need and adds_up
}

// `capacities` has every lab that lists the test, and `closed` the ids of the labs that are closed.
pub fn outcome(capacities: [Capacity], closed: [Text]) -> Outcome {
  claim result.is_right_for(capacities, closed)

  // One harm would be to tell a lab that it's covered by someone who never agreed to that.
  claim every i, backup in capacities {
    every call in result.loads[i].calls {
      any promise in backup.promises {
        promise.lab.id == call.lab.id and call.taken <= min(promise.samples, promise.daily)
      }
    }
  }

  // Others would be to count on a closed or a full lab, or to spend a backup's room on an open one.
  claim every i, backup in capacities {
    result.loads[i].taken()
      == if closed.has(backup.lab.id) { 0 } else { min(backup.spare, called_for(backup, closed)) }
  }

  claim every load in result.loads {
    every call in load.calls { closed.has(call.lab.id) }
  }

  loads = capacities.map(backup => load_on(backup, closed))
  needs = capacities.filter(it => closed.has(it.lab.id)).map(it => need_of(it, loads))
  Outcome { needs, loads }
}

pub fn load_on(backup: Capacity, closed: [Text]) -> Load {
  claim result.is_right_for(backup, closed)
  claim every call in result.calls { closed.has(call.lab.id) }
  claim every call in result.calls {
    any promise in backup.promises {
      promise.lab.id == call.lab.id and call.taken <= min(promise.samples, promise.daily)
    }
  }

  is_closed = closed.has(backup.lab.id)
  calling = backup.promises.filter(promise => closed.has(promise.lab.id))
  wants = calling.map(promise => promise.usable())
  shares = sharing.share_out(if is_closed { 0 } else { backup.spare }, wants)
  calls = List.filled_by(calling.size, i => Call {
    lab: calling[i].lab,
    wanted: wants[i],
    taken: shares[i],
  })

  Load { backup: backup.lab, is_closed, spare: backup.spare, calls }
}

fn need_of(closed: Capacity, loads: [Load]) -> Need {
  covered = min(closed.daily, loads.sum(load => load.taken_from(closed.lab.id)))
  Need { lab: closed.lab, daily: closed.daily, covered, uncovered: closed.daily - covered }
}
