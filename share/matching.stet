// How well one lab is backed up for a test, and whom it should ask next. In each function here,
// `capacities` has every lab in the network that lists the test.
part proofs/firm_cover

import ./closure { Load, Outcome }
import ./network { Capacity, Samples }

// Returns the labs that could stand by for more of `asker`'s samples, with those that have promised
// the least first. Of two that have promised the same, the one with more to spare comes first.
pub fn suggest(asker: Capacity, capacities: [Capacity]) -> List<Capacity> {
  claim is_permutation(result, capacities.filter(other => could_promise_more(other, asker)))
  claim every i in 1..result.size {
    result[i - 1].promises.sum(it => it.samples) <= result[i].promises.sum(it => it.samples)
  }

  claim every i in 1..result.size {
    result[i - 1].promises.sum(it => it.samples) < result[i].promises.sum(it => it.samples)
      or result[i - 1].spare >= result[i].spare
  }

  // The harms would be to suggest a lab that can't help, or to hide a new partner that could.
  claim every other in result { other.lab.id != asker.lab.id and other.spare > 0 }
  claim every other in capacities {
    spec is_new =
      other.lab.id != asker.lab.id and other.promises.all(it => it.lab.id != asker.lab.id)
    if is_new and other.spare > 0 and asker.daily > 0 { result.has(other) }
  }

  var partners = capacities.filter(other => could_promise_more(other, asker))
  partners.sort_by(other => rank(other))
  partners
}

pub fn rank(backup: Capacity) -> (Int, Int) { (backup.promised(), -backup.spare) }

fn could_promise_more(backup: Capacity, asker: Capacity) -> Bool {
  backup.lab.id != asker.lab.id
    and backup.promised_to(asker.lab.id) < largest_promise(backup.spare, asker.daily)
}

// The most that a lab which runs `daily` samples can ask of a backup with this much to `spare`.
pub fn largest_promise(spare: Samples, daily: Samples) -> Int { min(spare, daily) }

// The least that an open backup would take from one lab, whichever others closed with it. That's
// its share if they all did, rounded down, since a trial may round either way.
pub fn firm_share(backup: Capacity, lab_id: Str) -> Int {
  claim result == worst_share(backup, lab_id)

  ours = backup.promises.first_where(promise => promise.lab.id == lab_id)?.usable() else 0
  total = backup.promises.sum(promise => promise.usable())
  if total <= backup.spare { ours } else { ours * backup.spare / total }
}

// The same for proofs, whose sums can't overflow.
spec fn worst_share(backup: Capacity, lab_id: Str) -> Int {
  promise = backup.promises.first_where(it => it.lab.id == lab_id) else return 0
  ours = min(promise.samples, promise.daily)
  total = backup.promises.sum(it => min(it.samples, it.daily))
  if total <= backup.spare { ours } else { ours * backup.spare / total }
}

// A lab's daily samples, in three parts. The `firm` ones have a place at an open backup, whoever
// else closes. The `contested` ones are promised a place, but could lose it to another lab.
pub data Cover { firm: Int, contested: Int, unbacked: Int }

pub fn Cover.daily(self) -> Int { @firm + @contested + @unbacked }

pub fn cover(asker: Capacity, capacities: [Capacity]) -> Cover {
  claim result.firm + result.contested + result.unbacked == asker.daily
  claim result.firm >= 0 and result.contested >= 0 and result.unbacked >= 0
  claim result.firm <= capacities.sum(backup => worst_share(backup, asker.lab.id))

  backed = min(asker.daily, capacities.sum(backup => backup.promised_to(asker.lab.id)))
  firm = min(backed, capacities.sum(backup => firm_share(backup, asker.lab.id)))
  Cover { firm, contested: backed - firm, unbacked: asker.daily - backed }
}
