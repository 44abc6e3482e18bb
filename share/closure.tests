import random
import ./network { capacity, relies }

fn uncovered(capacities: [Capacity], closed: [Text]) -> List<Text> {
  outcome(capacities, closed).needs.map(need => "{need.lab.id} {need.uncovered}")
}

// Alder and Cedar are each fully covered by Birch, as long as only one of them closes.
fn both_count_on_birch() -> List<Capacity> {
  (alder, cedar) = (capacity("alder", 30, 0), capacity("cedar", 20, 0))
  birch = capacity("birch", 5, 40, [relies(alder, 30), relies(cedar, 20)])
  [alder, birch, cedar]
}

test "a lab that closes alone gets all that it was promised" {
  expect uncovered(both_count_on_birch(), ["alder"]) == ["alder 0"]
  expect uncovered(both_count_on_birch(), ["cedar"]) == ["cedar 0"]
}

test "promises to two closed labs are added together against the same capacity" {
  expect uncovered(both_count_on_birch(), ["cedar", "alder"]) == ["alder 6", "cedar 4"]
}

test "each closed lab's promise is called on once, and the shares follow the promises" {
  (alder, cedar, elm) = (capacity("alder", 90, 0), capacity("cedar", 10, 0), capacity("elm", 9, 0))
  birch = capacity("birch", 0, 30, [relies(alder, 30), relies(elm, 9), relies(cedar, 25)])
  calls = load_on(birch, ["cedar", "alder", "cedar"]).calls
  expect calls.map(call => "{call.lab.id} {call.taken} of {call.wanted}")
    == ["alder 22 of 30", "cedar 8 of 10"]
}

test "a closed lab provides nothing" {
  expect uncovered(both_count_on_birch(), ["alder", "birch"]) == ["alder 30", "birch 5"]
}

test "closing no lab, an unknown lab or one lab twice adds nothing" {
  expect uncovered(both_count_on_birch(), []).is_empty()
  expect uncovered(both_count_on_birch(), ["elm", "alder", "alder"]) == ["alder 0"]
  expect uncovered([], ["alder"]).is_empty()
}

test "a promise counts for no more than the lab now runs" {
  (alder, cedar) = (capacity("alder", 10, 0), capacity("cedar", 30, 0))
  birch = capacity("birch", 0, 40, [relies(alder, 40), relies(cedar, 30)])
  expect uncovered([alder, birch, cedar], ["alder", "cedar"]) == ["alder 0", "cedar 0"]
}

test "one lab's surplus doesn't hide another's gap" {
  (alder, cedar) = (capacity("alder", 10, 0), capacity("cedar", 30, 0))
  backups = ["birch", "elm"].map(id => capacity(id, 0, 90, [relies(alder, 10)]))
  expect uncovered([alder, cedar] + backups, ["alder", "cedar"]) == ["alder 0", "cedar 30"]
}

// ## Against a plain model

pub type Few = Int where 0 <= it <= 12
pub data DrawnLab { daily: Few, spare: Few, is_closed: Bool, promised: [Few; 5] }

pub fn network_of(labs: [DrawnLab]) -> List<Capacity> {
  bare = List.filled_by(labs.size, i => capacity("{i}", labs[i].daily, labs[i].spare))
  var network = copy bare
  for backup, lab in labs {
    for asker, promised in lab.promised {
      samples = min(promised, lab.spare)
      if asker != backup and samples > 0 {
        network[backup].promises.push(relies(bare[asker], samples))
      }
    }
  }

  network
}

// The samples that backups take from one lab, with no rounding.
fn exact_share(labs: [DrawnLab], asker: Int) -> F64 {
  var share = 0.0
  for backup, lab in labs {
    if lab.is_closed { continue }
    var total = 0, own = 0
    for other in 0..labs.size {
      if other == backup or not labs[other].is_closed { continue }
      sent = min(min(lab.promised[other], lab.spare), labs[other].daily)
      total += sent
      if other == asker { own = sent }
    }

    share += if total > lab.spare { F64(own * lab.spare) / F64(total) } else { F64(own) }
  }

  share
}

test "cover is at least in proportion, and within the open labs' room" (labs: [DrawnLab; 5]) {
  closed = List.filled_by(5, i => "{i}").filter(id => labs[id.to_int() else never].is_closed)
  found = outcome(network_of(labs), closed)
  for need in found.needs {
    exact = min(F64(need.daily), exact_share(labs, need.lab.id.to_int() else never))

    // Only a backup that's called on for too much rounds, and by less than one sample.
    rounding = found.loads.count(load => not load.is_closed and load.wanted() > load.spare)
    expect exact - F64(need.covered) <= F64(rounding)
  }

  expect found.needs.size == closed.size
  expect found.needs.sum(need => need.covered)
    <= labs.sum(lab => if lab.is_closed { 0 } else { lab.spare })
}

// The samples that sharing each backup in proportion covers for one lab. A share ends where the
// running total of the promises does, once that's scaled to the spare capacity and rounded down.
fn cover_in_proportion(network: [Capacity], closed: [Text], asker: Capacity) -> Int {
  var shares = 0
  for backup in network.filter(it => not closed.has(it.lab.id)) {
    calling = backup.promises.filter(it => closed.has(it.lab.id))
    at = calling.find_where(it => it.lab.id == asker.lab.id) else continue
    wants = calling.map(it => Int(min(it.samples, it.daily)))
    whole = max(1, max(wants.sum(), backup.spare))
    shares += wants[..at + 1].sum() * backup.spare / whole
      - wants[..at].sum() * backup.spare / whole
  }

  min(asker.daily, shares)
}

// A group of closed labs is short by whatever it runs beyond all that its backups could take from
// it. By the max-flow min-cut theorem, the worst group's shortage is the least that's uncovered.
fn least_uncovered(network: [Capacity], closed: [Text]) -> Int {
  open = network.filter(it => not closed.has(it.lab.id))
  var groups: List<List<Capacity>> = [[]]
  for lab in network.filter(it => closed.has(it.lab.id)) {
    groups += groups.map(group => group + [copy lab])
  }

  shortages = groups.map(group => {
    group.sum(lab => Int(lab.daily))
      - open.sum(backup => min(backup.spare, group.sum(lab => backup.promised_to(lab.lab.id))))
  })

  shortages.max() else never
}

fn expect_best_outcome(network: [Capacity], closed: [Text]) {
  found = outcome(network, closed)
  for i, backup in network {
    expect found.loads[i].taken() <= if closed.has(backup.lab.id) { 0 } else { backup.spare }
    for id in closed {
      expect found.loads[i].taken_from(id) <= backup.promised_to(id)
    }
  }

  for i, asker in network.filter(it => closed.has(it.lab.id)) {
    sent = found.loads.sum(load => load.taken_from(asker.lab.id))
    expect cover_in_proportion(network, closed, asker) <= sent <= asker.daily
    expect found.needs[i].covered == sent and found.needs[i].uncovered == asker.daily - sent
  }

  expect found.needs.sum(need => need.uncovered) == least_uncovered(network, closed)
  expect outcome(network, closed.reversed()) == found
}

test "a trial covers all that it can, and sends only samples that exist" (labs: [DrawnLab; 5]) {
  closed = List.filled_by(5, i => "{i}").filter(id => labs[id.to_int() else never].is_closed)
  expect_best_outcome(network_of(labs), closed)
}

// Five labs seldom make a long chain of backups, so this has six that close and six that don't.
test "so does a trial with more labs, and figures of any size" (seed: u64) {
  var rng = random.new(seed)
  for most in [3, 40, 1_000_000] {
    askers = List.filled_by(6, i => capacity("closed {i}", rng.below(most + 1), 0))
    backups = List.filled_by(6, i => {
      spare = 1 + rng.below(most)
      partners = askers.filter(_ => rng.below(2) == 0)
      capacity("open {i}", 0, spare, partners.map(it => relies(it, 1 + rng.below(spare))))
    })

    expect_best_outcome(askers + backups, askers.map(it => copy it.lab.id))
  }
}
