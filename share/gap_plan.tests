import random
import ./network { capacity, ids_of, relies }

fn plan_of(
  capacities: [Capacity],
  closed: [Text],
  left_out: [Text] = [],
  unstaffed: [Text] = [],
) -> TestPlan {
  plan("Arsenic", capacities, Circumstances { closed, left_out, unstaffed })
}

fn TestPlan.asks(self) -> List<Text> {
  @lines.map(it => "{it.asker.id} asks {it.backup.id} for {it.total} (+{it.adds})")
}

fn TestPlan.marks(self) -> List<Text> {
  @lines.map(line => @mark(line).map(labs => ids_of(labs).join(" ")) else "unmarked")
}

fn TestPlan.why(self) -> List<Text> {
  @reasons.map(it => "{it.samples} {it.cause.name} ({ids_of(it.labs).join(" ")})")
}

fn alder_and_three_backups() -> List<Capacity> {
  alder = capacity("alder", 50, 0)
  cedar = capacity("cedar", 0, 20, [relies(alder, 20)])
  [alder, cedar, capacity("fir", 0, 10), capacity("elm", 0, 25)]
}

test "each backup gives all that it can before the next, unless it's left out" {
  whole = plan_of(alder_and_three_backups(), ["alder"])
  expect whole.asks() == ["alder asks elm for 25 (+25)", "alder asks fir for 5 (+5)"]
  expect whole.marks() == ["unmarked", "unmarked"]
  expect whole.uncovered == 0 and whole.why().is_empty()

  without_elm = plan_of(alder_and_three_backups(), ["alder"], left_out: ["elm"])
  expect without_elm.asks() == ["alder asks fir for 10 (+10)"] and without_elm.uncovered == 20
  expect without_elm.why() == ["20 backup_left_out (elm)"]
}

fn backups_with_promises() -> List<Capacity> {
  (alder, birch) = (capacity("alder", 50, 0), capacity("birch", 30, 0))
  cedar = capacity("cedar", 0, 40, [relies(alder, 35)])
  [alder, birch, cedar, capacity("elm", 0, 30, [relies(birch, 30)])]
}

test "capacity that's promised to nobody goes first, even at a lab that's suggested later" {
  found = plan_of(backups_with_promises(), ["alder"])
  expect found.asks() == ["alder asks elm for 10 (+10)", "alder asks cedar for 40 (+5)"]
  expect found.marks() == ["birch", "unmarked"]
}

test "a mark counts the plan's other lines, and a promise that's more than its lab now runs" {
  oak = capacity("oak", 1, 0)
  elm = capacity("elm", 0, 30, [relies(oak, 11)])
  network = [capacity("alder", 10, 0), capacity("birch", 10, 0), elm, oak]
  expect plan_of(network, ["alder"]).marks() == ["unmarked"]
  expect plan_of(network, ["alder", "birch"]).marks() == ["oak birch", "oak alder"]
}

fn two_gaps_and_one_backup() -> List<Capacity> {
  [capacity("alder", 30, 0), capacity("birch", 30, 0), capacity("elm", 0, 40)]
}

test "two gaps share one backup, and someone has to be able to sign in at both ends" {
  (network, closed) = (two_gaps_and_one_backup(), ["alder", "birch"].map(id => Text(id)))
  both = plan_of(network, closed)
  expect both.asks() == ["alder asks elm for 30 (+30)", "birch asks elm for 10 (+10)"]
  expect both.uncovered == 20 and plan_of(network, closed.reversed()) == both
  expect both.why() == ["20 no_room ()"]

  one = plan_of(network, closed, unstaffed: ["birch"])
  expect one.asks() == ["alder asks elm for 30 (+30)"] and one.uncovered == 30
  expect one.why() == ["30 asker_unstaffed (birch)"]
  neither = plan_of(network, closed, unstaffed: ["birch", "elm"])
  expect neither.lines.is_empty() and neither.uncovered == 60
  expect neither.why() == ["30 asker_unstaffed (birch)", "30 backup_unstaffed (elm)"]
}

fn alder_has_two_backups() -> List<Capacity> {
  alder = capacity("alder", 30, 0)
  [alder, capacity("birch", 30, 0)]
    + ["cedar", "elm"].map(id => capacity(id, 0, 30, [relies(alder, 30)]))
}

test "a lab can move to a backup that's left out, to make room for another" {
  (left_out, asked) = each(("cedar", "elm"), ("elm", "cedar"))
  found = plan_of(alder_has_two_backups(), ["alder", "birch"], left_out: [left_out])
  expect found.asks() == ["birch asks {asked} for 30 (+30)"] and found.uncovered == 0
  expect found.marks() == ["alder"]

  neither = plan_of(alder_has_two_backups(), ["alder", "birch"], left_out: ["cedar", "elm"])
  expect neither.lines.is_empty() and neither.uncovered == 30
}

test "there may be no labs, none closed, or none open" {
  for found in [plan_of([], ["alder"]), plan_of(two_gaps_and_one_backup(), [])] {
    expect found.lines.is_empty() and found.uncovered == 0
  }

  all_closed = plan_of(two_gaps_and_one_backup(), ["alder", "birch", "elm"])
  expect all_closed.lines.is_empty() and all_closed.uncovered == 60
}

// ## Against a plain model

// The most that could be covered if each closed lab could add up to its `allowance` in new
// promises, and each open lab up to its `limit`, from the max-flow min-cut theorem. A cut takes
// each closed lab's daily samples, or else its promises and its allowance, or else its promises and
// each backup's limit.
fn most_covered(network: [Capacity], closed: [Text], allowance: [Int], limit: [Int]) -> Int {
  askers = List.filled_by(network.size, i => i).filter(i => closed.has(network[i].lab.id))
  var least = Int.max_value()
  for choice in 0..Int(3).pow(askers.size) {
    var cut = 0, cut_off = List<Text>(), has_new = false
    for place, i in askers {
      way = choice / Int(3).pow(place) % 3
      if way == 0 { cut += network[i].daily } else { cut_off.push(network[i].lab.id) }
      if way == 1 { cut += allowance[i] }
      if way == 2 and allowance[i] > 0 { has_new = true }
    }

    for i, backup in network {
      if closed.has(backup.lab.id) { continue }
      promised = cut_off.sum(id => backup.promised_to(id))
      cut += min(backup.spare, promised + if has_new { limit[i] } else { 0 })
    }

    least = min(least, cut)
  }

  least
}

fn expect_best_plan(network: [Capacity], given: Circumstances) {
  Circumstances { closed, left_out, unstaffed } = given
  (found, today) = (plan("Arsenic", network, given), closure.outcome(network, closed))
  expect found == plan_of(network, closed.reversed(), left_out.reversed(), unstaffed.reversed())

  gaps = network.map(it => {
    gap = today.needs.first_where(need => need.lab.id == it.lab.id)?.uncovered else 0
    if unstaffed.has(it.lab.id) { 0 } else { gap }
  })

  var after = copy network, gives = List.filled(network.size, 0)
  for a, asker in network {
    theirs = found.lines.filter(line => line.asker == asker.lab)
    expect theirs.sum(line => line.adds) <= gaps[a]
    for line in theirs {
      b = network.find_where(it => it.lab == line.backup) else never
      expect line.adds > 0 and line.total == after[b].promised_to(asker.lab.id) + line.adds
      expect line.total <= min(asker.daily, network[b].spare)
      after[b].promises.retain(promise => promise.lab != asker.lab)
      after[b].promises.insert(0, relies(asker, line.total))
      gives[b] += line.adds
    }
  }

  expect closure.outcome(after, closed).uncovered() == found.uncovered
  expect found.uncovered == today.uncovered() - gives.sum()
  for line in found.lines {
    backup = after.first_where(it => it.lab == line.backup) else never
    others = backup.promises.map(it => copy it.lab.id).filter(id => id != line.asker.id).sorted()
    expect found.mark(line).map(labs => ids_of(labs).sorted())
      == if backup.promised() > backup.spare { some(others) } else { none }
  }

  // The reasons add up, and each is what would be gained if it were gone.
  expect found.reasons.sum(reason => reason.samples) == found.uncovered
  with_all = plan_of(network, closed, unstaffed: unstaffed)
  expect found.uncovered - with_all.uncovered == found.blamed_on(:backup_left_out)
  with_backups_staffed = plan_of(network, closed, unstaffed: unstaffed.filter(id => closed.has(id)))
  expect with_all.uncovered - with_backups_staffed.uncovered == found.blamed_on(:backup_unstaffed)

  // Each backup in turn gives whatever more could be covered if its limit were raised.
  order = List
    .filled_by(network.size, i => i)
    .filter(i => not (closed + left_out + unstaffed).has(network[i].lab.id))
    .sorted_by(i => (network[i].promises.sum(it => it.samples), -network[i].spare))
  var limit = List.filled(network.size, 0), covered = most_covered(network, closed, gaps, limit)
  for is_first_round in [true, false] {
    for i in order {
      so_far = copy limit[i]
      limit[i] = max(0, network[i].spare - if is_first_round { network[i].promised() } else { 0 })
      gain = most_covered(network, closed, gaps, limit) - covered
      limit[i] = so_far + gain
      covered += gain
    }
  }

  expect gives == limit
  for i in order { limit[i] = network[i].spare }
  expect most_covered(network, closed, gaps, limit)
    == today.needs.sum(need => need.daily) - found.uncovered
}

fn TestPlan.blamed_on(self, cause: Cause) -> Int {
  @reasons.first_where(reason => reason.cause == cause)?.samples else 0
}

fn drawn_ids(edit rng: random.Rng, network: [Capacity], one_in: Int) -> List<Text> {
  network.filter(_ => rng.below(one_in) == 0).map(it => copy it.lab.id)
}

// Promises may be above what a lab now runs, and may come from or go to any lab.
test "a plan closes all that it can, in order, and adds just what it gains" (seed: u64) {
  var rng = random.new(seed)
  for most in [3, 40, 1_000_000] {
    bare = List.filled_by(9, i => capacity("{i}", rng.below(most + 1), rng.below(most + 1)))
    network = bare.map(backup => {
      partners = bare.filter(it => it.lab != backup.lab and backup.spare > 0 and rng.below(4) == 0)
      Capacity { ..backup, promises: partners.map(it => relies(it, 1 + rng.below(backup.spare))) }
    })

    closed = network[..4].map(it => copy it.lab.id)
    (left_out, unstaffed) = (drawn_ids(edit rng, network, 4), drawn_ids(edit rng, network, 6))
    expect_best_plan(network, Circumstances { closed, left_out, unstaffed })
  }
}
