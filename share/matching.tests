import ./closure { DrawnLab, network_of }
import ./network { capacity, relies }

fn suggested(asker: Capacity, others: [Capacity]) -> List<Text> {
  suggest(asker, [copy asker] + others).map(partner => copy partner.lab.id)
}

test "the least promised come first, whatever their size, and a tie goes to the roomier" {
  (alder, elm) = (capacity("alder", 40, 99), capacity("elm", 90, 0))
  others = [
    capacity("huge", 0, 900, [relies(elm, 30)]),
    capacity("small", 0, 5),
    capacity("twice", 0, 50, [relies(elm, 20), relies(alder, 15)]),
    capacity("full", 0, 10, [relies(elm, 10)]),
    capacity("roomy", 0, 60),
  ]

  expect suggested(alder, others) == ["roomy", "small", "full", "huge", "twice"]
}

test "a lab that has no more to offer isn't suggested" {
  alder = capacity("alder", 40, 99)
  others = [
    capacity("no room", 50, 0),
    capacity("all it has", 0, 25, [relies(alder, 25)]),
    capacity("all we run", 0, 90, [relies(alder, 40)]),
  ]

  expect suggested(alder, others).is_empty()
  expect suggested(capacity("idle", 0, 0), [capacity("roomy", 0, 60)]).is_empty()
}

test "cover is firm only as far as it would survive the other labs closing too" {
  (alder, cedar) = (capacity("alder", 50, 0), capacity("cedar", 20, 0))
  birch = capacity("birch", 0, 40, [relies(alder, 30), relies(cedar, 20)])
  elm = capacity("elm", 0, 90, [relies(alder, 5), relies(cedar, 3)])
  expect cover(alder, [birch, elm]) == Cover { firm: 29, contested: 6, unbacked: 15 }
  expect cover(cedar, [birch, elm]) == Cover { firm: 19, contested: 1, unbacked: 0 }
  expect cover(alder, []) == Cover { firm: 0, contested: 0, unbacked: 50 }
}

test "a share that a trial rounds up isn't called firm" {
  askers = ["alder", "cedar", "elm"].map(id => capacity(id, 10, 0))
  birch = capacity("birch", 0, 10, askers.map(asker => relies(asker, 10)))
  expect askers.map(asker => firm_share(birch, asker.lab.id)) == [3, 3, 3]
}

test "no trial gives a lab less than its firm share of an open backup" (labs: [DrawnLab; 5]) {
  network = network_of(labs)
  closed =
    network.filter(it => labs[it.lab.id.to_int() else never].is_closed).map(it => copy it.lab.id)
  for backup in network.filter(it => not closed.has(it.lab.id)) {
    load = closure.load_on(backup, closed)
    for id in closed { expect load.taken_from(id) >= firm_share(backup, id) }
  }
}
