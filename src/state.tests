// These tests break each rule in rules.stet on purpose. The mutations never do, so nothing else
// would notice if a rule were weakened or removed.
import ./labs { details_of }
import ./rows { Figures, LabStatus }
import ../share/network { Samples }

// Ann works at Alder, Bo at Birch and Cy at Cedar. Di has asked to join Birch. Coco is the
// coordinator. Birch has 30 to spare, has promised Cedar 20, and has been asked by Alder for 30.
fn sample_state() -> State {
  var sample = State {}
  for (user_id, lab_id) in [("ann", "alder"), ("bo", "birch"), ("cy", "cedar")] {
    sample.labs.insert(lab_id, lab_that_is(:admitted, lab_id))
    sample.listings.insert((lab_id, "lead"), listing())
    sample.seats.insert(user_id, seat_at(lab_id))
  }

  sample.seats.insert("di", seat_at("birch", is_confirmed: false))
  sample.promises.insert(on_birch("cedar"), promise(20))
  sample.requests.insert(on_birch("alder"), request(30))
  sample.add_event("1", event("alder"))
  sample
}

fn event(asker_id: Str) -> Event {
  Event {
    kind: :asked,
    pairing: on_birch(asker_id),
    samples: 30,
    note: "",
    side: :asker,
    user_id: "ann",
    at: Moment.epoch(),
  }
}

fn on_birch(asker_id: Str) -> Pairing { Pairing { backup_id: "birch", test: "lead", asker_id } }
fn promise(samples: SomeSamples) -> Promise { Promise { samples, since: Moment.epoch() } }
fn request(samples: SomeSamples) -> Request { Request { id: "1", samples, at: Moment.epoch() } }

fn lab_that_is(status: LabStatus, id: Str) -> Lab { Lab { details: details_of(id), status } }

fn listing(spare: Samples = 30) -> Listing {
  Listing { figures: Figures { daily: 40, spare }, updated: Moment.epoch() }
}

fn seat_at(lab_id: Str, is_confirmed: Bool = true) -> Seat {
  Seat { lab_id, email: "someone@example.com", is_confirmed }
}

// Returns whether the rules let `user_id` make this edit to the sample.
fn is_allowed(
  user_id: Str,
  before: State = sample_state(),
  is_recorded: Bool = true,
  make_edit: fn(edit State),
) -> Bool {
  role = if user_id == "coco" { Role.coordinator } else { Role.member }
  var after = copy before, tx = saved_state.fake_tx(user_id, Moment.epoch(), role.rank())
  make_edit(edit after)
  if is_recorded {
    for asker_id in ["alder", "cedar"] { after.add_event("2-{asker_id}", event(asker_id)) }
  }

  saved_state.run_rules(before, after, edit tx)
  tx.broken_rule is none
}

test "only a coordinator can set someone else's name" {
  expect is_allowed(each("ann", "coco"), db => db.names.put("ann", "Ann"))
  expect not is_allowed("bo", db => db.names.put("ann", "Ann"))
}

test "only a coordinator can admit or remove a lab" {
  expect is_allowed("ed", db => db.labs.put("elm", lab_that_is(:waiting, "elm")))
  expect not is_allowed("ed", db => db.labs.put("elm", lab_that_is(:admitted, "elm")))
  expect not is_allowed("coco", db => db.labs.remove("alder"))

  remover = each("coco", "ann", "bo")
  expect (remover == "coco") == is_allowed(remover, db => {
    db.labs.put("alder", lab_that_is(:removed, "alder"))
    db.requests.remove(on_birch("alder"))
  })
}

test "only a lab's staff can change its details" {
  renamed = Lab { details: details_of("Renamed"), status: :admitted }
  expect is_allowed("bo", db => db.labs.put("birch", renamed))
  expect not is_allowed(each("ann", "di", "coco"), db => db.labs.put("birch", renamed))
}

test "nobody lets themselves into a lab that already exists" {
  expect is_allowed("ed", db => {
    db.labs.put("elm", lab_that_is(:waiting, "elm"))
    db.seats.put("ed", seat_at("elm"))
  })

  intruder = each("ed", "di", "ann", "coco")
  expect not is_allowed(intruder, db => db.seats.put(intruder, seat_at("birch")))
}

test "only a colleague or a coordinator can let someone into a lab, and only if they asked" {
  expect is_allowed("ed", db => db.seats.put("ed", seat_at("birch", is_confirmed: false)))
  expect is_allowed(each("bo", "coco"), db => db.seats.put("di", seat_at("birch")))
  expect not is_allowed("ann", db => db.seats.put("di", seat_at(each("alder", "birch"))))
  expect not is_allowed("coco", db => db.seats.put(each("di", "ed"), seat_at("alder")))
}

test "only a person, their colleague or a coordinator can remove them from a lab" {
  expect is_allowed(each("di", "bo", "coco"), db => db.seats.remove("di"))
  expect not is_allowed(each("di", "ann"), db => db.seats.remove("bo"))
}

test "only a lab's staff can change its tests" {
  key = ("birch", each("lead", "arsenic"))
  expect is_allowed("bo", db => db.listings.put(key, listing(spare: 50)))
  expect not is_allowed(each("ann", "di", "coco"), db => db.listings.put(key, listing(spare: 50)))
  expect not is_allowed("bo", db => db.listings.remove(("cedar", "lead")))
}

test "a lab only asks in its own name, and only another lab in the network" {
  expect is_allowed("cy", db => db.requests.put(on_birch("cedar"), request(25)))
  expect not is_allowed(
    each("ann", "bo", "coco"),
    db => db.requests.put(on_birch("cedar"), request(25)),
  )
  expect not is_allowed("bo", db => db.requests.put(on_birch("birch"), request(25)))
  expect not is_allowed("cy", db => {
    db.requests.put(Pairing { ..on_birch("cedar"), backup_id: "elm" }, request(25))
  })
}

test "only the lab that was asked can accept, and only what was asked" {
  expect is_allowed("bo", db => db.promises.put(on_birch("alder"), promise(30)))
  expect not is_allowed("bo", db => db.promises.put(on_birch("alder"), promise(29)))
  expect not is_allowed(each("bo", "cy"), db => db.promises.put(on_birch("cedar"), promise(21)))
  expect not is_allowed(each("ann", "cy", "di", "coco"), db => {
    db.promises.put(on_birch("alder"), promise(30))
  })
}

test "only its two labs can close a request, or reduce or end a promise" {
  expect is_allowed(each("bo", "cy"), db => db.promises.put(on_birch("cedar"), promise(5)))
  outsider = each("di", "coco")
  expect not is_allowed(outsider, db => db.promises.remove(on_birch("cedar")))
  expect not is_allowed(outsider, db => db.requests.remove(on_birch("alder")))
}

test "no single promise exceeds its lab's spare capacity" {
  key = ("birch", "lead")
  expect is_allowed("bo", db => db.listings.put(key, listing(spare: 20)))
  expect not is_allowed("bo", db => db.listings.put(key, listing(spare: 19)))
  expect not is_allowed("bo", db => db.listings.remove(key))

  // The request is for more than Birch has by then.
  var before = sample_state()
  before.listings.put(key, listing(spare: 29))
  expect not is_allowed("bo", before: before, db => db.promises.put(on_birch("alder"), promise(30)))
}

test "a promise never changes without both labs being told" {
  told = each("birch", "cedar")
  expect not is_allowed("bo", is_recorded: false, db => {
    db.promises.remove(on_birch("cedar"))
    db.history.insert((told, "2"), Private(told, event("cedar")))
  })
}

test "history is never changed" {
  expect not is_allowed("ann", db => db.history.remove(("alder", "1")))
  expect not is_allowed("ann", db => db.history.put(("alder", "1"), Private("alder", event("elm"))))
}

test "only a coordinator can save a trial" {
  flood = Drill { name: "Flood", lab_ids: ["alder"] }
  expect is_allowed("coco", db => db.drills.put("1", flood))
  expect not is_allowed("ann", db => db.drills.put("1", flood))
}

test "a lab outside the network has no promises or requests" {
  keeps_promise = each(true, false)
  expect keeps_promise != is_allowed("coco", db => {
    db.labs.put("cedar", lab_that_is(:removed, "cedar"))
    if not keeps_promise { db.promises.remove(on_birch("cedar")) }
  })

  expect not is_allowed("coco", db => db.labs.put("alder", lab_that_is(:removed, "alder")))
}

test "only a coordinator can add to the list of tests" {
  expect is_allowed("coco", db => db.add_test("Radon", Moment.epoch()))
  expect not is_allowed("ann", db => db.add_test("Radon", Moment.epoch()))
}
