// These tests break each rule in rules.stet, history_rules.stet and proposal_rules.stet on purpose.
// The mutations never do, so nothing else would notice if a rule were weakened or removed.
import ../share/network { Samples }
import ./rows { Figures, LabStatus }
import ./testing/lab_helpers { details_of }

// Ann works at Alder, Bo at Birch and Cy at Cedar. Di has asked to join Birch. Coco is the
// coordinator. Birch has 30 to spare, has promised Cedar 20, and has been asked by Alder for 30.
fn sample_state() -> State {
  var sample = State {}
  for (user_id, lab_id) in [("ann", "alder"), ("bo", "birch"), ("cy", "cedar")] {
    sample.labs.insert(lab_id, lab_that_is(:admitted, lab_id))
    sample.listings.insert((lab_id, "lead"), listing())
    sample.seats.insert(user_id, seat_at(lab_id))
  }

  sample.seats.insert("di", seat_at("birch", is_confirmed: false))
  sample.promises.insert(on_birch("cedar"), promise(20))
  sample.requests.insert(on_birch("alder"), request(30))
  sample.add_event("1", event("ann", :asker, :asked, on_birch("alder"), 30))
  sample
}

fn event(user_id: Str, side: Side, kind: EventKind, pairing: Pairing, samples: Int) -> Event {
  Event { kind, pairing, samples, note: "", side, user_id, at: Moment.epoch() }
}

fn on_birch(asker_id: Str) -> Pairing { Pairing { backup_id: "birch", test: "lead", asker_id } }
fn promise(samples: SomeSamples) -> Promise { Promise { samples, since: Moment.epoch() } }
fn request(samples: SomeSamples) -> Request { Request { id: "1", samples, at: Moment.epoch() } }

fn lab_that_is(status: LabStatus, id: Str) -> Lab { Lab { details: details_of(id), status } }

fn listing(spare: Samples = 30) -> Listing {
  Listing { figures: Figures { daily: 40, spare }, updated: Moment.epoch() }
}

fn seat_at(lab_id: Str, is_confirmed: Bool = true) -> Seat {
  Seat { lab_id, email: "someone@example.com", is_confirmed }
}

// Returns the name of the first rule that `user_id` would break by making this edit to the sample.
// Each test names the rule that it expects, so another that refuses the same edit can't hide a gap.
fn broken_by(
  user_id: Str,
  before: State = sample_state(),
  is_recorded: Bool = true,
  make_edit: fn(edit State),
) -> Text? {
  role = if user_id == "coco" { Role.coordinator } else { Role.member }
  var after = copy before, tx = saved_state.fake_tx(user_id, Moment.epoch(), role.rank())
  make_edit(edit after)
  if is_recorded {
    for pairing in [on_birch("alder"), on_birch("cedar")] {
      record_change(before, edit after, user_id, pairing)
    }
  }

  saved_state.run_rules(before, after, edit tx)
  tx.broken_rule.map(error => "{error.text()}")
}

// Adds the entry that an honest mutation would, if this pairing has changed.
fn record_change(before: State, edit after: State, user_id: Str, pairing: Pairing) {
  side: Side = if user_id == "coco" {
    :coordinator
  } else if user_id == "bo" {
    :backup
  } else {
    :asker
  }

  (was_asked, is_asked) = (before.asked_for(pairing), after.asked_for(pairing))
  (was_promised, is_promised) = (before.promised(pairing), after.promised(pairing))
  (kind, samples) = if is_promised > was_promised {
    is_part = is_promised < was_asked
    (if is_part { EventKind.accepted_in_part(was_asked) } else { EventKind.accepted }, is_promised)
  } else if is_promised < was_promised {
    if is_promised > 0 { (EventKind.reduced, is_promised) } else { (EventKind.ended, was_promised) }
  } else if is_asked > was_asked {
    (EventKind.asked, is_asked)
  } else if is_asked < was_asked {
    (if side is :backup { EventKind.declined } else { EventKind.withdrawn }, was_asked)
  } else {
    return
  }

  after.add_event("2-{pairing.asker_id}", event(user_id, side, kind, pairing, samples))
}

// The same as `broken_by`, for an edit whose entry in the history is the one given.
fn broken_by_entry(user_id: Str, entry: Event, make_edit: fn(edit State)) -> Text? {
  broken_by(user_id, is_recorded: false, db => {
    make_edit(edit db)
    db.add_event("2", entry)
  })
}

test "only a coordinator can set someone else's name" {
  rule = "only a coordinator can set someone else's name"
  expect broken_by(each("ann", "coco"), db => db.names.put("ann", "Ann")) is none
  expect broken_by("bo", db => db.names.put("ann", "Ann")) == rule
}

test "only a coordinator can admit or remove a lab" {
  rule = "only a coordinator can admit or remove a lab"
  expect broken_by("ed", db => db.labs.put("elm", lab_that_is(:waiting, "elm"))) is none
  expect broken_by("ed", db => db.labs.put("elm", lab_that_is(:admitted, "elm"))) == rule
  expect broken_by("coco", db => db.labs.remove("alder")) == rule

  remover = each("coco", "ann", "bo")
  broken = broken_by(remover, db => {
    db.labs.put("alder", lab_that_is(:removed, "alder"))
    db.requests.remove(on_birch("alder"))
  })

  expect if remover == "coco" { broken is none } else { broken == rule }
}

test "only a lab's staff can change its details" {
  rule = "only a lab's staff can change its details"
  renamed = Lab { details: details_of("Renamed"), status: :admitted }
  expect broken_by("bo", db => db.labs.put("birch", renamed)) is none
  expect broken_by(each("ann", "di", "coco"), db => db.labs.put("birch", renamed)) == rule
}

const seat_rule = "only a colleague or a coordinator can let someone into a lab, or remove them"

test "nobody lets themselves into a lab that already exists" {
  founding = broken_by("ed", db => {
    db.labs.put("elm", lab_that_is(:waiting, "elm"))
    db.seats.put("ed", seat_at("elm"))
  })

  expect founding is none
  intruder = each("ed", "di", "ann", "coco")
  expect broken_by(intruder, db => db.seats.put(intruder, seat_at("birch"))) == seat_rule
}

test "only a colleague or a coordinator can let someone into a lab, and only if they asked" {
  expect broken_by("ed", db => db.seats.put("ed", seat_at("birch", is_confirmed: false))) is none
  expect broken_by(each("bo", "coco"), db => db.seats.put("di", seat_at("birch"))) is none
  expect broken_by("ann", db => db.seats.put("di", seat_at(each("alder", "birch")))) == seat_rule
  expect broken_by("coco", db => db.seats.put(each("di", "ed"), seat_at("alder"))) == seat_rule
}

test "only a person, their colleague or a coordinator can remove them from a lab" {
  expect broken_by(each("di", "bo", "coco"), db => db.seats.remove("di")) is none
  expect broken_by(each("di", "ann"), db => db.seats.remove("bo")) == seat_rule
}

test "a lab is only admitted, or left by one of its staff, if someone can answer for it" {
  rule = "a lab is only admitted, or left by one of its staff, if someone can answer for it"
  is_confirmed = each(true, false)
  var before = sample_state()
  before.labs.put("elm", lab_that_is(each(LabStatus.waiting, :removed), "elm"))
  before.seats.put("ed", seat_at("elm", is_confirmed: is_confirmed))
  before.seats.put("di", seat_at("birch", is_confirmed: is_confirmed))
  for broken in [
    broken_by("coco", before: before, db => db.labs.put("elm", lab_that_is(:admitted, "elm"))),
    broken_by("bo", before: before, db => db.seats.remove("bo")),
  ] {
    expect if is_confirmed { broken is none } else { broken == rule }
  }

  expect broken_by("ed", before: before, db => db.seats.remove("ed")) is none
}

test "a lab is only asked if someone there can sign in" {
  rule = "a lab is only asked if someone there can sign in"
  var before = sample_state()
  before.seats.remove("bo")  // That leaves Di, who has only asked to join.
  expect broken_by("cy", db => db.requests.put(on_birch("cedar"), request(25))) is none
  expect broken_by("cy", before: before, db => db.requests.put(on_birch("cedar"), request(25)))
    == rule
  expect broken_by("ann", before: before, db => db.requests.remove(on_birch("alder"))) is none
}

test "only a lab's staff can change its tests" {
  rule = "only a lab's staff can change its tests"
  key = ("birch", each("lead", "arsenic"))
  larger = listing(spare: 50)
  expect broken_by("bo", db => db.listings.put(key, larger)) is none
  expect broken_by(each("ann", "di", "coco"), db => db.listings.put(key, larger)) == rule
  expect broken_by("bo", db => db.listings.remove(("cedar", "lead"))) == rule
}

test "a lab only asks in its own name, and only another lab in the network" {
  rule = "a lab only asks in its own name"
  (for_cedar, outsider) = (on_birch("cedar"), each("ann", "bo", "coco"))
  expect broken_by("cy", db => db.requests.put(for_cedar, request(25))) is none
  expect broken_by(outsider, db => db.requests.put(for_cedar, request(25))) == rule
  expect broken_by("bo", db => db.requests.put(on_birch("birch"), request(25))) == rule

  on_elm = Pairing { ..for_cedar, backup_id: "elm" }
  expect broken_by("cy", db => db.requests.put(on_elm, request(25))) == rule
}

fn accept_alder(edit db: State, samples: SomeSamples = 30) {
  db.requests.remove(on_birch("alder"))
  db.promises.put(on_birch("alder"), promise(samples))
}

test "only the lab that was asked can accept, and no more than was asked" {
  rule = "only the lab that was asked can accept, and no more than was asked"
  samples: SomeSamples = each(1, 29, 30)
  expect broken_by("bo", db => accept_alder(edit db, samples: samples)) is none
  expect broken_by("bo", db => accept_alder(edit db, samples: 31)) == rule
  expect broken_by(each("bo", "cy"), db => db.promises.put(on_birch("cedar"), promise(21))) == rule
  expect broken_by(each("ann", "cy", "di", "coco"), db => accept_alder(edit db, samples: samples))
    == rule
}

test "only its two labs can close a request, or reduce or end a promise" {
  rule = "only its two labs can close a request, or reduce or end a promise"
  expect broken_by(each("bo", "cy"), db => db.promises.put(on_birch("cedar"), promise(5))) is none
  outsider = each("di", "coco")
  expect broken_by(outsider, db => db.promises.remove(on_birch("cedar"))) == rule
  expect broken_by(outsider, db => db.requests.remove(on_birch("alder"))) == rule
}

test "no single promise exceeds its lab's spare capacity" {
  rule = "no single promise exceeds its lab's spare capacity"
  key = ("birch", "lead")
  expect broken_by("bo", db => db.listings.put(key, listing(spare: 20))) is none
  expect broken_by("bo", db => db.listings.put(key, listing(spare: 19))) == rule
  expect broken_by("bo", db => db.listings.remove(key)) == rule

  // The request is for more than Birch has by then.
  var before = sample_state()
  before.listings.put(key, listing(spare: 29))
  expect broken_by("bo", before: before, db => accept_alder(edit db)) == rule
}

test "a promise or a request never changes without both labs being told" {
  rule = "a promise or a request never changes without both labs being told"
  (told, ending) = (each("birch", "cedar"), event("bo", :backup, :ended, on_birch("cedar"), 20))
  broken = broken_by("bo", is_recorded: false, db => {
    db.promises.remove(on_birch("cedar"))
    db.history.insert((told, "2"), Private(told, ending))
  })

  expect broken == rule
  closer = each("ann", "bo")
  expect broken_by(closer, is_recorded: false, db => db.requests.remove(on_birch("alder"))) == rule
}

test "history is never changed" {
  rule = "history is never changed"
  key = ("alder", "1")
  forged = Private("alder", event("ann", :asker, :asked, on_birch("alder"), 29))
  expect broken_by("ann", db => db.history.remove(key)) == rule
  expect broken_by("ann", db => db.history.put(key, forged)) == rule
}

test "only the lab that was asked can decline, and only the asker can withdraw" {
  user_id = each("ann", "bo")
  (side, kind) = (each(Side.asker, :backup, :coordinator), each(EventKind.declined, :withdrawn))
  entry = event(user_id, side, kind, on_birch("alder"), 30)
  broken = broken_by_entry(user_id, entry, db => db.requests.remove(on_birch("alder")))
  if (user_id, side, kind) is ("ann", :asker, :withdrawn) | ("bo", :backup, :declined) {
    expect broken is none
  } else {
    expect broken == side_rule
  }
}

const side_rule = "only the lab that was asked can decline, and only the asker can withdraw"

test "a coordinator can't decline for a lab, even while removing it" {
  entry = event("coco", each(Side.coordinator, :backup), :declined, on_birch("alder"), 30)
  broken = broken_by_entry("coco", entry, db => {
    db.labs.put("alder", lab_that_is(:removed, "alder"))
    db.requests.remove(on_birch("alder"))
  })

  expect broken == side_rule
}

test "a coordinator who works at the lab that was asked can't withdraw the request" {
  var before = sample_state()
  before.seats.put("coco", seat_at("birch"))
  broken = broken_by("coco", before: before, is_recorded: false, db => {
    db.requests.remove(on_birch("alder"))
    db.add_event("2", event("coco", :coordinator, :withdrawn, on_birch("alder"), 30))
  })

  expect broken == side_rule
}

test "nobody signs a step with another's name" {
  entry = event("di", :backup, :declined, on_birch("alder"), 30)
  expect broken_by_entry("bo", entry, db => db.requests.remove(on_birch("alder"))) == side_rule
}

test "the history only says what happened" {
  rule = truth_rule
  (kind, samples) = (each(EventKind.accepted, :declined, :reduced, :ended), each(0, 5, 20, 30))
  (to_alder, to_cedar) = (on_birch("alder"), on_birch("cedar"))
  on_request = event("bo", :backup, kind, to_alder, samples)
  on_promise = event("bo", :backup, kind, to_cedar, samples)
  for (broken, true_kind, true_samples) in [
    (broken_by_entry("bo", on_request, db => accept_alder(edit db)), EventKind.accepted, 30),
    (broken_by_entry("bo", on_request, db => db.requests.remove(to_alder)), EventKind.declined, 30),
    (
      broken_by_entry("bo", on_promise, db => db.promises.put(to_cedar, promise(5))),
      EventKind.reduced,
      5,
    ),
    (broken_by_entry("bo", on_promise, db => db.promises.remove(to_cedar)), EventKind.ended, 20),
  ] {
    expect if kind == true_kind and samples == true_samples {
      broken is none
    } else {
      broken == rule
    }
  }

  expect broken_by_entry("bo", on_request, _ => {}) == rule
  asking = event("cy", :asker, :asked, to_cedar, samples)
  expect broken_by_entry("cy", asking, db => db.requests.put(to_cedar, request(25))) == rule
}

test "part of a request is recorded as that, with both numbers, and closes the request" {
  (to_alder, is_closed) = (on_birch("alder"), each(true, false))
  kind = each(EventKind.accepted, :declined, :accepted_in_part(29), :accepted_in_part(30))
  (said, promised): (Int, SomeSamples) = (each(14, 15, 30), each(15, 30))
  broken = broken_by_entry("bo", event("bo", :backup, kind, to_alder, said), db => {
    db.promises.put(to_alder, promise(promised))
    if is_closed { db.requests.remove(to_alder) }
  })

  is_true = (kind, said, promised) is (:accepted_in_part(30), 15, 15) | (:accepted, 30, 30)
  expect if is_true and is_closed { broken is none } else { broken == truth_rule }
}

const truth_rule = "the history only says what happened"

test "accepting part has to raise the promise that it replaces" {
  var before = sample_state()
  before.promises.put(on_birch("alder"), promise(15))
  samples: SomeSamples = each(14, 15, 16)
  entry = event("bo", :backup, :accepted_in_part(30), on_birch("alder"), samples)
  broken = broken_by("bo", before: before, is_recorded: false, db => {
    accept_alder(edit db, samples: samples)
    db.add_event("2", entry)
  })

  expect if samples == 16 { broken is none } else { broken == truth_rule }
}

test "a step is only filed with its own two labs" {
  declining = event("bo", :backup, :declined, on_birch("alder"), 30)
  (shelf, owner) = each(("cedar", "cedar"), ("cedar", "birch"), ("birch", "cedar"))
  broken = broken_by_entry("bo", declining, db => {
    db.requests.remove(on_birch("alder"))
    db.history.insert((shelf, "3"), Private(owner, declining))
  })

  expect broken == "a step is only filed with its own two labs"
}

const list_rule = "only a coordinator can change the saved trials, or the list of tests"

test "only a coordinator can save a trial" {
  flood = Drill { name: "Flood", lab_ids: ["alder"] }
  expect broken_by("coco", db => db.drills.put("1", flood)) is none
  expect broken_by("ann", db => db.drills.put("1", flood)) == list_rule
}

test "only a coordinator can add to the list of tests" {
  expect broken_by("coco", db => db.add_test("Radon", Moment.epoch())) is none
  expect broken_by("ann", db => db.add_test("Radon", Moment.epoch())) == list_rule
}

const network_rule = "a lab outside the network has no promises, requests or proposals"
const listing_rule = "both labs list a test that they have a promise, a request or a proposal for"

test "a lab outside the network has no promises or requests" {
  rule = network_rule
  keeps_promise = each(true, false)
  broken = broken_by("coco", db => {
    db.labs.put("cedar", lab_that_is(:removed, "cedar"))
    if not keeps_promise { db.promises.remove(on_birch("cedar")) }
  })

  expect if keeps_promise { broken == rule } else { broken is none }
  expect broken_by("coco", db => db.labs.put("alder", lab_that_is(:removed, "alder"))) == rule
}

test "a release doesn't start on a promise or a request that no route could have saved" {
  pairing =
    each(on_birch("birch"), on_birch("elm"), Pairing { ..on_birch("alder"), backup_id: "elm" })
  var stored = sample_state()
  stored.labs.put("elm", lab_that_is(each(LabStatus.waiting, :removed), "elm"))
  stored.listings.put(("elm", "lead"), listing())
  expect new_pairings_are_in_network(State {}, stored)

  if each(true, false) {
    stored.promises.put(pairing, promise(5))
  } else {
    stored.requests.put(pairing, request(5))
  }

  expect not new_pairings_are_in_network(State {}, stored)
}

test "both labs list a test that they have a promise or a request for" {
  rule = listing_rule
  expect broken_by("ann", db => db.listings.remove(("alder", "lead"))) == rule
  expect broken_by("cy", db => db.listings.remove(("cedar", "lead"))) == rule

  var before = sample_state()
  before.promises.remove(on_birch("cedar"))
  expect broken_by("bo", before: before, db => db.listings.remove(("birch", "lead"))) == rule
  expect broken_by("cy", before: before, db => db.listings.remove(("cedar", "lead"))) is none

  before.listings.remove(("cedar", "lead"))
  expect broken_by("cy", before: before, db => db.requests.put(on_birch("cedar"), request(5)))
    == rule
}

// ## Proposals

fn proposal(
  answer: Answer = :waiting,
  total: SomeSamples = 25,
  sender_id: Str = "coco",
) -> Proposal {
  Proposal { id: "1", total, note: "", sender_id, at: Moment.epoch(), answer }
}

// Cedar has no promise here, and it's been proposed that it ask Birch for 25.
fn with_proposal(answer: Answer = :waiting) -> State {
  var sample = sample_state()
  sample.promises.remove(on_birch("cedar"))
  sample.proposals.insert(on_birch("cedar"), proposal(answer: answer))
  sample
}

fn broken_by_putting(user_id: Str, before: State, row: Proposal) -> Text? {
  broken_by(user_id, before: before, db => db.proposals.put(on_birch("cedar"), row))
}

const proposal_rule =
  "only a coordinator makes a proposal, and only the lab that would ask answers it"

test "only a coordinator makes a proposal, in their own name and for a new total" {
  expect broken_by_putting("coco", each(sample_state(), with_proposal()), proposal(total: 9))
    is none
  sender = each("bo", "cy")
  expect broken_by_putting(sender, sample_state(), proposal(sender_id: sender)) == proposal_rule
  expect broken_by_putting("coco", sample_state(), proposal(sender_id: sender)) == proposal_rule
  expect broken_by_putting("coco", with_proposal(answer: :dismissed), proposal()) == proposal_rule
}

test "only the lab that would ask answers a proposal, once, and without altering it" {
  dismissed = proposal(answer: :dismissed)
  expect broken_by_putting("cy", with_proposal(), dismissed) is none
  expect broken_by_putting(each("ann", "bo", "coco"), with_proposal(), dismissed) == proposal_rule
  expect broken_by_putting("cy", with_proposal(answer: :taken_up), dismissed) == proposal_rule
  expect broken_by_putting("cy", with_proposal(), Proposal { ..dismissed, total: 9 })
    == proposal_rule
}

test "a proposal is only taken up by making a request" {
  asks = each(true, false)
  broken = broken_by("cy", before: with_proposal(), db => {
    db.proposals.put(on_birch("cedar"), proposal(answer: :taken_up))
    if asks { db.requests.put(on_birch("cedar"), request(5)) }
  })

  expect if asks {
    broken is none
  } else {
    broken == "a proposal is only taken up by making a request"
  }
}

test "only a coordinator deletes a proposal, unless one of its labs stops listing the test" {
  rule = "only a coordinator deletes a proposal, unless one of its labs stops listing the test"
  (before, key) = (with_proposal(), on_birch("cedar"))
  expect broken_by("coco", before: before, db => db.proposals.remove(key)) is none
  expect broken_by(each("ann", "bo", "cy"), before: before, db => db.proposals.remove(key)) == rule
  broken = broken_by("cy", before: before, db => {
    db.listings.remove(("cedar", "lead"))
    db.proposals.remove(key)
  })

  expect broken is none
}

test "a proposal is between two labs that are in the network and list its test" {
  (before, removed) = (with_proposal(), lab_that_is(:removed, "cedar"))
  expect broken_by("cy", before: before, db => db.listings.remove(("cedar", "lead")))
    == listing_rule
  expect broken_by("coco", before: before, db => db.labs.put("cedar", removed)) == network_rule

  (key, rule) = each(
    (on_birch("birch"), network_rule),
    (on_birch("elm"), network_rule),
    (Pairing { ..on_birch("cedar"), test: "radon" }, listing_rule),
  )

  expect broken_by("coco", db => db.proposals.put(key, proposal())) == rule
}
