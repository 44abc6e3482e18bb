// Who may see and do what. Queries and mutations get their rows from these functions, and don't
// test the caller themselves.
part of state

pub fn is_coordinator(user: User) -> Bool { user.role >= Role.coordinator.rank() }

// ## A person's own lab

// A caller who works at this lab. Only this module can make one, so an export can't skip the check.
pub check LabStaff { pub readonly lab_id: Text, pub readonly lab: Lab }

pub fn State.lab_staff(self, user: User) -> LabStaff {
  claim if succeeds { @works_at(user.id, result.lab_id) }

  if @own_seat(user) is some((seat, lab)) and seat.is_confirmed {
    return LabStaff { lab_id: seat.lab_id, lab }
  }

  fail calls.forbidden("That's only for a lab's staff, and you aren't on one's staff.")
}

pub fn State.is_own_lab(self, user: User, lab_id: Str) -> Bool { @works_at(user.id, lab_id) }

// The lab that the caller works at, or has asked to join.
pub fn State.own_seat(self, user: User) -> (Seat, Lab)? {
  seat = try @seats.get(user.id)
  lab = try @labs.get(seat.lab_id)
  (seat, lab)
}

pub fn State.check_has_no_lab(self, user: User) {
  if @seats.has(user.id) {
    fail calls.invalid("You already belong to a lab, or have asked to join one. Leave that first.")
  }
}

// ## Colleagues

// A newcomer has to find their lab, so these cards are all that's shown outside the network.
pub fn State.lab_cards(self) -> List<LabCard> {
  claim every card in result { @is_admitted(card.id) }
  claim every id: Text {
    if @is_admitted(id) {
      any card in result { card.id == id }
    }
  }

  @labs.all().keys().filter(id => @is_in_network(id)).map(id => @card(id))
}

pub fn State.check_is_open_to_join(self, lab_id: Str) {
  if not @is_in_network(lab_id) { fail no_such_lab() }
}

fn State.manages_staff(self, user: User, lab_id: Str) -> Bool {
  is_coordinator(user) or @works_at(user.id, lab_id)
}

// By user id. Returns none if the caller may not see who works there.
pub fn State.seats_at(self, user: User, lab_id: Str) -> List<(Text, Seat)>? {
  if @manages_staff(user, lab_id) {
    @seats.all_with_key(it => it.lab, lab_id).to_list()
  } else {
    none
  }
}

pub fn State.staff_ids(self, lab_id: Str) -> List<Text> {
  @seats.all_with_key(it => it.lab, lab_id).keys().filter(id => @works_at(id, lab_id))
}

// The id of the lab that a person has been let into.
pub fn State.employer_of(self, user_id: Str) -> Text? {
  seat = try @seats.get(user_id)
  if seat.is_confirmed { seat.lab_id } else { none }
}

pub fn State.count_to_let_in(self, staff: LabStaff) -> Int {
  @seats.all_with_key(it => it.lab, staff.lab_id).values().count(seat => not seat.is_confirmed)
}

pub fn State.seat_to_manage(self, user: User, person_id: Str) -> Seat {
  if person_id == user.id { fail calls.forbidden("Someone else has to do that for you.") }
  if @seats.get(person_id) is some(seat) and @manages_staff(user, seat.lab_id) { return seat }
  fail calls.not_found("That person is no longer on this lab's list.")
}

// ## The network

// A caller who may see every admitted lab, with its capacity and its promises.
pub check NetworkViewer { is_coordinator: Bool }

pub fn State.network_viewer(self, user: User) -> NetworkViewer {
  claim succeeds
    == (user.role >= Role.coordinator.rank()
      or (@seats.row(user.id) is some(seat) and seat.is_confirmed and @is_in_network(seat.lab_id)))

  if not @may_see_network(user) {
    fail calls.forbidden("That's only for labs that a coordinator has admitted to the network.")
  }

  NetworkViewer { is_coordinator: is_coordinator(user) }
}

pub fn State.may_see_network(self, user: User) -> Bool {
  is_coordinator(user)
    or (@seats.get(user.id) is some(seat) and seat.is_confirmed and @is_in_network(seat.lab_id))
}

// It's outside the network and has nobody left, so it can never be joined or admitted.
fn State.is_defunct(self, lab_id: Str) -> Bool {
  not @is_in_network(lab_id) and @seats.count_by(it => it.lab, lab_id) == 0
}

// A coordinator also gets the labs that are outside the network.
pub fn State.labs_for(self, viewer: NetworkViewer) -> List<(Text, Lab)> {
  @labs.all().to_list().filter(((id, lab)) => {
    lab.status is :admitted or (viewer.is_coordinator and not @is_defunct(id))
  })
}

// The ids of the network's labs where nobody can sign in. Someone outside it is told of none.
pub fn State.unstaffed_labs(self, user: User, accounts: Members) -> List<Text> {
  claim every id: Text {
    result.has(id)
      == (@may_see_network(user) and @is_admitted(id) and not @is_staffed(id, accounts))
  }

  if not @may_see_network(user) { return [] }
  @labs.all().keys().filter(id => @is_in_network(id) and not @is_staffed(id, accounts))
}

// The ticked labs that are in the network, each once, in the order that they registered. Any other
// id is left out, as in a link from before a lab was removed.
pub fn State.network_labs_among(self, ticked_ids: [Text]) -> List<LabCard> {
  claim every id: Text {
    network.ids_of(result).has(id) == (ticked_ids.has(id) and @is_admitted(id))
  }

  ticked = Set.of(ticked_ids)
  @lab_cards().filter(lab => ticked.has(lab.id))
}

pub fn State.count_to_admit(self, user: User) -> Int {
  if not is_coordinator(user) { return 0 }
  @labs_for(@network_viewer(user)).count(((_, lab)) => lab.status is :waiting)
}

pub fn State.lab(self, user: User, id: Str) -> Lab {
  is_shown = is_coordinator(user)
    or @works_at(user.id, id)
    or (@may_see_network(user) and @is_in_network(id))
  if is_shown and @labs.get(id) is some(lab) { return lab }
  fail no_such_lab()
}

pub fn State.lab_to_decide_on(self, _coordinator: Staff, id: Str) -> Lab {
  @labs.get(id) else fail no_such_lab()
}

fn no_such_lab() -> calls.CallError { calls.not_found("There's no such lab in the network.") }

// Two labs with one name would be mistaken for each other in every list.
pub fn State.check_name_is_free(self, lab_id: Str, lab: Lab) {
  if lab.status is not :admitted { return }
  key = network.name_key(lab.details.name)
  if @lab_cards().any(other => other.id != lab_id and network.name_key(other.name) == key) {
    fail calls.invalid("Another lab in the network already has that name.")
  }
}

// ## Tests and capacity

pub fn State.added_test_names(self) -> List<Text> { @added_tests.all().keys() }

pub fn State.count_listings(self, _coordinator: Staff, test: Str) -> Int {
  @listings.all_with_key(it => it.test, test).keys().count(key => not @is_defunct(key.0))
}

pub fn State.lists(self, staff: LabStaff, test: Str) -> Bool { @listings.has((staff.lab_id, test)) }

pub fn State.own_listing(self, staff: LabStaff, test: Str) -> Listing {
  @listings.get((staff.lab_id, test)) else fail calls.not_found("Your lab doesn't list that test.")
}

pub fn State.own_capacity(self, staff: LabStaff, test: Str) -> Capacity {
  claim if succeeds {
    result.lab.id == staff.lab_id and @is_described_by(test, result)
  }

  @capacity(staff.lab_id, test, @own_listing(staff, test))
}

// Whoever may see a lab may see its tests.
pub fn State.capacities_at(self, user: User, lab_id: Str) -> List<Capacity> {
  _ = @lab(user, lab_id)
  @listings.all().under(lab_id).map(row => @capacity(lab_id, row.key().1, row.value()))
}

// Every lab in the network that lists a test, or none of them if the caller's lab is outside it.
pub fn State.partners(self, staff: LabStaff, test: Str) -> List<Capacity> {
  claim if @is_admitted(staff.lab_id) { @is_network_for(test, result) } else { result.is_empty() }

  if @is_in_network(staff.lab_id) { @network_capacities(test) } else { [] }
}

// The same for every test, by its name.
pub fn State.region(self, _viewer: NetworkViewer) -> Map<Text, List<Capacity>> {
  claim every test, capacities in result { @is_network_for(test, capacities) }
  claim every key: (Text, Text) { @listings.row(key) is none or result.has(key.1) }

  tests = Set.of(@listings.all().keys().map(key => copy key.1).sorted())
  var region = Map<Text, List<Capacity>>()
  for test in tests { region[test] = @network_capacities(test) }
  region
}

// ## Requests and promises
// A request is only seen by its two labs, and to any other it looks as if there were none.

fn LabStaff.is_party_to(self, pairing: Pairing) -> Bool {
  @lab_id == pairing.asker_id or @lab_id == pairing.backup_id
}

pub fn State.open_requests(self, staff: LabStaff) -> List<Pairing> {
  @requests.all_with_key(it => it.lab, staff.lab_id).keys()
}

pub fn State.count_to_answer(self, staff: LabStaff) -> Int {
  @open_requests(staff).count(pairing => pairing.backup_id == staff.lab_id)
}

pub fn State.own_request(self, staff: LabStaff, pairing: Pairing) -> Request {
  if staff.is_party_to(pairing) and @requests.get(pairing) is some(request) { return request }
  fail calls.not_found("That request is no longer open.")
}

fn State.request_to_answer(self, staff: LabStaff, pairing: Pairing) -> Request {
  request = @own_request(staff, pairing)
  if staff.lab_id != pairing.backup_id {
    fail calls.forbidden("Only the lab that was asked can answer a request.")
  }

  request
}

// The asker's and the backup's figures for the test that a request is about.
pub fn State.both_sides(self, staff: LabStaff, pairing: Pairing) -> (Capacity, Capacity) {
  _ = @own_request(staff, pairing)
  (
    @listed_capacity(pairing.asker_id, pairing.test),
    @listed_capacity(pairing.backup_id, pairing.test),
  )
}

fn State.listed_capacity(self, lab_id: Str, test: Str) -> Capacity {
  listing = @listings.get((lab_id, test)) else panic("a test with a request stays listed")
  @capacity(lab_id, test, listing)
}

pub fn State.own_promise(self, staff: LabStaff, pairing: Pairing) -> Promise {
  if staff.is_party_to(pairing) and @promises.get(pairing) is some(promise) { return promise }
  fail calls.not_found("That promise no longer stands.")
}

// ## Proposals
// A proposal is only seen by coordinators, and by the lab that would ask.

pub fn State.all_proposals(self, _coordinator: Staff) -> List<(Pairing, Proposal)> {
  @proposals.all().to_list()
}

pub fn State.proposal_to_delete(self, _coordinator: Staff, pairing: Pairing) -> Proposal {
  @proposals.get(pairing) else fail calls.not_found("That proposal has already gone.")
}

// Those that a lab has yet to answer, and that its promises haven't met.
pub fn State.waiting_proposals(self, staff: LabStaff) -> List<(Pairing, Proposal)> {
  claim every pairing: Pairing {
    result.any(row => row.0 == pairing)
      == (pairing.asker_id == staff.lab_id
        and @proposals.row(pairing) is some(it)
        and it.answer is :waiting
        and @saved_promise(pairing) < it.total)
  }

  claim every (pairing, proposal) in result { @proposals.row(pairing) == proposal }

  @proposals
    .all_with_key(it => it.lab, staff.lab_id)
    .to_list()
    .filter(((pairing, proposal)) => { @is_offered_to(staff, pairing, proposal) })
}

pub fn State.proposal_to_answer(self, staff: LabStaff, pairing: Pairing) -> Proposal {
  if @proposals.get(pairing) is some(proposal) and @is_offered_to(staff, pairing, proposal) {
    return proposal
  }

  fail calls.not_found("That proposal is no longer waiting.")
}

fn State.is_offered_to(self, staff: LabStaff, pairing: Pairing, proposal: Proposal) -> Bool {
  staff.lab_id == pairing.asker_id
    and proposal.answer is :waiting
    and not @is_met(pairing, proposal)
}

// `promised` is what the backup stands by for now, and `most` is the most that it can be asked for.
pub data RequestLimits { promised: Int, most: Int }

// For the request that would take up a proposal.
pub fn State.request_limits(self, staff: LabStaff, pairing: Pairing) -> RequestLimits {
  _ = @proposal_to_answer(staff, pairing)
  Pairing { asker_id, backup_id, test } = pairing
  most = matching.largest_promise(@figures(backup_id, test).spare, @figures(asker_id, test).daily)
  RequestLimits { promised: @promised(pairing), most }
}

// ## History

// This is the only way to look inside a row of the history, as a claim in main.stet says.
pub fn LabStaff.read_event(self, stored: Private<Event>) -> Event? {
  claim if result is not none { stored.owner == @lab_id }

  stored.read(private_rows.read_as(@lab_id))
}

pub fn State.own_event(self, staff: LabStaff, id: Str) -> Event? {
  staff.read_event(try @history.get((staff.lab_id, id)))
}

pub fn State.history_page(
  self,
  staff: LabStaff,
  cursor: Str,
  size: Int,
) -> store.Page<(Text, Event)> {
  newest_first = @history.all().under(staff.lab_id).reversed()
  newest_first.page(
    cursor,
    size,
    (key, stored) => staff.read_event(stored).map(event => (copy key.1, event)),
  )
}

// An event keeps a lab's id, and is shown with the name that the lab has now. A removed lab is
// marked, since one in the network may have the same name.
pub fn State.lab_name(self, lab_id: Str) -> Text {
  name = @card(lab_id).name
  if @is_in_network(lab_id) { name } else { "{name} (removed)" }
}

// ## Saved trials

pub fn State.saved_trials(self, _coordinator: Staff) -> List<(Text, Drill)> {
  @drills.all().to_list()
}
