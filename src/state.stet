// What the server saves. Rows are held in memory, and each change is synced to a log on disk before
// the reply is sent. This module has several parts.
// - access.stet says who may see the rows, and gathering.stet turns them into plain values.
// - promising.stet and proposing.stet have the steps that change requests, promises and proposals.
// - rules.stet, history_rules.stet and proposal_rules.stet have what every change has to pass.
part access
part gathering
part history_rules
part promising
part proposal_rules
part proposing
part rules

import calls
import server/backend { Staff, User }
import server/members { Members }
import server/private_rows { Private }
import server/saved_state
import server/store
import ../share/matching
import ../share/network { Capacity, LabCard, Reliance }
import ./roles { Role }
import ./rows {
  Answer, Drill, Event, EventKind, Side, Figures, Lab, LabIndexes, Listing, ListingIndexes, Pairing,
  Promise, PromiseIndexes, Proposal, ProposalIndexes, Request, RequestIndexes, SomeSamples, Seat,
  SeatIndexes, Step, UserName,
}

// Apart from `names`, the tables are private, so a query can only get rows from access.stet.
pub type State {
  // By user id. Show these to others, and not email addresses.
  pub names: store.Table<Text, UserName> = store.Table(),
  labs: store.Table<Text, Lab, store.InMemory, LabIndexes> = store.Table(),     // by id
  seats: store.Table<Text, Seat, store.InMemory, SeatIndexes> = store.Table(),  // by user id

  // When each test that isn't a standard one was added, by its name.
  added_tests: store.Table<Text, Moment> = store.Table(),

  // By lab and test.
  listings: store.Table<(Text, Text), Listing, store.InMemory, ListingIndexes> = store.Table(),

  requests: store.Table<Pairing, Request, store.InMemory, RequestIndexes> = store.Table(),
  promises: store.Table<Pairing, Promise, store.InMemory, PromiseIndexes> = store.Table(),
  proposals: store.Table<Pairing, Proposal, store.InMemory, ProposalIndexes> = store.Table(),

  // By lab and id. Each row belongs to that lab, and these are the only copies of labs' notes.
  history: store.Table<(Text, Text), Private<Event>> = store.Table(),

  drills: store.Table<Text, Drill> = store.Table(),  // by id
}

pub State is store.Tables

pub const database = saved_state.Database<State>.new()

// Users sign in with an email address that they've shown is theirs. Their session is in a cookie.
pub const store_options: saved_state.Options = saved_state.Options {
  members: members.Options {
    token_transport: :cookie,
    names: :confirmed_emails,
    top_role: Role.admin.rank(),  // So that an admin who leaves can be removed by another.
  },
}

// ## Facts that the rules and access.stet share
// A mistake in one of these would change both alike, so those that decide anything have claims.

fn State.works_at(self, user_id: Str, lab_id: Str) -> Bool {
  claim result == (@seats.row(user_id) is some(row) and row.is_confirmed and row.lab_id == lab_id)

  @seats.get(user_id) is some(seat) and seat.is_confirmed and seat.lab_id == lab_id
}

fn State.is_in_network(self, lab_id: Str) -> Bool {
  claim result == (@labs.row(lab_id) is some(row) and row.status is :admitted)

  @labs.get(lab_id)?.status == :admitted
}

// Whether anyone who works at a lab can still sign in.
pub fn State.is_staffed(self, lab_id: Str, accounts: Members) -> Bool {
  claim result == any user_id: Text {
    @seats.row(user_id) is some(seat)
      and seat.is_confirmed
      and seat.lab_id == lab_id
      and accounts.get(user_id)?.disabled != true
  }

  @seats.all_with_key(it => it.lab, lab_id).to_list().any(((user_id, seat)) => {
    seat.is_confirmed and accounts.get(user_id)?.disabled != true
  })
}

fn State.may_pair(self, pairing: Pairing) -> Bool {
  claim result
    == (pairing.asker_id != pairing.backup_id
      and @labs.row(pairing.asker_id)?.status == :admitted
      and @labs.row(pairing.backup_id)?.status == :admitted)

  pairing.asker_id != pairing.backup_id
    and @is_in_network(pairing.asker_id)
    and @is_in_network(pairing.backup_id)
}

// A lab that doesn't list a test has no samples for it, and nothing to spare.
fn State.figures(self, lab_id: Str, test: Str) -> Figures {
  claim if @listings.row((lab_id, test)) is some(row) {
    result == row.figures
  } else {
    result.daily == 0 and result.spare == 0
  }

  @listings.get((lab_id, test))?.figures else Figures { daily: 0, spare: 0 }
}

fn State.promised(self, pairing: Pairing) -> Int {
  claim if @promises.row(pairing) is some(row) { result == row.samples } else { result == 0 }

  @promises.get(pairing)?.samples else 0
}

fn State.asked_for(self, pairing: Pairing) -> Int {
  claim if @requests.row(pairing) is some(row) { result == row.samples } else { result == 0 }

  @requests.get(pairing)?.samples else 0
}

fn State.promises_on(self, backup_id: Str, test: Str) -> List<(Pairing, Promise)> {
  claim every (pairing, promise) in result {
    pairing.backup_id == backup_id and pairing.test == test and @promises.row(pairing) == promise
  }

  claim every pairing: Pairing {
    if pairing.backup_id == backup_id
        and pairing.test == test
        and @promises.row(pairing) is not none {
      any row in result { row.0 == pairing }
    }
  }

  claim result.all_distinct(row => row.0.asker_id)

  @promises.all_with_key(it => it.capacity, (backup_id, test)).to_list()
}

// Whether each single promise that a lab has made for a test is within `spare`.
fn State.promises_fit(self, backup_id: Str, test: Str, spare: Int) -> Bool {
  claim if result {
    every pairing: Pairing {
      if pairing.backup_id == backup_id
          and pairing.test == test
          and @promises.row(pairing) is some(promise) {
        promise.samples <= spare
      }
    }
  }

  @promises_on(backup_id, test).all(((_, promise)) => promise.samples <= spare)
}

spec fn State.has_promise_or_request(self, pairing: Pairing) -> Bool {
  @promises.row(pairing) is not none or @requests.row(pairing) is not none
}

// These three look at a lab's rows whichever side it's on: those for one test, or else all of them.
fn State.has_promises_or_requests(self, lab_id: Str, test: Str?) -> Bool {
  claim result == any pairing: Pairing {
    pairing.concerns(lab_id, test) and @has_promise_or_request(pairing)
  }

  pairings = @promises.all_with_key(it => it.lab, lab_id).keys()
    + @requests.all_with_key(it => it.lab, lab_id).keys()
  pairings.any(pairing => pairing.concerns(lab_id, test))
}

fn State.proposals_about(self, lab_id: Str, test: Str?) -> List<Pairing> {
  claim every pairing: Pairing {
    result.has(pairing) == (pairing.concerns(lab_id, test) and @proposals.row(pairing) is not none)
  }

  @proposals.all_with_key(it => it.lab, lab_id).keys().filter(it => it.concerns(lab_id, test))
}

fn State.has_pairings(self, lab_id: Str, test: Str?) -> Bool {
  claim result == any pairing: Pairing {
    pairing.concerns(lab_id, test)
      and (@has_promise_or_request(pairing) or @proposals.row(pairing) is not none)
  }

  @has_promises_or_requests(lab_id, test) or not @proposals_about(lab_id, test).is_empty()
}

// ## Changing rows
// These test nothing themselves, since every change has to pass the rules.

pub fn State.add_lab(edit self, id: Str, take lab: Lab) { @labs.insert(id, lab) }
pub fn State.put_lab(edit self, id: Str, take lab: Lab) { @labs.put(id, lab) }
pub fn State.put_seat(edit self, user_id: Str, take seat: Seat) { @seats.put(user_id, seat) }
pub fn State.remove_seat(edit self, user_id: Str) { @seats.remove(user_id) }
pub fn State.add_test(edit self, name: Str, now: Moment) { @added_tests.put(name, now) }
pub fn State.remove_test(edit self, name: Str) { @added_tests.remove(name) }
pub fn State.save_trial(edit self, id: Str, take trial: Drill) { @drills.insert(id, trial) }
pub fn State.delete_trial(edit self, id: Str) { @drills.remove(id) }

pub fn State.add_event(edit self, id: Str, event: Event) {
  claim every lab_id: Text { @history_size(lab_id) >= (old self).history_size(lab_id) }
  claim @history_size(event.pairing.asker_id) > (old self).history_size(event.pairing.asker_id)
  claim @history_size(event.pairing.backup_id) > (old self).history_size(event.pairing.backup_id)
  claim every key: (Text, Text) {
    if key.1 == id and event.pairing.involves(key.0) {
      (old @history).row(key) is none
        and @history.row(key)?.owner == key.0
        and event_in(@history.row(key)) == event
    } else {
      identical(@history.row(key), (old @history).row(key))
    }
  }

  (asker_id, backup_id) = (event.pairing.asker_id, event.pairing.backup_id)
  @history.insert((asker_id, id), Private(asker_id, event))
  @history.insert((backup_id, id), Private(backup_id, event))
}

spec fn State.history_size(self, lab_id: Text) -> Int { @history.count_in(:under(lab_id)) }
