// The rows that the server saves. A form shows the message that follows each `where`.
import json { Json }
import unicode
import server/store
import ../share/network { Samples }

pub type UserName = Text
  where not it.is_blank() and it.char_count() <= 100, "Enter a name of up to 100 characters."

// ## Labs

pub type LabName = Text
  where not it.is_blank() and it.char_count() <= 100, "Enter a name of up to 100 characters."

pub type Place = Text
  where not it.is_blank() and it.char_count() <= 60, "Enter a place name of up to 60 characters."

pub type Phone = Text
  where not it.is_blank() and it.char_count() <= 40, "Enter a number of up to 40 characters."

// An area is somewhere that one event could close as a whole, such as a river basin.
pub data LabDetails { name: LabName, town: Place, area: Place, phone: Phone }

// Only an admitted lab is in the network.
pub type LabStatus = waiting | admitted | removed

pub data Lab { details: LabDetails, status: LabStatus }

// Only admitted labs are in this index, so a stranger can't take a real lab's name from it.
// It's a backstop for check_name_is_free. With that function's looser key, saved rows might clash.
pub data LabIndexes { name: store.Index<Text> }

pub LabIndexes is store.Indexes<Text, Lab> {
  fn add_keys(edit self, _id: Text, lab: Lab) {
    if lab.status is :admitted { @name.add_unique(unicode.name_key(lab.details.name)) }
  }
}

// A person's place at a lab. Until it's confirmed, they've only asked to join.
pub data Seat { lab_id: Text, email: Text, is_confirmed: Bool }

pub data SeatIndexes { lab: store.Index<Text> }

pub SeatIndexes is store.Indexes<Text, Seat> {
  fn add_keys(edit self, _user_id: Text, seat: Seat) { @lab.add(seat.lab_id) }
}

// ## Tests

// The name is part of its screen's address, where a browser would take ".." for the folder above.
pub type TestName = Text
  where not unicode.trim(it.replace(".", "")).is_empty() and it.char_count() <= 60,
    "Enter a test's name, in up to 60 characters."

// `spare` is on top of the lab's own `daily` samples, and promises don't lower it.
pub data Figures { daily: Samples, spare: Samples }

pub data Listing { figures: Figures, updated: Moment }

pub data ListingIndexes { test: store.Index<Text> }

pub ListingIndexes is store.Indexes<(Text, Text), Listing> {
  fn add_keys(edit self, key: (Text, Text), _listing: Listing) { @test.add(key.1) }
}

// ## Promises

pub type SomeSamples = Int where 1 <= it <= 1_000_000, "Enter a whole number from 1 to 1,000,000."

// Who stands by for whom, and for which test. This is the key of a proposal, a request and a
// promise, so two labs have at most one of each for a test.
pub data Pairing { backup_id: Text, test: Text, asker_id: Text }
pub Pairing is Ordered, Json

pub fn Pairing.involves(self, lab_id: Str) -> Bool { lab_id == @asker_id or lab_id == @backup_id }

// With no test, any will do.
pub fn Pairing.concerns(self, lab_id: Str, test: Str?) -> Bool {
  @involves(lab_id) and (test is none or test == @test)
}

// `id` is that of the event that made it, which has the asker's note.
pub data Request { id: Text, samples: SomeSamples, at: Moment }
pub data Promise { samples: SomeSamples, since: Moment }

pub data RequestIndexes { lab: store.Index<Text> }

pub RequestIndexes is store.Indexes<Pairing, Request> {
  fn add_keys(edit self, pairing: Pairing, _request: Request) {
    @lab.add(pairing.asker_id)
    @lab.add(pairing.backup_id)
  }
}

// `capacity` is the backup lab and the test.
pub data PromiseIndexes { lab: store.Index<Text>, capacity: store.Index<(Text, Text)> }

pub PromiseIndexes is store.Indexes<Pairing, Promise> {
  fn add_keys(edit self, pairing: Pairing, _promise: Promise) {
    @lab.add(pairing.asker_id)
    @lab.add(pairing.backup_id)
    @capacity.add((pairing.backup_id, pairing.test))
  }
}

// ## History

pub type Note = Text where it.char_count() <= 500, "Keep the note to 500 characters."

// A step that accepts in part has the number promised as its `samples`.
pub type EventKind =
  | asked
  | accepted
  | declined
  | withdrawn
  | reduced
  | ended
  | accepted_in_part(asked_for: Int)

// Whom a person was acting for.
pub type Side = asker | backup | coordinator

// What someone did about a pairing.
pub data Step { kind: EventKind, pairing: Pairing, samples: Int, note: Note = "" }

// A step, with who took it and when.
pub data Event {
  kind: EventKind,
  pairing: Pairing,
  samples: Int,
  note: Note,
  side: Side,
  user_id: Text,
  at: Moment,
}

// ## Proposals

pub type Answer = waiting | taken_up | dismissed

// A coordinator's advice that a lab ask for this total. One that replaces it has a new `id`.
pub data Proposal {
  id: Text,
  total: SomeSamples,
  note: Note,
  sender_id: Text,
  at: Moment,
  answer: Answer,
}

pub data ProposalIndexes { lab: store.Index<Text> }

pub ProposalIndexes is store.Indexes<Pairing, Proposal> {
  fn add_keys(edit self, pairing: Pairing, _proposal: Proposal) {
    @lab.add(pairing.asker_id)
    @lab.add(pairing.backup_id)
  }
}

// ## Saved trials
// "Drill" is an older word for a saved trial. It only stays where saved data or a server call has
// it: in these two types, the table `drills`, and drills.stet, whose name is in its calls'
// addresses.

pub type DrillName = Text
  where not it.is_blank() and it.char_count() <= 80, "Enter a name of up to 80 characters."

// A set of labs that a coordinator wants to try closing again.
pub data Drill { name: DrillName, lab_ids: List<Text> }
