// The rows that the server saves. A form shows the message that follows each `where`.
import unicode
import server/store

pub type UserName = Text
  where not it.is_blank() and it.char_count() <= 100, "Enter a name of up to 100 characters."

// ## Labs

pub type LabName = Text
  where not it.is_blank() and it.char_count() <= 100, "Enter a name of up to 100 characters."

pub type Place = Text
  where not it.is_blank() and it.char_count() <= 60, "Enter a place name of up to 60 characters."

pub type Phone = Text
  where not it.is_blank() and it.char_count() <= 40, "Enter a number of up to 40 characters."

// An area is somewhere that one event could close as a whole, such as a river basin.
pub data LabDetails { name: LabName, town: Place, area: Place, phone: Phone }

// Only an admitted lab is in the network.
pub type LabStatus = waiting | admitted | removed

pub data Lab { details: LabDetails, status: LabStatus }

// Only admitted labs are in this index, so a stranger can't take a real lab's name from it.
pub data LabIndexes { name: store.Index<Text> }

pub LabIndexes is store.Indexes<Text, Lab> {
  fn add_keys(edit self, _id: Text, lab: Lab) {
    if lab.status is :admitted { @name.add_unique(unicode.name_key(lab.details.name)) }
  }
}

// A person's place at a lab. Until it's confirmed, they've only asked to join.
pub data Seat { lab_id: Text, email: Text, is_confirmed: Bool }

pub data SeatIndexes { lab: store.Index<Text> }

pub SeatIndexes is store.Indexes<Text, Seat> {
  fn add_keys(edit self, _user_id: Text, seat: Seat) { @lab.add(seat.lab_id) }
}

// ## Tests

pub type TestName = Text
  where not it.is_blank() and it.char_count() <= 60, "Enter a test's name, in up to 60 characters."

// Samples a day. The limit is far above any lab's, and keeps a region's totals from overflowing.
pub type Samples = Int where 0 <= it <= 1_000_000, "Enter a whole number from 0 to 1,000,000."

// `spare` is on top of the lab's own `daily` samples, and promises don't lower it.
pub data Figures { daily: Samples, spare: Samples }

pub data Listing { figures: Figures, updated: Moment }
