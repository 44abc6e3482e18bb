// The network as plain values, which the store hands out and the page shows.
import ./rows { LabDetails, Samples }

// What anyone with an account may know of a lab that's in the network.
pub data LabCard { key id: Text, name: Text, town: Text, area: Text }

pub fn LabCard.new(id: Str, details: LabDetails) -> LabCard {
  LabCard { id, name: details.name, town: details.town, area: details.area }
}

// A lab that's counting on a backup for `samples` a day.
pub data Reliance { lab: LabCard, samples: Samples, since: Moment }

// One test at one lab, with the promises that it has made for that test.
pub data Capacity {
  lab: LabCard,
  test: Text,
  daily: Samples,
  spare: Samples,
  updated: Moment,
  promises: List<Reliance>,
}

pub fn Capacity.promised(self) -> Int { @promises.sum(promise => promise.samples) }

pub fn Capacity.promised_to(self, lab_id: Str) -> Int {
  @promises.first_where(promise => promise.lab.id == lab_id)?.samples else 0
}
