// The network as plain values, which the store hands out and the page shows.
import ./rows { LabDetails, Samples }

// What anyone with an account may know of a lab that's in the network.
pub data LabCard { key id: Text, name: Text, town: Text, area: Text }

pub fn LabCard.new(id: Str, details: LabDetails) -> LabCard {
  LabCard { id, name: details.name, town: details.town, area: details.area }
}

// One test at one lab.
pub data Capacity { lab: LabCard, test: Text, daily: Samples, spare: Samples, updated: Moment }
