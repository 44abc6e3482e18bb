// Turns saved rows into the plain values that share/ works on. A row that was dropped or counted
// twice here would make a trial wrong while every claim in share/ still held.
part of state

// ## What the rows say

pub spec fn State.is_admitted(self, lab_id: Text) -> Bool { @labs.row(lab_id)?.status == :admitted }

pub spec fn State.saved_figures(self, lab_id: Text, test: Text) -> Figures? {
  @listings.row((lab_id, test))?.figures
}

pub spec fn State.saved_promise(self, pairing: Pairing) -> Int {
  @promises.row(pairing)?.samples else 0
}

// It has a lab's saved figures for the test, and each of its promises once, with no others.
pub spec fn State.is_described_by(self, test: Text, capacity: Capacity) -> Bool {
  opaque
  backup_id = capacity.lab.id
  has_figures = capacity.test == test
    and @saved_figures(backup_id, test) is some(figures)
    and capacity.daily == figures.daily
    and capacity.spare == figures.spare

  has_only_saved = every it in capacity.promises {
    @promises.row(Pairing { backup_id, test, asker_id: it.lab.id })?.samples == it.samples
      and it.daily == (@saved_figures(it.lab.id, test)?.daily else 0)
  }

  has_all_saved = every pairing: Pairing {
    if pairing.backup_id == backup_id
        and pairing.test == test
        and @promises.row(pairing) is not none {
      any it in capacity.promises { it.lab.id == pairing.asker_id }
    }
  }

  has_figures
    and has_only_saved
    and has_all_saved
    and capacity.promises.all_distinct(it => it.lab.id)
}

// It describes each lab in the network that lists the test once, and no other lab.
pub spec fn State.is_network_for(self, test: Text, capacities: [Capacity]) -> Bool {
  has_only_listed = every it in capacities {
    @is_admitted(it.lab.id) and @is_described_by(test, it)
  }

  has_all_listed = every lab_id: Text {
    if @is_admitted(lab_id) and @saved_figures(lab_id, test) is not none {
      any it in capacities { it.lab.id == lab_id }
    }
  }

  has_only_listed and has_all_listed and capacities.all_distinct(it => it.lab.id)
}

// The harm would be a promise that a lab is counting on, and that no trial sees.
pub proof fn no_promise_is_left_out(db: State, pairing: Pairing, capacities: [Capacity]) {
  require db.is_valid() and db.is_network_for(pairing.test, capacities)
  require db.promises.row(pairing) is not none

  claim any asker in capacities { asker.lab.id == pairing.asker_id }
  claim any backup in capacities {
    backup.lab.id == pairing.backup_id and any it in backup.promises {
      it.lab.id == pairing.asker_id and it.samples == db.saved_promise(pairing)
    }
  }
}

// ## Gathering them

fn State.network_capacities(self, test: Str) -> List<Capacity> {
  claim @is_network_for(test, result)

  listed = @network_listings(test)
  capacities = listed.map(((key, listing)) => @capacity(key.0, test, listing))
  prove every i, it in capacities { it.lab.id == listed[i].0.0 }
  prove every it in capacities { @is_described_by(test, it) }
  capacities
}

fn State.network_listings(self, test: Str) -> List<((Text, Text), Listing)> {
  claim every (key, listing) in result {
    @is_admitted(key.0) and @listings.row((key.0, test)) == listing
  }

  claim every lab_id: Text {
    if @is_admitted(lab_id) and @listings.row((lab_id, test)) is not none {
      any row in result { row.0.0 == lab_id }
    }
  }

  claim result.all_distinct(row => row.0.0)

  listed = @listings.all_with_key(it => it.test, test).to_list()
  prove every row in listed { row.0.1 == test }
  prove listed.all_distinct(row => row.0.0)
  listed.filter(((key, _)) => @is_in_network(key.0))
}

fn State.capacity(self, lab_id: Str, test: Str, listing: Listing) -> Capacity {
  claim result.lab.id == lab_id
  claim if @listings.row((lab_id, test)) == listing { @is_described_by(test, result) }

  Capacity {
    lab: @card(lab_id),
    test,
    daily: listing.figures.daily,
    spare: listing.figures.spare,
    updated: listing.updated,
    promises: @promises_on(lab_id, test).map(((pairing, promise)) => Reliance {
      lab: @card(pairing.asker_id),
      samples: promise.samples,
      daily: @figures(pairing.asker_id, test).daily,
      since: promise.since,
    }),
  }
}

fn State.card(self, lab_id: Str) -> LabCard {
  claim result.id == lab_id

  details = @labs.get(lab_id)?.details else panic("a lab is never deleted")
  LabCard { id: lab_id, name: details.name, town: details.town, area: details.area }
}
