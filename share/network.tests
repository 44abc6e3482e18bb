// Helpers that build a network for the tests of pure functions.

pub fn capacity(id: Str, daily: Samples, spare: Samples, promises: [Reliance] = []) -> Capacity {
  lab = LabCard { id, name: id, town: "", area: "" }
  Capacity { lab, test: "Lead", daily, spare, updated: Moment.epoch(), promises }
}

pub fn relies(asker: Capacity, samples: Samples) -> Reliance {
  Reliance { lab: asker.lab, samples, daily: asker.daily, since: Moment.epoch() }
}
