// The network as plain values, which the store hands out and the page shows.
import json { Json }
import unicode

// Samples a day. The limit is far above any lab's, and keeps a region's totals from overflowing.
pub type Samples = Int where 0 <= it <= 1_000_000, "Enter a whole number from 0 to 1,000,000."

// Compare typed names by this. A screen doesn't show extra spaces or invisible characters, so
// those count for nothing, and nor do capitals.
pub fn name_key(name: Str) -> Text {
  var visible = ""
  for char in name.chars {
    if not unicode.is_default_ignorable(char) { visible.push_char(char) }
  }

  unicode.name_key(unicode.words(visible).join(" "))
}

// What anyone with an account may know of a lab that's in the network.
pub data LabCard { key id: Text, name: Text, town: Text, area: Text }
pub LabCard is Json

// Two labs are in the same area if this is the same for both.
pub fn area_key(area: Str) -> Text { name_key(area) }

pub fn ids_of(labs: [LabCard]) -> List<Text> { labs.map(lab => copy lab.id) }

// A lab that's counting on a backup for `samples` of its `daily` samples.
pub data Reliance { lab: LabCard, samples: Samples, daily: Samples, since: Moment }

// A lab's daily samples may have fallen since it asked.
pub fn Reliance.usable(self) -> Samples { min(@samples, @daily) }

// One test at one lab, with the promises that it has made for that test.
pub data Capacity {
  lab: LabCard,
  test: Text,
  daily: Samples,
  spare: Samples,
  updated: Moment,
  promises: List<Reliance>,
}

pub fn Capacity.promised(self) -> Int { @promises.sum(promise => promise.samples) }

pub fn Capacity.promised_to(self, lab_id: Str) -> Int {
  @promises.first_where(promise => promise.lab.id == lab_id)?.samples else 0
}

// No lab is listed twice, and nor is any promise.
pub spec fn has_no_repeats(capacities: [Capacity]) -> Bool {
  capacities.all_distinct(it => it.lab.id)
    and every backup in capacities { backup.promises.all_distinct(it => it.lab.id) }
}

pub data Area { key name: Text, labs: List<LabCard> }

// Groups labs by area, with both in the order of their names.
pub fn areas(labs: [LabCard]) -> List<Area> {
  var by_key = Map<Text, Area>()
  for lab in labs.sorted_by(lab => (area_key(lab.area), name_key(lab.name))) {
    by_key.get_or_insert(area_key(lab.area), Area { name: lab.area, labs: [] }).labs.push(lab)
  }

  by_key.values()
}
