// Has labs ask each other to stand by, and answer.
import calls { ExportCall, Seen }
import test_tabs { BrowserTab, css }
import ../history
import ../planning
import ../promises { Promised }
import ../requests { Terms }
import ../rows { Note, Pairing, SomeSamples }
import ./lab_helpers { TestLab, arsenic, nitrate }

pub fn asking(backup: TestLab, samples: SomeSamples, test: Str = nitrate) -> ExportCall<()> {
  Server.requests.ask(backup.id, test, samples)
}

// Returns the terms that the backup lab is then shown.
pub fn asked(asker: TestLab, backup: TestLab, samples: SomeSamples, test: Str = nitrate) -> Terms {
  asker.staff.send(asking(backup, samples, test))
  newest_terms(backup)
}

pub fn newest_terms(lab: TestLab) -> Terms {
  copy (lab.staff.send(Server.requests.open()).last() else panic("none is open")).terms
}

pub fn accept_newest(backup: TestLab) {
  backup.staff.send(Server.requests.accept(Seen.of(newest_terms(backup))))
}

pub fn agree(asker: TestLab, backup: TestLab, samples: SomeSamples, test: Str = nitrate) {
  asker.staff.send(asking(backup, samples, test))
  accept_newest(backup)
}

pub fn accepting_part(terms: Terms, samples: SomeSamples, note: Note = "") -> ExportCall<()> {
  Server.requests.accept_part(Seen.of(terms), samples, note)
}

// What a lab has promised for a test, as in ["Alder 30"].
pub fn promised_by(lab: TestLab, test: Str = nitrate) -> List<Text> {
  lab.staff.send(Server.planning.plan(test)).ours.promises.map(it => "{it.lab.name} {it.samples}")
}

// A promise as it would be on a screen that shows this many samples.
pub fn seen_promise(
  asker: TestLab,
  backup: TestLab,
  samples: Int,
  test: Str = nitrate,
) -> Seen<Promised> {
  pairing = Pairing { backup_id: backup.id, test, asker_id: asker.id }
  Seen.of(Promised { pairing, samples })
}

pub fn open_count(lab: TestLab) -> Int { lab.staff.send(Server.requests.open()).size }

// A lab's history, newest first, with any notes.
pub fn told(lab: TestLab) -> List<Text> {
  lab.staff.send(Server.history.list(none)).entries.map(entry => {
    if entry.note.is_empty() { copy entry.summary } else { "{entry.summary}: {entry.note}" }
  })
}

// Answers a card on the Requests screen.
pub fn accept_part_in(
  tab: BrowserTab,
  name: Str,
  samples: Int,
  note: Str = "",
  test: Str = arsenic,
) {
  tab.click("Accept part of {name}'s {test}")
  tab.type(css("[name=samples]"), "{samples}")
  tab.type("Note to them (optional)", note)
  tab.click("Accept this many")
}
