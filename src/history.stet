// What has happened between a lab and its partners. Each lab keeps a private copy.
import server/backend { Tx, User }
import ../share/wording { samples_a_day }
import ./account
import ./notices
import ./rows { Event, EventKind, Side, Step }
import ./state { LabStaff, State }

pub data Entry {
  key id: Text,
  kind: EventKind,
  summary: Text,
  person: Text,
  note: Text,
  at: Moment,
}

// `next` is what to pass as `before` for the following page, if there is one.
pub data EntryPage { entries: List<Entry>, next: Text? }

const page_size = 20

// Gives the newest entries first.
export query list(user: User, db: State, before: Text?) -> EntryPage {
  staff = db.lab_staff(user)
  page = db.history_page(staff, before else "", page_size)
  entries = page.items.map(((id, event)) => Entry {
    id,
    kind: event.kind,
    summary: summary(db, event),
    person: account.name_of(db, event.user_id),
    note: event.note,
    at: event.at,
  })

  EntryPage { entries, next: page.next }
}

// Adds a step to both labs' histories, and mails the lab that didn't take it. The step gets a new
// id, unless it has to share one with a request.
pub fn record(edit db: State, edit tx: Tx, staff: LabStaff, step: Step, id: Text? = none) {
  side: Side = if staff.lab_id == step.pairing.asker_id { :asker } else { :backup }
  record_for(edit db, edit tx, side, step, id: id)
}

// Records what a coordinator has ended by removing a lab.
pub fn record_endings(edit db: State, edit tx: Tx, steps: [Step]) {
  claim db.has_told_of(old db, steps) and db.has_only_recorded(old db, steps, tx.user_id)
  claim db.has_entries_for(old db, steps)

  for done, step in steps {
    invariant db.has_told_of(old db, steps[..done])
    invariant db.has_only_recorded(old db, steps, tx.user_id)
    invariant db.has_entries_for(old db, steps[..done])

    record_for(edit db, edit tx, :coordinator, step)
  }
}

fn record_for(edit db: State, edit tx: Tx, side: Side, step: Step, id: Text? = none) {
  Step { kind, pairing, samples, note } = step
  event = Event { kind, pairing, samples, note, side, user_id: tx.user_id, at: tx.now }
  db.add_event(id else tx.new_id(), event)
  if side is not :asker {
    notices.tell(db, edit tx, pairing.asker_id, headline(db, event))
  }

  if side is not :backup {
    notices.tell(db, edit tx, pairing.backup_id, headline(db, event))
  }
}

fn actor(db: State, event: Event) -> Text {
  match event.side {
    :asker => db.lab_name(event.pairing.asker_id)
    :backup => db.lab_name(event.pairing.backup_id)
    :coordinator => "A coordinator"
  }
}

// What the other lab is mailed.
fn headline(db: State, event: Event) -> Text {
  extent = if event.kind is :accepted_in_part(_) { " in part" } else { "" }
  "{actor(db, event)} {news(event.kind)} for {event.pairing.test}{extent}"
}

table news(kind: EventKind) -> Str {
  :asked                            => "asks you to stand by"
  :accepted or :accepted_in_part(_) => "has accepted your request"
  :declined                         => "has declined your request"
  :withdrawn                        => "has withdrawn a request"
  :reduced                          => "has reduced a promise"
  :ended                            => "has ended a promise"
}

fn summary(db: State, event: Event) -> Text {
  (asker, backup) = (db.lab_name(event.pairing.asker_id), db.lab_name(event.pairing.backup_id))
  what = samples_a_day(event.samples, event.pairing.test)
  if event.side is :coordinator {
    noun = if event.kind is :ended { "promise" } else { "request" }
    return "The {noun} for {backup} to take {what} from {asker} ended, since a coordinator removed one of them"
  }

  promise = if event.side is :backup { "its promise to {asker}" } else { "{backup}'s promise" }
  match event.kind {
    :asked => "{asker} asked {backup} to stand by for {what}"
    :accepted => "{backup} promised {asker} {what}"
    :accepted_in_part(asked_for) => {
      part = "{event.samples.with_commas()} of the {samples_a_day(asked_for, event.pairing.test)}"
      "{backup} accepted {asker}'s request in part, and promised {part}"
    }
    :declined => "{backup} declined to stand by for {asker}, for {what}"
    :withdrawn => "{asker} withdrew its request to {backup} for {what}"
    :reduced => "{actor(db, event)} reduced {promise} to {what}"
    :ended => "{actor(db, event)} ended {promise} of {what}"
  }
}
