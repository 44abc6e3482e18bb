// The proposals that sending a plan has made. Labs answer them, and coordinators follow them up.
import calls { Seen }
import server/backend { Staff, Tx, User }
import ./account
import ./requests
import ./rows { Answer, Note, Pairing, Proposal, SomeSamples }
import ./state { RequestLimits, State }

// A proposal as a person saw it.
pub data Proposed { id: Text, pairing: Pairing, total: Int }

fn Proposed.new(pairing: Pairing, proposal: Proposal) -> Proposed {
  Proposed { id: proposal.id, pairing, total: proposal.total }
}

pub type Status = waiting | taken_up | dismissed | met

table status(answer: Answer, is_met: Bool) -> Status {
  _          | true => :met
  :waiting   | _    => :waiting
  :taken_up  | _    => :taken_up
  :dismissed | _    => :dismissed
}

// This has nothing from the request that took it up.
pub data ListedProposal {
  proposed: Proposed,
  asker: Text,
  backup: Text,
  status: Status,
  sender: Text,
  note: Text,
  at: Moment,
}

fn describe(db: State, pairing: Pairing, proposal: Proposal) -> ListedProposal {
  ListedProposal {
    proposed: Proposed(pairing, proposal),
    asker: db.lab_name(pairing.asker_id),
    backup: db.lab_name(pairing.backup_id),
    status: status(proposal.answer, db.is_met(pairing, proposal)),
    sender: account.name_of(db, proposal.sender_id),
    note: proposal.note,
    at: proposal.at,
  }
}

// ## At the lab

// `promised` and `most` are its RequestLimits.
pub data WaitingProposal { listed: ListedProposal, promised: Int, most: Int }

// Gives the oldest first, as for requests.
export query waiting(user: User, db: State) -> List<WaitingProposal> {
  staff = db.lab_staff(user)
  db.waiting_proposals(staff)
    .sorted_by(((_, proposal)) => proposal.at)
    .map(((pairing, proposal)) => {
      RequestLimits { promised, most } = db.request_limits(staff, pairing)
      WaitingProposal { listed: describe(db, pairing, proposal), promised, most }
    })
}

// If the request is refused then nothing is saved, so the proposal goes on waiting.
// allow(mass-assignment): The pairing is only a key to look up.
export mutation take_up(
  user: User,
  edit db: State,
  edit tx: Tx,
  seen: Seen<Proposed>,
  samples: SomeSamples,
  note: Note = "",
) {
  (staff, pairing) = (db.lab_staff(user), seen.value.pairing)
  seen.check_unchanged(Proposed(pairing, db.proposal_to_answer(staff, pairing)))
  db.answer_proposal(staff, pairing, :taken_up)
  requests.make(edit db, edit tx, staff, pairing, samples, note)
}

// allow(mass-assignment): The pairing is only a key to look up.
export mutation dismiss(user: User, edit db: State, seen: Seen<Proposed>) {
  (staff, pairing) = (db.lab_staff(user), seen.value.pairing)
  seen.check_unchanged(Proposed(pairing, db.proposal_to_answer(staff, pairing)))
  db.answer_proposal(staff, pairing, :dismissed)
}

// ## Following up

export query list(coordinator: Staff, db: State) -> List<ListedProposal> {
  db.all_proposals(coordinator).map(((pairing, proposal)) => describe(db, pairing, proposal))
}

// allow(mass-assignment): The pairing is only a key to look up.
export mutation delete(coordinator: Staff, edit db: State, seen: Seen<Proposed>) {
  pairing = seen.value.pairing
  seen.check_unchanged(Proposed(pairing, db.proposal_to_delete(coordinator, pairing)))
  db.delete_proposal(coordinator, pairing)
}
