// The proposals that sending a plan has made, as coordinators follow them up.
import calls { Seen }
import server/backend { Staff }
import ./account
import ./rows { Pairing, Proposal }
import ./state { State }

// A proposal as a person saw it.
pub data Proposed { id: Text, pairing: Pairing, total: Int }

fn Proposed.new(pairing: Pairing, proposal: Proposal) -> Proposed {
  Proposed { id: proposal.id, pairing, total: proposal.total }
}

pub type Status = waiting | taken_up | dismissed | met

table status(answer: rows.Answer, is_met: Bool) -> Status {
  _          | true => :met
  :waiting   | _    => :waiting
  :taken_up  | _    => :taken_up
  :dismissed | _    => :dismissed
}

// This has nothing from the request that took it up.
pub data ListedProposal {
  proposed: Proposed,
  asker: Text,
  backup: Text,
  status: Status,
  sender: Text,
  note: Text,
  at: Moment,
}

fn describe(db: State, pairing: Pairing, proposal: Proposal) -> ListedProposal {
  ListedProposal {
    proposed: Proposed(pairing, proposal),
    asker: db.lab_name(pairing.asker_id),
    backup: db.lab_name(pairing.backup_id),
    status: status(proposal.answer, db.is_met(pairing, proposal)),
    sender: account.name_of(db, proposal.sender_id),
    note: proposal.note,
    at: proposal.at,
  }
}

export query list(coordinator: Staff, db: State) -> List<ListedProposal> {
  db.all_proposals(coordinator).map(((pairing, proposal)) => describe(db, pairing, proposal))
}

// allow(mass-assignment): The pairing is only a key to look up.
export mutation delete(coordinator: Staff, edit db: State, seen: Seen<Proposed>) {
  pairing = seen.value.pairing
  seen.check_unchanged(Proposed(pairing, db.proposal_to_delete(coordinator, pairing)))
  db.delete_proposal(coordinator, pairing)
}
