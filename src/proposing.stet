// How a proposal is made, answered and removed. The rules would all hold if nothing were done, so
// these claim what they do.
part of state

// Saves these proposals, and returns the keys of those that are new. One whose total is the same
// as before is left alone, however it was answered.
pub fn State.propose(
  edit self,
  _coordinator: Staff,
  proposals: [(Pairing, Proposal)],
) -> List<Pairing> {
  proved require every (pairing, _) in proposals { @may_pair(pairing) and @both_list(pairing) }
  claim if (old self).is_valid() { @is_valid() }
  claim every pairing: Pairing {
    result.has(pairing) == any (key, it) in proposals {
      key == pairing and (old @proposals).row(key)?.total != it.total
    }
  }

  claim every pairing: Pairing {
    if result.has(pairing) {
      @proposals.row(pairing) is some(it)
        and proposals.has((pairing, it))
        and (old @proposals).row(pairing)?.total != it.total
    } else {
      @proposals.row(pairing) == (old @proposals).row(pairing)
    }
  }

  fresh = proposals.filter(((pairing, it)) => @proposals.get(pairing)?.total != it.total)
  for done, (pairing, proposal) in fresh {
    invariant every key: Pairing {
      if any i in 0..done { fresh[i].0 == key } {
        any i in 0..done { fresh[i].0 == key and @proposals.row(key) == fresh[i].1 }
      } else {
        @proposals.row(key) == (old @proposals).row(key)
      }
    }

    @proposals.put(pairing, proposal)
  }

  fresh.map(((pairing, _)) => copy pairing)
}

pub fn State.is_met(self, pairing: Pairing, proposal: Proposal) -> Bool {
  claim result == (@saved_promise(pairing) >= proposal.total)

  @promised(pairing) >= proposal.total
}

pub fn State.answer_proposal(edit self, staff: LabStaff, pairing: Pairing, answer: Answer) {
  claim succeeds
    == (staff.lab_id == pairing.asker_id
      and (old @proposals).row(pairing) is some(proposal)
      and proposal.answer is :waiting
      and (old self).saved_promise(pairing) < proposal.total)
  claim if succeeds { @proposals.row(pairing)?.answer == answer }

  @proposals.put(pairing, Proposal { ..@proposal_to_answer(staff, pairing), answer })
}

pub fn State.delete_proposal(edit self, _coordinator: Staff, pairing: Pairing) {
  @proposals.remove(pairing)
}
