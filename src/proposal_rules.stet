// The rules about proposals, which rules.stet runs on every change. That a proposal commits nobody
// follows from the rules there, which let only labs make requests and promises.
part of state

fn keep_proposal_rules(before: State, after: State, author: Author, edit tx: saved_state.Tx) {
  are_theirs = after.proposals.all_changes(before.proposals, (pairing, old_row, new_row) => {
    proposal = new_row else return true
    if proposal.answer is :waiting {
      author.is_coordinator and proposal.sender_id == author.id and old_row?.total != proposal.total
    } else {
      before.works_at(author.id, pairing.asker_id)
        and old_row == Proposal { ..proposal, answer: :waiting }
    }
  })

  kept_roles = tx.keeps_rule(
    "only a coordinator makes a proposal, and only the lab that would ask answers it",
    are_theirs,
  )
  proved require kept_roles

  are_asked = after.proposals.all_changes(before.proposals, (pairing, _, new_row) => {
    new_row?.answer != :taken_up
      or (before.asked_for(pairing) == 0 and after.asked_for(pairing) > 0)
  })

  kept_asking = tx.keeps_rule("a proposal is only taken up by making a request", are_asked)
  proved require kept_asking

  are_spared = after.proposals.all_changes(before.proposals, (pairing, _, new_row) => {
    new_row is not none or author.is_coordinator or not after.both_list(pairing)
  })

  kept_proposals = tx.keeps_rule(
    "only a coordinator deletes a proposal, unless one of its labs stops listing the test",
    are_spared,
  )
  proved require kept_proposals
}
